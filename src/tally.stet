// The cooperative's books: what a round earned and cost, and the totals of many rounds.
import ./bags { Bag, weight }
import ./clock { Seconds, shift_start }
import ./habits { Experience }
import ./rounds { Round }

pub type Rupees = Decimal(2)

pub const fee: Rupees = 3  // for each day that a household hands over its bags

// Dry waste that has lain in a mixed bag is soiled, and sells for less.
const clean_paise_per_kg = 1_200
const soiled_paise_per_kg = 500

const separating_seconds_per_kg = 40

// `collected`, `out` and `missed` count households' days, and leave out those who were away.
pub data Tally {
  collected: Int = 0,
  out: Int = 0,
  missed: Int = 0,
  talks: Int = 0,
  sorted_grams: Int = 0,
  mixed_grams: Int = 0,
  fees: Rupees = 0,
  recycling_income: Rupees = 0,
  separating_time: Seconds = 0,
  round_time: Seconds = 0,
  trips: Int = 0,
  trip_time: Seconds = 0,
  metres: Int = 0,
}

// The tally has the weight, the sales and the time of just this round, at the README's prices.
pub spec fn accounts_for_round(tally: Tally, round: Round) -> Bool {
  clean = round.delivered.sum(bag => if bag.is_sorted { bag.dry } else { 0 })
  soiled = round.delivered.sum(bag => if bag.is_sorted { 0 } else { bag.dry })
  tally.sorted_grams
      == round.delivered.sum(bag => if bag.is_sorted { bag.wet + bag.dry } else { 0 })
    and tally.mixed_grams
      == round.delivered.sum(bag => if bag.is_sorted { 0 } else { bag.wet + bag.dry })
    and tally.recycling_income.units == clean * 12 / 10 + soiled * 5 / 10
    and tally.separating_time == tally.mixed_grams.ceil_div(25)
    and tally.round_time == round.ended - 7 * 3_600
    and tally.trips == round.trips.size
    and tally.trip_time == round.trips.sum(trip => trip.ended - trip.began)
    and tally.metres == round.metres
}

// The tally counts each of these households' days once, with a fee for each collection.
pub spec fn counts_cart_households(tally: Tally, experiences: [Experience]) -> Bool {
  tally.collected == experiences.count(experience => experience is :collected(_, _))
    and tally.talks == experiences.count(experience => experience is :collected(_, true))
    and tally.out == experiences.count_of(:out)
    and tally.missed == experiences.count_of(:missed)
    and tally.fees.units == 300 * tally.collected
}

// `experiences` are those of the households on this cart's lanes.
pub fn Tally.of(round: Round, experiences: [Experience]) -> Tally {
  claim accounts_for_round(result, round) and counts_cart_households(result, experiences)

  sorted = round.delivered.filter(bag => bag.is_sorted)
  mixed = round.delivered.filter(bag => not bag.is_sorted)
  prove sorted.sum(bag => Int(bag.dry))
    == round.delivered.sum(bag => if bag.is_sorted { bag.dry } else { 0 })
  prove mixed.sum(bag => Int(bag.dry))
    == round.delivered.sum(bag => if bag.is_sorted { 0 } else { bag.dry })
  collected = experiences.count(experience => experience is :collected(_, _))
  Tally {
    collected,
    out: experiences.count(experience => experience is :out),
    missed: experiences.count(experience => experience is :missed),
    talks: experiences.count(experience => experience is :collected(_, true)),
    sorted_grams: weight(sorted),
    mixed_grams: weight(mixed),
    fees: fee * collected,
    recycling_income: sale(sorted, clean_paise_per_kg) + sale(mixed, soiled_paise_per_kg),
    separating_time: (weight(mixed) * separating_seconds_per_kg).ceil_div(1_000),
    round_time: round.ended - shift_start,
    trips: round.trips.size,
    trip_time: round.trips.sum(trip => trip.ended - trip.began),
    metres: round.metres,
  }
}

// The scrap dealer buys only the dry waste, and rounds down to the paisa.
fn sale(bags: [Bag], paise_per_kg: Int) -> Rupees {
  Rupees.units(bags.sum(bag => Int(bag.dry)) * paise_per_kg / 1_000)
}

pub spec fn is_sum_of(whole: Tally, parts: [Tally]) -> Bool {
  whole.collected == parts.sum(part => part.collected)
    and whole.out == parts.sum(part => part.out)
    and whole.missed == parts.sum(part => part.missed)
    and whole.talks == parts.sum(part => part.talks)
    and whole.sorted_grams == parts.sum(part => part.sorted_grams)
    and whole.mixed_grams == parts.sum(part => part.mixed_grams)
    and whole.fees == parts.sum(part => part.fees)
    and whole.recycling_income == parts.sum(part => part.recycling_income)
    and whole.separating_time == parts.sum(part => part.separating_time)
    and whole.round_time == parts.sum(part => part.round_time)
    and whole.trips == parts.sum(part => part.trips)
    and whole.trip_time == parts.sum(part => part.trip_time)
    and whole.metres == parts.sum(part => part.metres)
}

pub fn total(tallies: [Tally]) -> Tally {
  claim is_sum_of(result, tallies)

  Tally {
    collected: tallies.sum(tally => tally.collected),
    out: tallies.sum(tally => tally.out),
    missed: tallies.sum(tally => tally.missed),
    talks: tallies.sum(tally => tally.talks),
    sorted_grams: tallies.sum(tally => tally.sorted_grams),
    mixed_grams: tallies.sum(tally => tally.mixed_grams),
    fees: tallies.sum(tally => tally.fees),
    recycling_income: tallies.sum(tally => tally.recycling_income),
    separating_time: tallies.sum(tally => tally.separating_time),
    round_time: tallies.sum(tally => tally.round_time),
    trips: tallies.sum(tally => tally.trips),
    trip_time: tallies.sum(tally => tally.trip_time),
    metres: tallies.sum(tally => tally.metres),
  }
}

// These two round down, and are none if there was nothing to count.
pub fn Tally.sorted_percent(self) -> Int? { percent(@sorted_grams, @sorted_grams + @mixed_grams) }
pub fn Tally.served_percent(self) -> Int? { percent(@collected, @collected + @out + @missed) }

pub fn percent(part: Int, whole: Int) -> Int? {
  if whole == 0 { none } else { 100 * part / whole }
}

// The figures that are kept both for carts and for lanes. Weights are in grams, and fees in paise.
pub type Figure = collected | out | missed | talks | sorted_grams | mixed_grams | fees

pub spec fn of_cart(figure: Figure, tally: Tally) -> Int {
  match figure {
    :collected => tally.collected
    :out => tally.out
    :missed => tally.missed
    :talks => tally.talks
    :sorted_grams => tally.sorted_grams
    :mixed_grams => tally.mixed_grams
    :fees => tally.fees.units
  }
}

// What one household's day adds to a figure.
pub spec fn of_experience(figure: Figure, experience: Experience) -> Int {
  match (figure, experience) {
    (:collected, :collected(_, _)) | (:talks, :collected(_, true)) => 1
    (:out, :out) | (:missed, :missed) => 1
    (:fees, :collected(_, _)) => 300
    else => 0
  }
}

// What one delivered bag adds to a figure.
pub spec fn of_bag(figure: Figure, bag: Bag) -> Int {
  match (figure, bag.is_sorted) {
    (:sorted_grams, true) | (:mixed_grams, false) => bag.wet + bag.dry
    else => 0
  }
}

// A figure for the whole ward on one day, however its lanes were divided.
pub spec fn of_ward(figure: Figure, experiences: [Experience], rounds: [Round]) -> Int {
  experiences.sum(experience => of_experience(figure, experience))
    + rounds.sum(round => round.delivered.sum(bag => of_bag(figure, bag)))
}
