import ./pushcart { Trip }

fn round_with(bags: [Bag]) -> Round {
  trip = Trip {
    from: :corner(1),
    to: :corner(0),
    began: shift_start + 500,
    ended: shift_start + 900,
    metres: 60,
    grams: weight(bags),
  }

  Round { visits: [], trips: [trip], delivered: copy bags, metres: 120, ended: trip.ended }
}

const sorted_bag = Bag { household: 0, day: 1, wet: 1_000, dry: 500, is_sorted: true }
const mixed_bag = Bag { household: 1, day: 1, wet: 2_000, dry: 1_001, is_sorted: false }

const sample = Tally.of(round_with([sorted_bag, mixed_bag]), [
  :collected(0, true),
  :collected(0, false),
  :out,
  :missed,
  :missed,
  :missed,
  :away,
])

test "a round's tally, worked out by hand" {
  expect sample == Tally {
    collected: 2,
    out: 1,
    missed: 3,
    talks: 1,
    sorted_grams: 1_500,
    mixed_grams: 3_001,
    fees: 6,
    recycling_income: 11,
    separating_time: 121,
    round_time: 900,
    trips: 1,
    trip_time: 400,
    metres: 120,
  }

  expect sample.sorted_percent() == 33 and sample.served_percent() == 33
}

test "a total adds up each figure" {
  expect total([sample, Tally {}, sample]) == Tally {
    collected: 4,
    out: 2,
    missed: 6,
    talks: 2,
    sorted_grams: 3_000,
    mixed_grams: 6_002,
    fees: 12,
    recycling_income: 22,
    separating_time: 242,
    round_time: 1_800,
    trips: 2,
    trip_time: 800,
    metres: 240,
  }

  expect total([]) == Tally {} and total([]).sorted_percent() is none
}

test "sorting never costs the collectors money or time" (bags: List<Bag>) {
  as_they_were = Tally.of(round_with(bags), [])
  all_sorted = Tally.of(round_with(bags.map(bag => Bag { ..bag, is_sorted: true })), [])
  expect all_sorted.recycling_income >= as_they_were.recycling_income
  expect all_sorted.separating_time <= as_they_were.separating_time
}
