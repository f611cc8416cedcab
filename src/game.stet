// One player's game: a ward, the standing plan, and what the days so far have left behind.
part day_terms, proofs/carts

import random
import server/store
import ./bags { Bag }
import ./habits { Experience, Habit }
import ./lanes { lane_days, LaneDay, of_lane }
import ./morning { Conditions, Morning }
import ./plan { is_workable, is_workable_cover, Leg, Plan }
import ./rounds {
  answered_by_those_home, delivered, experience_of, is_honest, make_rounds, opened_its_door, Round,
  waiting,
}
import ./tally {
  accounts_for_round, counts_cart_households, Figure, of_bag, of_cart, of_experience, of_ward,
  Tally,
}
import ./ward { Seed, Ward, WardSize }
import ./weeks {
  weeks_sum_their_days, days_per_week, enter_lanes, is_entered, lanes_still_sum_to_days,
  lanes_sum_to_carts_through_days, week_lanes_sum_to_carts, LaneBooks, weekly_lanes_sum_to_days,
  Week, weeks_in,
}

// A game can go on for 52 weeks. Its days are numbered from 1.
pub const last_day = 364

pub type Game {
  pub readonly ward: Ward,
  pub readonly plan: Plan,
  pub readonly doorsteps: List<List<Bag>>,  // each household's uncollected bags, oldest first
  pub readonly habits: List<Habit>,
  pub readonly books: List<List<Tally>> = [],  // for each day played, a tally for each cart
  pub readonly lane_books: LaneBooks = Map(),
}
  claim @plan.lane_count == @ward.streets.lanes.size
  claim every household in @ward.households { household.lane < @plan.lane_count }
  claim @doorsteps.size == @ward.households.size and @habits.size == @ward.households.size
  claim @plan.walks.size == @ward.size.carts
    and every day in @books { day.size == @ward.size.carts }
  claim every index, lanes in @lane_books {
    7 * index < @books.size and lanes.size == @plan.lane_count
  }
  // A bag that's waiting is at the household that filled it.
  claim every household, doorstep in @doorsteps {
    every bag in doorstep { bag.household == household }
  }
  // Only playing a day moves a bag, changes a habit or writes in the books.
  claim every method except [play_day] {
    @doorsteps == old @doorsteps
      and @habits == old @habits
      and @books == old @books
      and @lane_books == old @lane_books
  }
  claim every method { @ward == old @ward }
  claim every method {
    if (old self).lane_books_sum_to_books() { @lane_books_sum_to_books() }
  }

pub Game is store.Row
pub Game is Equal

// The record of one day. It has a round and a tally for each cart, and an experience for each
// household. `lanes` is none for a day that was played before lanes had figures.
pub data Day {
  number: Size,
  conditions: Conditions,
  rounds: List<Round>,
  experiences: List<Experience>,
  tallies: List<Tally>,
  lanes: List<LaneDay>? = none,
}

pub data YearIsOver {}

// This is true of a game that has no lane figures yet, and every method keeps it so. It isn't a
// claim of the type, so that reading a saved game doesn't have to add up all of its books.
pub spec fn Game.lane_books_sum_to_books(self) -> Bool {
  every figure: Figure { weekly_lanes_sum_to_days(figure, @lane_books, @books) }
}

pub fn Game.new(seed: Seed, size: WardSize) -> Game {
  claim result.books.is_empty() and result.doorsteps.all(doorstep => doorstep.is_empty())
  claim result.lane_books_sum_to_books()

  ward = Ward.invent(seed, size)
  var rng = random.stream(seed, 0)  // The mornings have the streams from 1 on.
  Game {
    ward,
    plan: Plan.inherited(ward),
    doorsteps: ward.households.map(_ => List<Bag>()),
    habits: ward.households.map(_ => Habit {
      trust: rng.between(20, 50),
      sorting: rng.between(5, 35),
    }),
  }
}

// The plan stands, day after day, until it's replaced. The old plan's cover goes with it.
pub fn Game.replan(edit self, take walks: List<List<Leg>>, talks: [Size]) {
  claim succeeds == is_workable(@ward, old walks, talks)
  claim if fails { identical(self, old self) }
  claim @follows(old self)
  claim if succeeds {
    @plan.walks == old walks
      and every household: Size { @plan.talks.has(household) == talks.has(household) }
      and every cart in 0..@ward.size.carts { @plan.cover_of(cart).is_empty() }
  }

  @plan = Plan(@ward, walks, talks)
}

pub fn Game.arrange_cover(edit self, take cover: List<List<Leg>>) {
  claim succeeds == is_workable_cover(@ward.streets.lanes.size, @plan.walks, old cover)
  claim if fails { identical(self, old self) }
  claim @follows(old self)
  claim @plan.walks == old @plan.walks and @plan.talks == old @plan.talks
  claim if succeeds {
    every cart, legs in old cover { @plan.cover_of(cart) == legs }
  }

  @plan.arrange_cover(cover)
}

pub fn Game.days_played(self) -> Size { @books.size }

pub fn Game.is_over(self) -> Bool { @days_played() >= last_day }

pub fn Game.weeks(self) -> List<Week> {
  claim weeks_sum_their_days(result, @books, @ward.size.carts)
  claim every index, week in result { week.lanes == @lane_books.get(index) }
  claim if @lane_books_sum_to_books() {
    every week in result { week_lanes_sum_to_carts(week) }
  }

  all_weeks = weeks_in(@books, @lane_books, @ward.size.carts)
  prove every index, week in all_weeks {
    if @lane_books_sum_to_books() { week_lanes_sum_to_carts(week) }
  } by {
    lanes_sum_to_carts_through_days(index, week, @lane_books, @books)
  }

  all_weeks
}

pub fn Game.next_morning(self) -> Morning {
  claim result.day == @books.size + 1

  Morning.of(@ward, @days_played() + 1)
}

// Whether this game has the earlier one's ward, all of its books and its finished weeks' lanes.
// Unless a day has been added, it has to have the same habits, bags and latest lanes too.
pub fn Game.follows(self, earlier: Game) -> Bool {
  @ward == earlier.ward
    and @books.first_items(earlier.books.size) == earlier.books
    and every week in 0..earlier.books.size / days_per_week {
      @lane_books.get(week) == earlier.lane_books.get(week)
    }
    and (@books.size > earlier.books.size
      or (@habits == earlier.habits
        and @doorsteps == earlier.doorsteps
        and @lane_books == earlier.lane_books))
}

// The claims are grouped by subject, and day_terms.stet defines the terms that they use.
pub fn Game.play_day(edit self) -> Day {
  // The next day is played, unless the year is over.
  claim fails == ((old @books).size >= 364)
  claim if fails { identical(self, old self) }
  claim if succeeds {
    @days_played() == (old @books).size + 1
      and result.number == @days_played()
      and result.conditions == (old self).next_morning().conditions
  }

  // The plan stands. Its form for this morning sends the carts out, and sorts the day out by lane.
  claim @plan == old @plan
  claim before make_rounds(_, worked, today, _) {
    today == (old self).next_morning()
      and worked == (old @plan).on_morning(today.conditions.absent_cart)
  }

  claim before lane_days(_, worked, _, _, _, _) {
    worked == (old @plan).on_morning((old self).next_morning().conditions.absent_cart)
  }

  // The rounds, and the bags that they moved.
  claim if succeeds {
    morning = (old self).next_morning()
    has_honest_rounds(result, @ward, morning)
      and loses_no_bag(result, morning.with_new_bags(old @doorsteps, old @habits), @doorsteps)
      and takes_bags_only_at_open_doors(result, old @doorsteps, @doorsteps)
      and clears_served_doors(result, @doorsteps)
  }

  // Each habit moves by what the day's record shows that its own household experienced.
  claim if succeeds {
    every household, habit in @habits {
      result.experiences[household]
          == experience_of(household, (old self).next_morning(), result.rounds)
        and habit == (old @habits)[household].after(result.experiences[household])
    }
  }

  // The books gain just this day's tallies and lanes, and the earlier ones are left alone.
  claim if succeeds {
    @books == old @books + [result.tallies]
      and result.lanes is some(lanes)
      and is_entered(old @lane_books, @lane_books, (old @books).size, lanes)
  }

  // What goes in the books is what happened.
  claim if succeeds {
    tallies_each_cart(result, @ward, @plan.on_morning(result.conditions.absent_cart))
      and charges_each_collection_once(result)
      and day_lanes_sum_to_carts(result, @ward)
  }

  if @is_over() { fail YearIsOver {} }

  // The households add their bags, and the carts go round.
  morning = @next_morning()
  plan = @plan.on_morning(morning.conditions.absent_cart)
  @doorsteps = morning.with_new_bags(@doorsteps, @habits)
  rounds = make_rounds(@ward, plan, morning, edit @doorsteps)

  // Each household learns from its day.
  experiences = List.filled_by(@habits.size, household => experience_of(household, morning, rounds))
  @habits =
    List.filled_by(@habits.size, household => @habits[household].after(experiences[household]))

  // The day goes in the books, by cart and by lane.
  tallies = cart_tallies(@ward, plan, rounds, experiences)
  lanes = lane_days(@ward, plan, morning.conditions.absent_cart, rounds, experiences, @doorsteps)
  enter_lanes(edit @lane_books, @ward, @days_played(), lanes, experiences)
  proof lanes_still_sum_to_days(old @lane_books, @lane_books, @books, tallies, lanes)
  @books.push(tallies)

  Day {
    number: @days_played(),
    conditions: morning.conditions,
    rounds,
    experiences,
    tallies,
    lanes,
  }
}

// Sorts a day out by cart, as `lane_days` does by lane.
fn cart_tallies(ward: Ward, plan: Plan, rounds: [Round], experiences: [Experience]) -> List<Tally> {
  proved require experiences.size == ward.households.size and rounds.size == plan.walks.size
  proved require every household in ward.households { household.lane < plan.lane_count }

  claim result.size == rounds.size and every cart, tally in result {
    accounts_for_round(tally, rounds[cart])
      and counts_cart_households(tally, along(plan.walks[cart], ward, experiences))
  }

  claim every figure: Figure {
    result.sum(tally => of_cart(figure, tally)) == of_ward(figure, experiences, rounds)
  }

  claim result.sum(tally => tally.fees.units)
    == 300 * experiences.count(experience => experience is :collected(_, _))

  tallies = List.filled_by(
    rounds.size,
    cart => Tally.of(rounds[cart], experiences_along(plan.walks[cart], ward, experiences)),
  )
  prove every figure: Figure {
    tallies.sum(tally => of_cart(figure, tally)) == of_ward(figure, experiences, rounds)
  } by {
    day_carts_sum_to_ward(figure, plan, ward, experiences, rounds, tallies)
  }

  proof fees_add_up(experiences, rounds, tallies)

  tallies
}

// What the day was like for the households on a walk's lanes.
fn experiences_along(walk: [Leg], ward: Ward, experiences: [Experience]) -> List<Experience> {
  claim result == along(walk, ward, experiences)

  var found = List<Experience>()
  for index, household in ward.households {
    if walk.any(leg => leg.lane == household.lane) { found.push(experiences[index]) }
  }

  found
}

spec fn along(walk: [Leg], ward: Ward, experiences: [Experience]) -> [Experience] {
  range_list(0, ward.households.size)
    .filter(index => walk.any(leg => ward.households.get(index)?.lane == leg.lane))
    .map(index => experiences.get(index) else :away)
}
