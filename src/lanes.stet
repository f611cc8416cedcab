// Each lane's share of the books, so that a player can see which lane is let down, and why.
part proofs/lanes

import ./bags { Bag, weight }
import ./clock { Seconds }
import ./goal { goal_lane_served_percent }
import ./habits { Experience }
import ./plan { Plan }
import ./rounds { Round, Visit }
import ./tally { fee, Figure, of_bag, of_experience, of_ward, percent, Rupees }
import ./ward { Ward }

// Why visits were missed: the collector was absent, the shift ended first, or a visit was cut
// short.
pub data Missed { absent: Size = 0, not_reached: Size = 0, cart_full: Size = 0 }

// Like a cart's tally, but of one lane's households. `bags_waiting` is what's left there at the
// end.
pub data LaneTally {
  collected: Size = 0,
  out: Size = 0,
  missed_because: Missed = Missed {},
  talks: Size = 0,
  sorted_grams: Int = 0,
  mixed_grams: Int = 0,
  fees: Rupees = 0,
  bags_waiting: Int = 0,
}

pub spec fn of_lane(figure: Figure, tally: LaneTally) -> Int {
  why = tally.missed_because
  match figure {
    :collected => tally.collected
    :out => tally.out
    :missed => why.absent + why.not_reached + why.cart_full
    :talks => tally.talks
    :sorted_grams => tally.sorted_grams
    :mixed_grams => tally.mixed_grams
    :fees => tally.fees.units
  }
}

pub fn LaneTally.missed(self) -> Int {
  @missed_because.absent + @missed_because.not_reached + @missed_because.cart_full
}

pub fn LaneTally.sorted_percent(self) -> Int? {
  percent(@sorted_grams, @sorted_grams + @mixed_grams)
}

pub fn LaneTally.served_percent(self) -> Int? { percent(@collected, @collected + @out + @missed()) }

// `cart` is the one that had the lane that day, in its walk or as cover, whether or not it came.
pub data LaneDay { cart: Size, first_knock: Seconds?, last_knock: Seconds?, tally: LaneTally }

// Sorts a day out by lane. `doorsteps` are as the rounds left them.
pub fn lane_days(
  ward: Ward,
  plan: Plan,
  absent_cart: Size?,
  rounds: [Round],
  experiences: [Experience],
  doorsteps: [List<Bag>],
) -> List<LaneDay> {
  proved require experiences.size == ward.households.size
  proved require every household in ward.households { household.lane < plan.lane_count }
  proved require every round in rounds {
    every bag in round.delivered { bag.household < ward.households.size }
  }

  claim result.size == plan.lane_count
  claim every figure: Figure {
    result.sum(lane => of_lane(figure, lane.tally)) == of_ward(figure, experiences, rounds)
  }

  visits = rounds.flat_map(round => round.visits)
  bags = rounds.flat_map(round => round.delivered)
  lanes = List.filled_by(plan.lane_count, lane => {
    LaneDay.of(ward, lane, plan.cart_of(lane), absent_cart, visits, bags, experiences, doorsteps)
  })

  prove every figure: Figure {
    lanes.sum(lane => of_lane(figure, lane.tally)) == of_ward(figure, experiences, rounds)
  } by {
    day_lanes_sum_to_ward(figure, lanes, ward, experiences, rounds, bags)
  }

  lanes
}

// Picks out one lane's part of the whole ward's day.
fn LaneDay.of(
  ward: Ward,
  lane: Size,
  cart: Size,
  absent_cart: Size?,
  all_visits: [Visit],
  all_bags: [Bag],
  all_experiences: [Experience],
  doorsteps: [List<Bag>],
) -> LaneDay {
  claim accounts_for_lane(
    result.tally,
    on_lane(lane, ward, all_experiences),
    from_lane(lane, ward, all_bags),
  )

  households = ward.households_on(lane)
  experiences = households.map(household => all_experiences[household])
  visits = all_visits.filter(visit => ward.households[visit.household].lane == lane)
  bags = all_bags.filter(bag => ward.households[bag.household].lane == lane)
  prove experiences == on_lane(lane, ward, all_experiences)
  prove bags == from_lane(lane, ward, all_bags)
  collected = experiences.count(experience => experience is :collected(_, _))
  cart_full = visits.count(visit => visit.outcome is :cart_full)
  unvisited = experiences.count(experience => experience is :missed) - cart_full
  LaneDay {
    cart,
    first_knock: visits.first()?.at,
    last_knock: visits.last()?.at,
    tally: LaneTally {
      collected,
      out: experiences.count(experience => experience is :out),
      missed_because: if absent_cart == cart {
        Missed { absent: unvisited, cart_full }
      } else {
        Missed { not_reached: unvisited, cart_full }
      },
      talks: experiences.count(experience => experience is :collected(_, true)),
      sorted_grams: weight(bags.filter(bag => bag.is_sorted)),
      mixed_grams: weight(bags.filter(bag => not bag.is_sorted)),
      fees: fee * collected,
      bags_waiting: households.sum(household => doorsteps[household].size),
    },
  }
}

// The tally counts each of these households' days once, with a fee for each collection, and weighs
// each of these bags once.
spec fn accounts_for_lane(tally: LaneTally, experiences: [Experience], bags: [Bag]) -> Bool {
  tally.collected == experiences.count(experience => experience is :collected(_, _))
    and tally.talks == experiences.count(experience => experience is :collected(_, true))
    and tally.out == experiences.count_of(:out)
    and of_lane(:missed, tally) == experiences.count_of(:missed)
    and tally.fees.units == 300 * tally.collected
    and tally.sorted_grams == bags.sum(bag => if bag.is_sorted { bag.wet + bag.dry } else { 0 })
    and tally.mixed_grams == bags.sum(bag => if bag.is_sorted { 0 } else { bag.wet + bag.dry })
}

spec fn on_lane(lane: Int, ward: Ward, experiences: [Experience]) -> [Experience] {
  range_list(0, ward.households.size)
    .filter(index => ward.households.get(index)?.lane == lane)
    .map(index => experiences.get(index) else :away)
}

spec fn from_lane(lane: Int, ward: Ward, bags: [Bag]) -> [Bag] {
  bags.filter(bag => ward.households.get(bag.household)?.lane == lane)
}

// One lane's week so far. A household that's in neither list has had a collection.
pub data LaneWeek {
  tally: LaneTally = LaneTally {},
  left_out: List<Size> = [],   // those that were due a visit, in ascending order
  never_due: List<Size> = [],  // those that have been away on every day
}

// Nobody is left out, and at least 7 in 10 of the visits that were due, if any, were collections.
pub spec fn is_looked_after(lane: LaneWeek) -> Bool {
  due = lane.tally.collected + lane.tally.out + of_lane(:missed, lane.tally)
  lane.left_out.size == 0 and 10 * lane.tally.collected >= 7 * due
}

pub fn LaneWeek.is_neglected(self) -> Bool {
  claim result == not is_looked_after(self)

  not @left_out.is_empty()
    or (@tally.served_percent() is some(served) and served < goal_lane_served_percent)
}

// The lanes before a week's first day.
pub fn start_week(ward: Ward) -> List<LaneWeek> {
  List.filled_by(ward.streets.lanes.size, lane => LaneWeek { never_due: ward.households_on(lane) })
}

// Adds one more day. `experiences` has an item for each household in the ward.
pub fn LaneWeek.after(self, day: LaneTally, experiences: [Experience]) -> LaneWeek {
  newly_due = @never_due.filter(household => experiences[household] is not :away)
  LaneWeek {
    tally: @tally.followed_by(day),
    left_out: (@left_out + newly_due)
      .filter(household => experiences[household] is not :collected(_, _))
      .sorted(),
    never_due: @never_due.filter(household => experiences[household] is :away),
  }
}

fn LaneTally.followed_by(self, later: LaneTally) -> LaneTally {
  claim every figure: Figure {
    of_lane(figure, result) == of_lane(figure, self) + of_lane(figure, later)
  }

  LaneTally {
    collected: @collected + later.collected,
    out: @out + later.out,
    missed_because: Missed {
      absent: @missed_because.absent + later.missed_because.absent,
      not_reached: @missed_because.not_reached + later.missed_because.not_reached,
      cart_full: @missed_because.cart_full + later.missed_because.cart_full,
    },
    talks: @talks + later.talks,
    sorted_grams: @sorted_grams + later.sorted_grams,
    mixed_grams: @mixed_grams + later.mixed_grams,
    fees: @fees + later.fees,
    bags_waiting: later.bags_waiting,  // It already counts the earlier days' bags.
  }
}
