// Each lane's share of the books, so that a player can see which lane is let down, and why.
import ./bags { Bag, weight }
import ./clock { Seconds }
import ./habits { Experience }
import ./plan { Plan }
import ./rounds { Round }
import ./tally { fee, percent, Rupees }
import ./ward { Ward }

// Why visits were missed: the collector was absent, the shift ended first, or a visit was cut
// short.
pub data Missed { absent: Int = 0, not_reached: Int = 0, cart_full: Int = 0 }

// Like a cart's tally, but of one lane's households. `bags_waiting` is what's left there at the
// end.
pub data LaneTally {
  collected: Int = 0,
  out: Int = 0,
  missed_because: Missed = Missed {},
  talks: Int = 0,
  sorted_grams: Int = 0,
  mixed_grams: Int = 0,
  fees: Rupees = 0,
  bags_waiting: Int = 0,
}

pub fn LaneTally.missed(self) -> Int {
  @missed_because.absent + @missed_because.not_reached + @missed_because.cart_full
}

pub fn LaneTally.sorted_percent(self) -> Int? {
  percent(@sorted_grams, @sorted_grams + @mixed_grams)
}

pub fn LaneTally.served_percent(self) -> Int? { percent(@collected, @collected + @out + @missed()) }

// `cart` is the one that the plan gave the lane to, whether or not it came.
pub data LaneDay { cart: Size, first_knock: Seconds?, last_knock: Seconds?, tally: LaneTally }

// Sorts a day out by lane. `doorsteps` are as the rounds left them.
pub fn lane_days(
  ward: Ward,
  plan: Plan,
  absent_cart: Size?,
  rounds: [Round],
  experiences: [Experience],
  doorsteps: [List<Bag>],
) -> List<LaneDay> {
  all_visits = rounds.flat_map(round => round.visits)
  all_bags = rounds.flat_map(round => round.delivered)
  List.filled_by(plan.lane_count, lane => {
    (cart, households) = (plan.cart_of(lane), ward.households_on(lane))
    visits = all_visits.filter(visit => ward.households[visit.household].lane == lane)
    bags = all_bags.filter(bag => ward.households[bag.household].lane == lane)
    collected = households.count(household => experiences[household] is :collected(_, _))
    cart_full = visits.count(visit => visit.outcome is :cart_full)
    unvisited = households.count(household => experiences[household] is :missed) - cart_full
    LaneDay {
      cart,
      first_knock: visits.first()?.at,
      last_knock: visits.last()?.at,
      tally: LaneTally {
        collected,
        out: households.count(household => experiences[household] is :out),
        missed_because: if absent_cart == cart {
          Missed { absent: unvisited, cart_full }
        } else {
          Missed { not_reached: unvisited, cart_full }
        },
        talks: households.count(household => experiences[household] is :collected(_, true)),
        sorted_grams: weight(bags.filter(bag => bag.is_sorted)),
        mixed_grams: weight(bags.filter(bag => not bag.is_sorted)),
        fees: fee * collected,
        bags_waiting: households.sum(household => doorsteps[household].size),
      },
    }
  })
}

// A lane is neglected in a week when less than this share of its due visits end in a collection.
pub const goal_lane_served_percent = 70

// One lane's week so far. A household that's in neither list has had a collection.
pub data LaneWeek {
  tally: LaneTally = LaneTally {},
  left_out: List<Size> = [],   // those that were due a visit, in ascending order
  never_due: List<Size> = [],  // those that have been away on every day
}

pub fn LaneWeek.is_neglected(self) -> Bool {
  not @left_out.is_empty()
    or (@tally.served_percent() is some(served) and served < goal_lane_served_percent)
}

// The lanes before a week's first day.
pub fn start_week(ward: Ward) -> List<LaneWeek> {
  List.filled_by(ward.streets.lanes.size, lane => LaneWeek { never_due: ward.households_on(lane) })
}

// Adds one more day. `experiences` has an item for each household in the ward.
pub fn LaneWeek.after(self, day: LaneTally, experiences: [Experience]) -> LaneWeek {
  newly_due = @never_due.filter(household => experiences[household] is not :away)
  LaneWeek {
    tally: @tally.followed_by(day),
    left_out: (@left_out + newly_due)
      .filter(household => experiences[household] is not :collected(_, _))
      .sorted(),
    never_due: @never_due.filter(household => experiences[household] is :away),
  }
}

fn LaneTally.followed_by(self, later: LaneTally) -> LaneTally {
  LaneTally {
    collected: @collected + later.collected,
    out: @out + later.out,
    missed_because: Missed {
      absent: @missed_because.absent + later.missed_because.absent,
      not_reached: @missed_because.not_reached + later.missed_because.not_reached,
      cart_full: @missed_because.cart_full + later.missed_because.cart_full,
    },
    talks: @talks + later.talks,
    sorted_grams: @sorted_grams + later.sorted_grams,
    mixed_grams: @mixed_grams + later.mixed_grams,
    fees: @fees + later.fees,
    bags_waiting: later.bags_waiting,  // It already counts the earlier days' bags.
  }
}
