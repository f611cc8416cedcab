// Each lane's share of the books, so that a player can see which lane is let down, and why.
import ./bags { Bag, weight }
import ./clock { Seconds }
import ./habits { Experience }
import ./plan { Plan }
import ./rounds { Round }
import ./tally { fee, percent, Rupees }
import ./ward { Ward }

// Why visits were missed: the collector was absent, the shift ended first, or a visit was cut
// short.
pub data Missed { absent: Int = 0, not_reached: Int = 0, cart_full: Int = 0 }

// Like a cart's tally, but of one lane's households. `bags_waiting` is what's left there at the
// end.
pub data LaneTally {
  collected: Int = 0,
  out: Int = 0,
  missed_because: Missed = Missed {},
  talks: Int = 0,
  sorted_grams: Int = 0,
  mixed_grams: Int = 0,
  fees: Rupees = 0,
  bags_waiting: Int = 0,
}

pub fn LaneTally.missed(self) -> Int {
  @missed_because.absent + @missed_because.not_reached + @missed_because.cart_full
}

pub fn LaneTally.sorted_percent(self) -> Int? {
  percent(@sorted_grams, @sorted_grams + @mixed_grams)
}

pub fn LaneTally.served_percent(self) -> Int? { percent(@collected, @collected + @out + @missed()) }

// `cart` is the one that the plan gave the lane to, whether or not it came.
pub data LaneDay { cart: Size, first_knock: Seconds?, last_knock: Seconds?, tally: LaneTally }

// Sorts a day out by lane. `doorsteps` are as the rounds left them.
pub fn lane_days(
  ward: Ward,
  plan: Plan,
  absent_cart: Size?,
  rounds: [Round],
  experiences: [Experience],
  doorsteps: [List<Bag>],
) -> List<LaneDay> {
  all_visits = rounds.flat_map(round => round.visits)
  all_bags = rounds.flat_map(round => round.delivered)
  List.filled_by(plan.lane_count, lane => {
    (cart, households) = (plan.cart_of(lane), ward.households_on(lane))
    visits = all_visits.filter(visit => ward.households[visit.household].lane == lane)
    bags = all_bags.filter(bag => ward.households[bag.household].lane == lane)
    collected = households.count(household => experiences[household] is :collected(_, _))
    cart_full = visits.count(visit => visit.outcome is :cart_full)
    unvisited = households.count(household => experiences[household] is :missed) - cart_full
    LaneDay {
      cart,
      first_knock: visits.first()?.at,
      last_knock: visits.last()?.at,
      tally: LaneTally {
        collected,
        out: households.count(household => experiences[household] is :out),
        missed_because: if absent_cart == cart {
          Missed { absent: unvisited, cart_full }
        } else {
          Missed { not_reached: unvisited, cart_full }
        },
        talks: households.count(household => experiences[household] is :collected(_, true)),
        sorted_grams: weight(bags.filter(bag => bag.is_sorted)),
        mixed_grams: weight(bags.filter(bag => not bag.is_sorted)),
        fees: fee * collected,
        bags_waiting: households.sum(household => doorsteps[household].size),
      },
    }
  })
}
