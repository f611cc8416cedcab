// The carts' rounds on one morning: each follows its walk, knocks at every door and takes the bags.
import ./bags { Bag, weight }
import ./clock { minute, Seconds, shift_start }
import ./habits { Experience }
import ./morning { Morning }
import ./plan { Leg, Plan }
import ./pushcart { one_at_a_time, Pushcart, takes_full_time, Trip }
import ./ward { Ward }

const knocking_time = 45
const talking_time = 4 * minute

// `talked` is a collection followed by a talk. `cart_full` is one that the end of the shift cut
// short, and may have taken some of the bags.
pub type Outcome = collected | talked | nobody_home | cart_full

// `at` is the time of the knock, and `load` is the grams in the cart as it leaves.
pub data Visit { household: Size, at: Seconds, outcome: Outcome, bags: Int, load: Int }

pub data Round {
  visits: List<Visit>,
  trips: List<Trip>,
  delivered: List<Bag>,
  metres: Int,
  ended: Seconds,
}

// The claims follow each bag by counting it at the doorsteps, with a cart and at the transfer
// point.
spec fn copies(bag: Bag, bags: [Bag]) -> Int { bags.count(each => each == bag) }

spec fn taken(bag: Bag, cart: Pushcart) -> Int { copies(bag, cart.unloaded + cart.load) }

pub spec fn waiting(bag: Bag, doorsteps: [List<Bag>]) -> Int {
  doorsteps.sum(doorstep => copies(bag, doorstep))
}

pub spec fn delivered(bag: Bag, rounds: [Round]) -> Int {
  rounds.sum(round => copies(bag, round.delivered))
}

// The cart was never overloaded, and what it delivered went by trips that took their full time.
pub spec fn is_honest(round: Round, ward: Ward, pace: Int) -> Bool {
  every trip in round.trips {
    trip.grams <= 40_000 and takes_full_time(trip, ward.streets, pace)
  }
    and round.delivered.sum(bag => bag.wet + bag.dry) == round.trips.sum(trip => trip.grams)
    and round.ended >= shift_start + round.trips.sum(trip => trip.ended - trip.began)
    and every visit in round.visits { visit.load <= 40_000 }
    and every trip in round.trips { trip.ended <= round.ended }
    and one_at_a_time(round.trips)
    and no_knock_during(round.trips, round.visits)
}

spec fn no_knock_during(trips: [Trip], visits: [Visit]) -> Bool {
  every trip in trips {
    every visit in visits { visit.at < trip.began or visit.at >= trip.ended }
  }
}

// No bag has come to a doorstep, so those that are left are still at their own households.
pub spec fn only_lost_bags(before: [List<Bag>], after: [List<Bag>]) -> Bool {
  after.size == before.size and every household, doorstep in after {
    every bag in doorstep { before[household].has(bag) }
  }
}

// Each collection in the log left nothing at its door.
pub spec fn cleared_their_doors(visits: [Visit], doorsteps: [List<Bag>]) -> Bool {
  every visit in visits {
    if visit.outcome is :collected | :talked {
      visit.household < doorsteps.size and doorsteps[visit.household].is_empty()
    }
  }
}

// A knock is answered just if the household is here today, and keeps that hour. 30,600 is 08:30.
pub spec fn answered_by_those_home(visits: [Visit], ward: Ward, morning: Morning) -> Bool {
  every visit in visits {
    (visit.outcome is not :nobody_home)
      == (morning.waste.get(visit.household) is some(some(_))
        and match ward.households.get(visit.household)?.routine {
          some(:all_morning) => true
          some(:leaves_early) => visit.at < 30_600
          some(:opens_late) => visit.at >= 30_600
          none => false
        })
  }
}

pub spec fn opened_its_door(household: Int, visits: [Visit]) -> Bool {
  any visit in visits {
    visit.household == household and visit.outcome is not :nobody_home
  }
}

// Returns a Round for each cart. One whose collector is absent stays at the transfer point.
pub fn make_rounds(
  ward: Ward,
  plan: Plan,
  morning: Morning,
  edit doorsteps: List<List<Bag>>,
) -> List<Round> {
  claim every bag: Bag {
    waiting(bag, doorsteps) + delivered(bag, result) == waiting(bag, old doorsteps)
  }

  claim result.size == plan.walks.size
  claim only_lost_bags(old doorsteps, doorsteps)
  claim every round in result { cleared_their_doors(round.visits, doorsteps) }
  claim every round in result { is_honest(round, ward, morning.conditions.weather.pace) }
  claim every round in result { answered_by_those_home(round.visits, ward, morning) }
  claim every household, doorstep in doorsteps {
    doorstep == (old doorsteps)[household]
      or any round in result { opened_its_door(household, round.visits) }
  }

  // A bag that's delivered had been waiting somewhere.
  claim every round in result {
    every bag in round.delivered {
      any doorstep in old doorsteps { doorstep.has(bag) }
    }
  }

  var rounds = List<Round>()
  for cart, walk in plan.walks {
    stops = if morning.conditions.absent_cart == cart {
      List<Stop>()
    } else {
      stops_along(ward, walk)
    }

    rounds.push(make_round(ward, stops, plan.talks, morning, edit doorsteps))
  }

  rounds
}

type Stop = corner(Size) | door(Size)

fn stops_along(ward: Ward, walk: [Leg]) -> List<Stop> {
  var stops = List<Stop>()
  for leg in walk {
    var households = ward.households_on(leg.lane)
    if leg.is_backward { households.reverse() }
    stops.push(:corner(leg.entrance(ward.streets)))
    for household in households { stops.push(:door(household)) }
    stops.push(:corner(leg.exit(ward.streets)))
  }

  stops
}

fn make_round(
  ward: Ward,
  stops: [Stop],
  talks: [Size],
  morning: Morning,
  edit doorsteps: List<List<Bag>>,
) -> Round {
  claim every bag: Bag {
    waiting(bag, doorsteps) + copies(bag, result.delivered) == waiting(bag, old doorsteps)
  }

  claim only_lost_bags(old doorsteps, doorsteps)
  claim cleared_their_doors(result.visits, doorsteps)
  claim is_honest(result, ward, morning.conditions.weather.pace)
  claim answered_by_those_home(result.visits, ward, morning)
  claim every household, doorstep in doorsteps {
    doorstep == (old doorsteps)[household] or opened_its_door(household, result.visits)
  }

  // The cart is at a household's own door when it knocks, so that's where a trip to unload starts.
  claim before knock(at_door, household, _, _, _) {
    at_door.place == :along(ward.households[household].lane, ward.households[household].metres)
  }

  var cart = Pushcart(ward.streets, morning.conditions.weather.pace), visits = List<Visit>()
  for stop in stops {
    // Partway through the walk, each bag is at its doorstep, on the cart or already unloaded.
    invariant every bag: Bag {
      waiting(bag, doorsteps) + taken(bag, cart) == waiting(bag, old doorsteps)
    }

    invariant every visit in visits { visit.at < cart.time and visit.load <= 40_000 }
    invariant no_knock_during(cart.trips, visits)

    if cart.is_shift_over() { break }
    match stop {
      :corner(corner) => cart.walk_to(:corner(corner))
      :door(household) => {
        cart.walk_to(ward.households[household].door())
        is_home = morning.is_home(ward, household, cart.time)
        visits.push(
          knock(edit cart, household, edit doorsteps[household], is_home, talks.has(household))
        )
      }
    }
  }

  cart.finish()
  Round {
    visits,
    trips: cart.trips,
    delivered: cart.unloaded,
    metres: cart.metres_walked,
    ended: cart.time,
  }
}

fn knock(
  edit cart: Pushcart,
  household: Size,
  edit doorstep: List<Bag>,
  is_home: Bool,
  wants_talk: Bool,
) -> Visit {
  claim every bag: Bag {
    taken(bag, cart) + copies(bag, doorstep) == taken(bag, old cart) + copies(bag, old doorstep)
  }

  claim every bag in doorstep { (old doorstep).has(bag) }
  claim if not is_home { result.outcome is :nobody_home and doorstep == old doorstep }
  claim if result.outcome is :collected | :talked { doorstep.is_empty() }
  claim result.household == household and (result.outcome is :nobody_home) == not is_home
  claim result.at == (old cart).time and result.at < cart.time and result.load <= 40_000
  claim every trip in cart.trips { (old cart).trips.has(trip) or trip.began > result.at }

  // Any trip goes from this door and back to it.
  claim cart.place == (old cart).place
  claim every trip in cart.trips {
    (old cart).trips.has(trip) or (trip.from == cart.place and trip.to == cart.place)
  }

  (at, bags_before) = (cart.time, doorstep.size)
  cart.stand(knocking_time)
  if is_home { cart.collect(edit doorstep) }
  outcome = outcome_of(is_home, doorstep.is_empty(), wants_talk)
  if outcome is :talked { cart.stand(talking_time) }
  Visit { household, at, outcome, bags: bags_before - doorstep.size, load: weight(cart.load) }
}

table outcome_of(is_home: Bool, is_cleared: Bool, wants_talk: Bool) -> Outcome {
  false | _     | _     => :nobody_home
  true  | false | _     => :cart_full
  true  | true  | false => :collected
  true  | true  | true  => :talked
}

// What the morning was like for one household.
pub fn experience_of(household: Size, morning: Morning, rounds: [Round]) -> Experience {
  claim (result is :away) == morning.is_away(household)

  // It only counts a collection, a talk or a knock that was made at its own door.
  claim if result is :collected(at, talked) {
    any round in rounds {
      any visit in round.visits {
        visit.household == household
          and visit.at == at
          and visit.outcome == if talked { Outcome.talked } else { Outcome.collected }
      }
    }
  }

  claim if result is :out {
    any round in rounds {
      any visit in round.visits {
        visit.household == household and visit.outcome is :nobody_home
      }
    }
  }

  // It only counts a visit as missed if no cart came, or one came and had no room.
  claim if result is :missed {
    every round in rounds {
      every visit in round.visits { visit.household != household }
    }
      or any round in rounds {
        any visit in round.visits { visit.household == household and visit.outcome is :cart_full }
      }
  }

  if morning.is_away(household) { return :away }
  for round in rounds {
    visit = round.visits.first_where(visit => visit.household == household) else continue
    return match visit.outcome {
      :collected => :collected(visit.at, false)
      :talked => :collected(visit.at, true)
      :nobody_home => :out
      :cart_full => :missed
    }
  }

  :missed
}
