// The terms in which `Game.play_day` says what it promises of a day.
part of game

// No cart was overloaded or cut a trip short, and just those who were home answered a knock.
pub spec fn has_honest_rounds(day: Day, ward: Ward, morning: Morning) -> Bool {
  every round in day.rounds {
    is_honest(round, ward, day.conditions.weather.pace)
      and answered_by_those_home(round.visits, ward, morning)
  }
}

// Every bag, old or new, is either at the transfer point or still waiting.
pub spec fn loses_no_bag(day: Day, at_dawn: [List<Bag>], after: [List<Bag>]) -> Bool {
  every bag: Bag {
    waiting(bag, after) + delivered(bag, day.rounds) == waiting(bag, at_dawn)
  }
}

// A household that answered no knock keeps all of its bags.
pub spec fn takes_bags_only_at_open_doors(
  day: Day,
  before: [List<Bag>],
  after: [List<Bag>],
) -> Bool {
  after.size == before.size and every household, doorstep in after {
    before[household].is_prefix_of(doorstep)
      or any round in day.rounds { opened_its_door(household, round.visits) }
  }
}

// A household is never counted as served while its bags are still there.
pub spec fn clears_served_doors(day: Day, after: [List<Bag>]) -> Bool {
  day.experiences.size == after.size and every household, doorstep in after {
    if day.experiences[household] is :collected(_, _) { doorstep.is_empty() }
  }
}

// Each cart's tally comes from its own round, and from the households on its lanes that day.
pub spec fn tallies_each_cart(day: Day, ward: Ward, worked: Plan) -> Bool {
  day.tallies.size == worked.walks.size
    and day.rounds.size == worked.walks.size
    and every cart, tally in day.tallies {
      accounts_for_round(tally, day.rounds[cart])
        and counts_cart_households(tally, along(worked.walks[cart], ward, day.experiences))
    }
}

// However the lanes are divided, no household pays twice, and none is collected from for free.
pub spec fn charges_each_collection_once(day: Day) -> Bool {
  day.tallies.sum(tally => tally.fees.units)
    == 300 * day.experiences.count(experience => experience is :collected(_, _))
}

// The day has figures for every lane, and they add up to the same as the carts' do.
pub spec fn day_lanes_sum_to_carts(day: Day, ward: Ward) -> Bool {
  day.lanes is some(lanes) and lanes.size == ward.streets.lanes.size and every figure: Figure {
    lanes.sum(lane => of_lane(figure, lane.tally))
      == day.tallies.sum(tally => of_cart(figure, tally))
  }
}
