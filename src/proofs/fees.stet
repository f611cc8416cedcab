// Why the carts' fees add up to one for each collection, given that every lane has just one cart.
part of game

// This is 1 if the household at `index` pays the cart that has this walk.
spec fn pays(walk: [Leg], ward: Ward, experiences: [Experience], index: Int) -> Int {
  if walk.any(leg => ward.households.get(index)?.lane == leg.lane)
      and experiences.get(index) is some(:collected(_, _)) {
    1
  } else {
    0
  }
}

proof fn one_walk_has_it(walks: [List<Leg>], lane: Int) {
  claim walks.count(walk => walk.any(leg => leg.lane == lane))
    <= walks.sum(walk => walk.count(leg => leg.lane == lane))
  claim if walks.sum(walk => walk.count(leg => leg.lane == lane)) > 0 {
    walks.count(walk => walk.any(leg => leg.lane == lane)) > 0
  }
}

// Adding the fees cart by cart gives the same as adding them household by household.
proof fn fees_add_up(plan: Plan, ward: Ward, experiences: [Experience], tallies: [Tally]) {
  require experiences.size == ward.households.size and tallies.size == plan.walks.size
  require every household in ward.households { household.lane < plan.lane_count }
  require every cart, tally in tallies {
    counts_up(tally, along(plan.walks[cart], ward, experiences))
  }

  claim tallies.sum(tally => tally.fees.units)
    == 300 * experiences.count(experience => experience is :collected(_, _))

  indexes = range_list(0, experiences.size)
  prove every walk in plan.walks {
    along(walk, ward, experiences).count(experience => experience is :collected(_, _))
      == indexes.sum(index => pays(walk, ward, experiences, index))
  }

  prove every index in indexes {
    plan.walks.sum(walk => pays(walk, ward, experiences, index))
      == if experiences.get(index) is some(:collected(_, _)) { 1 } else { 0 }
  } by {
    one_walk_has_it(plan.walks, ward.households[index].lane)
  }

  sum_by_rows_or_columns(
    plan.walks,
    indexes,
    (walk, index) => pays(walk, ward, experiences, index),
    walk => along(walk, ward, experiences).count(experience => experience is :collected(_, _)),
    index => if experiences.get(index) is some(:collected(_, _)) { 1 } else { 0 },
  )
}
