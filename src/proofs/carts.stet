// Why the carts' figures count each household and bag once, given that every lane has just one
// cart.
part of game

// What the household at `index` adds to a figure of the cart that has this walk.
spec fn share_of_walk(
  figure: Figure,
  walk: [Leg],
  ward: Ward,
  experiences: [Experience],
  index: Int,
) -> Int {
  if walk.any(leg => ward.households.get(index)?.lane == leg.lane) {
    of_experience(figure, experiences.get(index) else :away)
  } else {
    0
  }
}

proof fn one_walk_has_it(walks: [List<Leg>], lane: Int) {
  claim walks.count(walk => walk.any(leg => leg.lane == lane))
    <= walks.sum(walk => walk.count(leg => leg.lane == lane))
  claim if walks.sum(walk => walk.count(leg => leg.lane == lane)) > 0 {
    walks.count(walk => walk.any(leg => leg.lane == lane)) > 0
  }
}

// Adding a figure cart by cart gives the same as adding it household by household.
proof fn walks_cover_the_ward(figure: Figure, plan: Plan, ward: Ward, experiences: [Experience]) {
  require experiences.size == ward.households.size
  require every household in ward.households { household.lane < plan.lane_count }

  claim plan.walks.sum(
    walk => along(walk, ward, experiences).sum(experience => of_experience(figure, experience))
  ) == experiences.sum(experience => of_experience(figure, experience))

  indexes = range_list(0, experiences.size)

  prove every index in indexes {
    plan.walks.sum(walk => share_of_walk(figure, walk, ward, experiences, index))
      == of_experience(figure, experiences.get(index) else :away)
  } by {
    one_walk_has_it(plan.walks, ward.households[index].lane)
  }

  sum_by_rows_or_columns(
    plan.walks,
    indexes,
    (walk, index) => share_of_walk(figure, walk, ward, experiences, index),
    walk => along(walk, ward, experiences).sum(experience => of_experience(figure, experience)),
    index => of_experience(figure, experiences.get(index) else :away),
  )
}

proof fn one_cart_adds_up(figure: Figure, tally: Tally, round: Round, experiences: [Experience]) {
  require accounts_for_round(tally, round) and counts_cart_households(tally, experiences)

  claim of_cart(figure, tally)
      == experiences.sum(experience => of_experience(figure, experience))
        + round.delivered.sum(bag => of_bag(figure, bag)) by {
    cases figure
  }
}

proof fn day_carts_sum_to_ward(
  figure: Figure,
  plan: Plan,
  ward: Ward,
  experiences: [Experience],
  rounds: [Round],
  tallies: [Tally],
) {
  require experiences.size == ward.households.size
  require tallies.size == plan.walks.size and rounds.size == plan.walks.size
  require every household in ward.households { household.lane < plan.lane_count }
  require every cart, tally in tallies {
    accounts_for_round(tally, rounds[cart])
      and counts_cart_households(tally, along(plan.walks[cart], ward, experiences))
  }

  claim tallies.sum(tally => of_cart(figure, tally)) == of_ward(figure, experiences, rounds)

  walks_cover_the_ward(figure, plan, ward, experiences)
  prove every cart, tally in tallies {
    of_cart(figure, tally)
      == along(plan.walks[cart], ward, experiences)
          .sum(experience => of_experience(figure, experience))
        + rounds[cart].delivered.sum(bag => of_bag(figure, bag))
  } by {
    one_cart_adds_up(figure, tally, rounds[cart], along(plan.walks[cart], ward, experiences))
  }
}

proof fn fees_add_up(experiences: [Experience], rounds: [Round], tallies: [Tally]) {
  require tallies.sum(tally => of_cart(:fees, tally)) == of_ward(:fees, experiences, rounds)

  claim tallies.sum(tally => tally.fees.units)
    == 300 * experiences.count(experience => experience is :collected(_, _))
}
