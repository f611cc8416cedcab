// Why the lanes' figures count each household and bag once, given that each is on just one lane.
part of lanes

// This is `amount` if the household is on the lane.
spec fn share_of_lane(lane: Int, ward: Ward, household: Int, amount: Int) -> Int {
  if ward.households.get(household)?.lane == lane { amount } else { 0 }
}

proof fn just_one_lane(count: Int, ward: Ward, household: Int, amount: Int) {
  require count >= 0 and 0 <= household < ward.households.size

  claim range_list(0, count).sum(lane => share_of_lane(lane, ward, household, amount))
    == if ward.households[household].lane < count { amount } else { 0 }

  if count > 0 { just_one_lane(count - 1, ward, household, amount) }
}

proof fn lanes_cover_households(figure: Figure, count: Int, ward: Ward, experiences: [Experience]) {
  require count >= 0 and experiences.size == ward.households.size
  require every household in ward.households { household.lane < count }

  claim range_list(0, count).sum(
    lane => on_lane(lane, ward, experiences).sum(experience => of_experience(figure, experience))
  ) == experiences.sum(experience => of_experience(figure, experience))

  indexes = range_list(0, experiences.size)
  prove every lane in 0..count {
    on_lane(lane, ward, experiences).sum(experience => of_experience(figure, experience))
      == indexes.sum(
        index => share_of_lane(
          lane,
          ward,
          index,
          of_experience(figure, experiences.get(index) else :away),
        )
      )
  }

  prove every index in indexes {
    range_list(0, count).sum(
      lane => share_of_lane(
        lane,
        ward,
        index,
        of_experience(figure, experiences.get(index) else :away),
      )
    ) == of_experience(figure, experiences.get(index) else :away)
  } by {
    just_one_lane(count, ward, index, of_experience(figure, experiences.get(index) else :away))
  }

  sum_by_rows_or_columns(
    range_list(0, count),
    indexes,
    (lane, index) => share_of_lane(
      lane,
      ward,
      index,
      of_experience(figure, experiences.get(index) else :away),
    ),
    lane => on_lane(lane, ward, experiences).sum(experience => of_experience(figure, experience)),
    index => of_experience(figure, experiences.get(index) else :away),
  )
}

proof fn lanes_cover_bags(figure: Figure, count: Int, ward: Ward, bags: [Bag]) {
  require count >= 0 and every bag in bags { bag.household < ward.households.size }
  require every household in ward.households { household.lane < count }

  claim range_list(0, count)
      .sum(lane => from_lane(lane, ward, bags).sum(bag => of_bag(figure, bag)))
    == bags.sum(bag => of_bag(figure, bag))

  prove every bag in bags {
    range_list(0, count).sum(lane => share_of_lane(lane, ward, bag.household, of_bag(figure, bag)))
      == of_bag(figure, bag)
  } by {
    just_one_lane(count, ward, bag.household, of_bag(figure, bag))
  }

  sum_by_rows_or_columns(
    range_list(0, count),
    bags,
    (lane, bag) => share_of_lane(lane, ward, bag.household, of_bag(figure, bag)),
    lane => from_lane(lane, ward, bags).sum(bag => of_bag(figure, bag)),
    bag => of_bag(figure, bag),
  )
}

proof fn one_lane_adds_up(
  figure: Figure,
  tally: LaneTally,
  experiences: [Experience],
  bags: [Bag],
) {
  require accounts_for_lane(tally, experiences, bags)

  claim of_lane(figure, tally)
      == experiences.sum(experience => of_experience(figure, experience))
        + bags.sum(bag => of_bag(figure, bag)) by {
    cases figure
  }
}

proof fn bags_of_all_rounds(figure: Figure, rounds: [Round]) {
  claim rounds.flat_map(round => round.delivered).sum(bag => of_bag(figure, bag))
    == rounds.sum(round => round.delivered.sum(bag => of_bag(figure, bag)))
}

proof fn day_lanes_sum_to_ward(
  figure: Figure,
  lanes: [LaneDay],
  ward: Ward,
  experiences: [Experience],
  rounds: [Round],
  bags: [Bag],
) {
  require experiences.size == ward.households.size
    and bags == rounds.flat_map(round => round.delivered)
  require every household in ward.households { household.lane < lanes.size }
  require every bag in bags { bag.household < ward.households.size }
  require every lane, day in lanes {
    accounts_for_lane(day.tally, on_lane(lane, ward, experiences), from_lane(lane, ward, bags))
  }

  claim lanes.sum(lane => of_lane(figure, lane.tally)) == of_ward(figure, experiences, rounds)

  lanes_cover_households(figure, lanes.size, ward, experiences)
  lanes_cover_bags(figure, lanes.size, ward, bags)
  bags_of_all_rounds(figure, rounds)
  prove every lane, day in lanes {
    of_lane(figure, day.tally)
      == on_lane(lane, ward, experiences).sum(experience => of_experience(figure, experience))
        + from_lane(lane, ward, bags).sum(bag => of_bag(figure, bag))
  } by {
    one_lane_adds_up(
      figure,
      day.tally,
      on_lane(lane, ward, experiences),
      from_lane(lane, ward, bags),
    )
  }
}
