// Why every lane still has just one cart once an absent collector's lanes have been covered.
part of plan

spec fn times_in(legs: [Leg], lane: Int) -> Int { legs.count(leg => leg.lane == lane) }

spec fn times_in_all(lists: [List<Leg>], lane: Int) -> Int {
  lists.sum(legs => legs.count(leg => leg.lane == lane))
}

// A lane is only taken on if it's the absent cart's, and then at most once.
proof fn taken_on_once(plan: Plan, absent: Size, taken_on: [List<Leg>], lane: Size) {
  require absent < plan.walks.size and taken_on.size == plan.walks.size
  require every cart, legs in taken_on {
    times_in(legs, lane)
      == if cart != absent
          and times_in(plan.walks[absent], lane) > 0
          and not plan.cover.is_empty() {
            times_in(plan.cover[cart], lane)
          } else {
            0
          }
  }

  claim times_in_all(taken_on, lane) <= min(1, times_in(plan.walks[absent], lane))

  if times_in(plan.walks[absent], lane) > 0 and not plan.cover.is_empty() {
    prove times_in_all(taken_on, lane) == times_in_all(plan.cover.with_item_at(absent, []), lane)
  }
}

// A lane leaves the absent cart's walk just when it joins another.
proof fn still_has_one_cart(
  before: [List<Leg>],
  absent: Size,
  taken_on: [List<Leg>],
  after: [List<Leg>],
  lane: Size,
) {
  require absent < before.size and taken_on.size == before.size and after.size == before.size
  require times_in_all(before, lane) == 1 and taken_on[absent].is_empty()
  require times_in_all(taken_on, lane) <= min(1, times_in(before[absent], lane))
  require every cart, walk in after { cart == absent or walk == before[cart] + taken_on[cart] }
  require after[absent]
    == before[absent].filter(leg => not taken_on.any(legs => has_lane(legs, leg.lane)))

  claim times_in_all(after, lane) == 1

  prove times_in(before[absent], lane) <= 1
  prove times_in(after[absent], lane)
    == times_in(before[absent], lane) - times_in_all(taken_on, lane)

  restored = after.with_item_at(absent, before[absent])
  prove every cart, walk in restored {
    times_in(walk, lane) == times_in(before[cart], lane) + times_in(taken_on[cart], lane)
  }

  prove times_in_all(restored, lane) == times_in_all(before, lane) + times_in_all(taken_on, lane)
}
