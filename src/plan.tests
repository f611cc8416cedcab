import ./ward { Seed, WardSize }

const sample = Ward.invent(7, :small)

fn all_lanes() -> List<Leg> {
  List.filled_by(sample.streets.lanes.size, lane => Leg { lane })
}

fn with_cover(ward: Ward, walks: [List<Leg>], take cover: List<List<Leg>>) -> Plan {
  var plan = Plan(ward, copy walks, [])
  plan.arrange_cover(cover)
  plan
}

test "a plan has a walk for each cart, and each lane once" {
  lanes = all_lanes()
  expect Plan(sample, [lanes, []], []).walks == [lanes, []]
  expect Plan(sample, [lanes], []) fails :wrong_number_of_walks
  expect Plan(sample, [copy lanes[1..], []], []) fails :lane_left_out(0)
  expect Plan(sample, [lanes, [Leg { lane: 3, is_backward: true }]], []) fails :lane_repeated(3)
  expect Plan(sample, [lanes, [Leg { lane: lanes.size }]], []) fails :no_such_lane(:walk, 1, 0)
}

test "a plan has at most one talk with each household" {
  expect Plan(sample, [all_lanes(), []], [5, 2, 5]).talks == [2, 5]
  expect Plan(sample, [all_lanes(), []], [sample.households.size]) fails :no_such_household
}

test "cover has a list of real lanes for each cart" {
  (walks, last) = ([all_lanes(), []], Leg { lane: all_lanes().size - 1, is_backward: true })
  expect Plan(sample, copy walks, []).cover_of(each(0, 1)).is_empty()
  expect with_cover(sample, walks, [[], [last]]).cover_of(1) == [last]
  expect with_cover(sample, walks, List.filled(each(0, 1, 3), [])) fails :wrong_number_of_covers
  beyond = Leg { lane: last.lane + 1 }
  expect with_cover(sample, walks, [[], [beyond]]) fails :no_such_lane(:cover, 1, 0)
}

test "no lane can be taken on twice, but a cart may list its own" {
  ward = Ward.invent(7, :medium)
  walks = Plan.inherited(ward).walks
  leg = walks[1][0]
  back = Leg { ..leg, is_backward: not leg.is_backward }
  expect with_cover(ward, walks, [[leg], [], [back]]) fails PlanError.lane_covered_twice(leg.lane)
  expect with_cover(ward, walks, [[leg, back], [], []]) fails PlanError.lane_covered_twice(leg.lane)
  expect with_cover(ward, walks, [[leg], [leg], [leg]]) fails PlanError.lane_covered_twice(leg.lane)
  expect with_cover(ward, walks, [[leg], [leg, back], []]).cover == [[leg], [leg, back], []]
}

test "a lane is named by its corners, in the order that they're passed" {
  legs = legs_by_name(sample.streets)
  for lane in 0..sample.streets.lanes.size {
    (from, to) = sample.streets.lane_name(lane).cut('-')
    expect legs.get(sample.streets.lane_name(lane)) == Leg { lane }
    expect legs.get("{to else ""}-{from}") == Leg { lane, is_backward: true }
  }

  expect legs.get(each("", "A1", "A1-A1", "A1-B2", "Z9-Z8")) is none
}

test "the inherited plan shares the lanes evenly" (seed: Seed, size: WardSize) {
  ward = Ward.invent(seed, size)
  share = ward.streets.lanes.size / size.carts
  expect Plan.inherited(ward).walks.all(walk => share <= walk.size <= share + 1)
}
