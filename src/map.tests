import ./streets { Lane }
import ./ward { Seed, WardSize }

test "a map has each lane's label, and nothing is drawn over one" (seed: Seed, size: WardSize) {
  ward = Ward.invent(seed, size)
  plan = Plan.inherited(ward)
  map = draw(ward, plan)
  for cart, walk in plan.walks {
    for order in 1..=walk.size { expect map.words().has("{cart + 1}.{order}") }
  }

  for kind in ["wada", "chawl", "bazaar"] {
    expect map.count(" {kind} ") == ward.lane_kinds.count(each => each.name == kind)
  }
}

test "arrows point the way that a lane is walked" {
  streets = Streets(
    2,
    2,
    [
      Lane { from: 0, to: 1, metres: 80 },
      Lane { from: 0, to: 2, metres: 90 },
      Lane { from: 1, to: 3, metres: 100 },
      Lane { from: 2, to: 3, metres: 200 },
    ],
    1,
  )
  ward = Ward {
    seed: 0,
    size: :small,
    streets,
    lane_kinds: [:wada, :chawl, :wada, :bazaar],
    households: [],
  }

  around = [Leg { lane: 0, is_backward: true }, Leg { lane: 1 }, Leg { lane: 3 }]
  plan = Plan(ward, [copy around, [Leg { lane: 2, is_backward: true }]], [])
  expect draw(ward, plan).lines()[..7].join("\n") == """
     A1 <── 1.1 ─────[B1]
     │   wada 80m     ^
     │ 1.2            │ 2.1
     │ chawl 90m      │ wada 100m
     v                │
     A2 ─── 1.3 ────> B2
         bazaar 200m
    """
}
