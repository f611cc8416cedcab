import ./morning { Conditions, Waste, Weather }
import ./streets { Lane, Streets }
import ./ward { Household, Routine }

// Two lanes of 100 metres in a line from the transfer point, with doors at 20, 60 and 150 metres.
fn hamlet(middle_routine: Routine = :all_morning) -> Ward {
  lanes = [Lane { from: 0, to: 1, metres: 100 }, Lane { from: 1, to: 2, metres: 100 }]
  first = Household { family: "Kale", lane: 0, metres: 20, people: 4, routine: :all_morning }
  Ward {
    seed: 0,
    size: :small,
    streets: Streets(3, 1, copy lanes, 0),
    lane_kinds: [:wada, :wada],
    households: [
      first,
      Household { ..first, metres: 60, routine: middle_routine },
      Household { ..first, lane: 1, metres: 50 },
    ],
  }
}

fn morning_with(weather: Weather = :dry, absent_cart: Size? = none) -> Morning {
  conditions = Conditions { weather, is_festival: false, absent_cart }
  Morning { day: 1, conditions, waste: List.filled(3, some(Waste { wet: 0, dry: 0, effort: 0 })) }
}

// Gives each household this many bags of 10 kg.
fn doorsteps_with(count: Size) -> List<List<Bag>> {
  List.filled_by(3, household => List.filled_by(count, day => Bag {
    household,
    day,
    wet: 5_000,
    dry: 5_000,
    is_sorted: false,
  }))
}

fn outward(ward: Ward, talks: [Size] = []) -> Plan {
  Plan(ward, [[Leg { lane: 0 }, Leg { lane: 1 }], []], talks)
}

fn knocks(round: Round) -> List<(Int, Int)> {
  round.visits.map(visit => (Int(visit.household), visit.at - shift_start))
}

test "a cart knocks at each door in turn, walks to the lane's end and comes back to unload" {
  var doorsteps = doorsteps_with(1)
  rounds = make_rounds(hamlet(), outward(hamlet()), morning_with(), edit doorsteps)
  expect knocks(rounds[0]) == [(0, 30), (1, 135), (2, 315)]
  expect rounds[0].metres == 400 and rounds[0].ended == shift_start + 600 + 3 * 45 + 300
  expect rounds[0].delivered == doorsteps_with(1).flat_map(bags => bags)
    and doorsteps == doorsteps_with(0)
  expect rounds[1] == Round { visits: [], trips: [], delivered: [], metres: 0, ended: shift_start }
}

test "a backward lane is entered at its far end, and rain slows the walk" {
  plan = Plan(hamlet(), [[Leg { lane: 0, is_backward: true }], [Leg { lane: 1 }]], [])
  var doorsteps = doorsteps_with(1)
  rounds = make_rounds(hamlet(), plan, morning_with(:rain), edit doorsteps)
  expect knocks(rounds[0]) == [(1, 280), (0, 405)] and knocks(rounds[1]) == [(2, 300)]
}

test "a talk and a trip to unload both delay the doors that follow" {
  var doorsteps = doorsteps_with(3)
  rounds = make_rounds(hamlet(), outward(hamlet(), [0]), morning_with(), edit doorsteps)
  expect knocks(rounds[0]) == [(0, 30), (1, 135 + 240), (2, 315 + 240 + 480)]
  expect rounds[0].visits.map(visit => visit.load) == [30_000, 20_000, 10_000]
  expect experience_of(0, morning_with(), rounds) == :collected(shift_start + 30, true)
}

test "a household that's out or away keeps its bags, and gets no talk" {
  ward = hamlet(:opens_late)
  var morning = morning_with(), doorsteps = doorsteps_with(1)
  morning.waste[0] = none
  rounds = make_rounds(ward, outward(ward, [0, 1]), morning, edit doorsteps)
  expect doorsteps.map(bags => bags.size) == [1, 1, 0]
  expect [0, 1, 2].map(household => experience_of(household, morning, rounds))
    == [:away, :out, :collected(shift_start + 315, false)]
}

test "an absent collector's households are missed, unless they're away" {
  var morning = morning_with(absent_cart: 0), doorsteps = doorsteps_with(1)
  morning.waste[0] = none
  rounds = make_rounds(hamlet(), outward(hamlet()), morning, edit doorsteps)
  expect doorsteps == doorsteps_with(1)
  expect [0, 1, 2].map(household => experience_of(household, morning, rounds))
    == [:away, :missed, :missed]
}

test "when the shift ends, the rest of the walk is missed" {
  var doorsteps = doorsteps_with(100)
  rounds = make_rounds(hamlet(), outward(hamlet()), morning_with(), edit doorsteps)
  expect rounds[0].visits.map(visit => visit.outcome) == [:collected, :cart_full]
  expect doorsteps.map(bags => bags.size) == [0, 100 - rounds[0].visits[1].bags, 100]
  expect experience_of(each(1, 2), morning_with(), rounds) == :missed
}
