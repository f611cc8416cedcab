fn served(collected: Size, out: Size, missed: Size) -> LaneWeek {
  LaneWeek { tally: LaneTally { collected, out, missed_because: Missed { absent: missed } } }
}

test "a lane is neglected if it's served under 70%, or if anyone is left out" {
  expect not served(700, 150, 150).is_neglected()
  expect served(700, 151, 150).is_neglected() and served(700, 150, 151).is_neglected()
  expect LaneWeek { ..served(99, 1, 0), left_out: [4] }.is_neglected()
}

test "a lane that was due no visit isn't neglected, even with bags waiting" {
  lane = LaneWeek { never_due: [0, 1] }.after(LaneTally { bags_waiting: 9 }, [:away, :away])
  expect not lane.is_neglected() and lane.tally.served_percent() is none
}

test "a household is left out just if it was due a visit and never had a collection" {
  choices = [Experience.away, :out, :missed, :collected(0, false)]
  days = [each(0..4), each(0..4), each(0..4)].map(choice => choices[choice])
  var lane = LaneWeek { never_due: [0, 1] }
  for experience in days { lane = lane.after(LaneTally {}, [experience, :missed]) }

  is_left_out = days.any(day => day is not :away) and not days.has(:collected(0, false))
  expect lane.left_out == if is_left_out { [0, 1] } else { [1] }
}
