test "every lane has households, whose doors are in order along it" (seed: Seed, size: WardSize) {
  ward = Ward.invent(seed, size)
  for index, lane in ward.streets.lanes {
    doors = ward.households_on(index).map(household => ward.households[household].metres)
    expect doors.size >= 4 and doors.is_sorted()
    expect doors.all(metres => 0 < metres < lane.metres)
  }
}

test "at 08:30 the early leavers have gone, and the late openers are in" {
  half_past_eight = 8 * 3600 + 1800
  expect Routine.all.map(routine => routine.is_in_at(half_past_eight - 1)) == [true, true, false]
  expect Routine.all.map(routine => routine.is_in_at(half_past_eight)) == [true, false, true]
}
