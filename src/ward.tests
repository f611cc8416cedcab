test "every lane has households, whose doors are in order along it" (seed: Seed, size: WardSize) {
  ward = Ward.invent(seed, size)
  for index, lane in ward.streets.lanes {
    doors = ward.households_on(index).map(household => ward.households[household].metres)
    expect doors.size >= 4 and doors.is_sorted()
    expect doors.all(metres => 0 < metres < lane.metres)
  }
}

test "at 08:30 the early leavers have gone, and the late openers are in" {
  half_past_eight = 8 * 3600 + 1800
  expect Routine.all.map(routine => routine.is_in_at(half_past_eight - 1)) == [true, true, false]
  expect Routine.all.map(routine => routine.is_in_at(half_past_eight)) == [true, false, true]
}

test "most of a chawl leaves early, most of a bazaar opens late, and a wada is always in" {
  ward = Ward.invent(each(Seed(1), 2, 3), :large)
  (kind, routine, least, most) = each(
    (LaneKind.chawl, Routine.leaves_early, 60, 90),
    (:bazaar, :opens_late, 60, 90),
    (:wada, :all_morning, 100, 100),
  )
  households = ward.households.filter(household => ward.lane_kinds[household.lane] == kind)
  expect households.all(
    household => household.routine == routine or household.routine is :all_morning
  )
  expect least
    <= 100 * households.count(household => household.routine == routine) / households.size
    <= most
}
