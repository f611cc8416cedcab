const eight = 8 * 3600
const wary = Habit { trust: 40, sorting: 20, expects: eight }

fn levels(habit: Habit) -> (Int, Int) { (habit.trust, habit.sorting) }

test "a visit is dependable within 20 minutes of the usual time" {
  expect levels(wary.after(:collected(eight + each(-1200, 0, 1200), false))) == (44, 21)
  expect levels(wary.after(:collected(eight + each(-1201, 1201), false))) == (40, 20)
}

test "a household comes to expect a new time" {
  expect Habit { trust: 40, sorting: 20 }.after(:collected(eight, false)).expects == eight
  moved = wary.after(:collected(eight + 2400, false))
  expect moved.expects == eight + 1200 and moved.is_on_time(eight + 2400)
}

test "a talk helps as far as the household trusts the cart" {
  late = Experience.collected(eight + 3600, true)
  expect levels(wary.after(late)) == (40, 25)
  expect levels(Habit { ..wary, trust: 100 }.after(late)) == (100, 26)
  expect levels(Habit { ..wary, trust: 10 }.after(late)) == (10, 20)
}

test "a missed visit hurts more than one at a bad hour" {
  expect levels(wary.after(:missed)) == (30, 17) and levels(wary.after(:out)) == (35, 19)
  expect levels(Habit { trust: 2, sorting: 0 }.after(each(Experience.missed, :out))) == (0, 0)
}

test "daily visits teach a household in months, and every other day teaches nothing" {
  var steady = wary, patchy = wary
  for day in 0..80 {
    if day == 28 { expect steady.sorting == 48 }
    steady = steady.after(:collected(eight, false))
    patchy = patchy.after(if day % 2 == 0 { :collected(eight, false) } else { :missed })
  }

  expect levels(steady) == (100, 100) and levels(patchy) == (0, 0)
}
