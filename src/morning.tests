const sample = Ward.invent(7, :small)

test "a year has some rain, festivals and absences, and a few households away each day" {
  year = List.filled_by(364, day => Morning.of(sample, day + 1))
  expect 40 <= year.count(morning => morning.conditions.weather is :rain) <= 80
  expect 8 <= year.count(morning => morning.conditions.is_festival) <= 30
  expect 5 <= year.count(morning => morning.conditions.absent_cart is not none) <= 25
  days_away = year.sum(morning => morning.waste.count(waste => waste is none))
  expect 10 <= days_away / sample.households.size <= 14
}

test "a household sorts as often as its habit says" {
  morning = Morning.of(sample, 1)
  (sorting, least, most) = each((0, 0, 0), (50, 40, 60), (100, 100, 100))
  habits = sample.households.map(_ => Habit { trust: 50, sorting })
  bags = morning.with_new_bags(habits.map(_ => List<Bag>()), habits).flat_map(bags => bags)
  expect bags.size == morning.waste.count(waste => waste is not none)
  expect least <= 100 * bags.count(bag => bag.is_sorted) / bags.size <= most
}
