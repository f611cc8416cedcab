import ./ward { WardSize }

const sample = Ward.invent(7, :small)

test "a year has some rain, festivals and absences, and a few households away each day" {
  year = List.filled_by(364, day => Morning.of(sample, day + 1))
  expect 40 <= year.count(morning => morning.conditions.weather is :rain) <= 80
  expect 8 <= year.count(morning => morning.conditions.is_festival) <= 30
  expect 5 <= year.count(morning => morning.conditions.absent_cart is not none) <= 25
  days_away = year.sum(morning => morning.waste.count(waste => waste is none))
  expect 10 <= days_away / sample.households.size <= 14
}

test "a household sorts as often as its habit says" {
  morning = Morning.of(sample, 1)
  (sorting, least, most) = each((0, 0, 0), (50, 40, 60), (100, 100, 100))
  habits = sample.households.map(_ => Habit { trust: 50, sorting })
  bags = morning.with_new_bags(habits.map(_ => List<Bag>()), habits).flat_map(bags => bags)
  expect bags.size == morning.waste.count(waste => waste is not none)
  expect least <= 100 * bags.count(bag => bag.is_sorted) / bags.size <= most
}

fn grams(waste: Waste) -> Int { Int(waste.wet) + waste.dry }

test "a festival makes half as much waste again, and changes nothing else" (seed: u32) {
  plain = Conditions { weather: :dry, is_festival: false, absent_cart: none }
  var rng = random.new(seed), same_rng = random.new(seed)
  for household in sample.households {
    usual = waste_of(sample, household, plain, edit rng)
    festive = waste_of(sample, household, Conditions { ..plain, is_festival: true }, edit same_rng)
    expect festive.map(grams) == usual.map(waste => grams(waste) + grams(waste) / 2)
    expect festive?.effort == usual?.effort
  }
}

test "each person makes 200 to 400 grams, or 300 to 600 on the days announced as festivals" {
  var usual = List<Int>(), festive = List<Int>()
  for day in 1..=364 {
    morning = Morning.of(sample, day)
    for index, household in sample.households {
      each_person = grams(morning.waste[index] else continue) / household.people
      if morning.conditions.is_festival {
        festive.push(each_person)
      } else {
        usual.push(each_person)
      }
    }
  }

  expect usual.min() == 200 and usual.max() == 400
  expect festive.min() == 300 and festive.max() == 600
}

test "the dry share of a bag depends on the kind of lane" (day: u8) {
  morning = Morning.of(sample, day)
  for index, household in sample.households {
    waste = morning.waste[index] else continue
    percent = match sample.lane_kinds[household.lane] {
      :wada => 30
      :chawl => 25
      :bazaar => 55
    }

    expect waste.dry == grams(waste) * percent / 100
  }
}

test "any of a ward's carts can be absent, and each seed has its own mornings" {
  (size, carts) = each((WardSize.small, 2), (:medium, 3), (:large, 6))
  ward = Ward { ..sample, size }
  absent = List
    .filled_by(1_000, day => Morning.of(ward, day + 1).conditions)
    .filter_map(conditions => conditions.absent_cart)
  expect Set.of(absent).keys().sorted() == List.filled_by(carts, cart => Size(cart))
  expect Morning.of(Ward { ..ward, seed: 8 }, 1) != Morning.of(ward, 1)
}

test "a new bag holds its household's waste, and is sorted only if the habit beats the effort" {
  waste = Waste { wet: 700, dry: 300, effort: 40 }
  morning = Morning { ..Morning.of(sample, 5), waste: [waste, none, waste] }
  habits = [41, 100, 40].map(sorting => Habit { trust: 70, sorting })
  bag = Bag { household: 0, day: 5, wet: 700, dry: 300, is_sorted: true }
  expect morning.with_new_bags(List.filled(3, List<Bag>()), habits)
    == [[bag], [], [Bag { ..bag, household: 2, is_sorted: false }]]
}
