test "each day is in one week, and each cart keeps its own figures" {
  books = List.filled_by(16, day => copy [Tally { metres: day + 1 }, Tally { metres: 100 }][..])
  weeks = weeks_in(books, Map(), 2)
  expect weeks.map(week => (Int(week.days), week.carts[0].metres, week.carts[1].metres))
    == [(7, 28, 700), (7, 77, 700), (2, 31, 200)]
  expect weeks_in(books[..14], Map(), 2) == weeks[..2] and weeks_in([], Map(), 2).is_empty()
}

test "the goal takes a whole week with 70% sorted and 90% served" {
  just_enough = Tally { sorted_grams: 700, mixed_grams: 300, collected: 90, out: 5, missed: 5 }
  expect Week { days: 7, carts: [just_enough], lanes: none }.meets_goal()
  expect not Week { days: 6, carts: [just_enough], lanes: none }.meets_goal()
  spoiler = each(Tally { mixed_grams: 1 }, Tally { out: 1 }, Tally { missed: 1 })
  expect not Week { days: 7, carts: [just_enough, spoiler], lanes: none }.meets_goal()
  expect not Week { days: 7, carts: [Tally {}], lanes: none }.meets_goal()
}
