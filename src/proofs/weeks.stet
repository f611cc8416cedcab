// Why a week's lanes add up to its carts, given that each day's do.
part of weeks

// Adding a day to the books, and its lanes to their week, keeps the two in agreement.
pub proof fn lanes_still_sum_to_days(
  before: LaneBooks,
  after: LaneBooks,
  books: [List<Tally>],
  tallies: List<Tally>,
  lanes: [LaneDay],
) {
  require books.size < 364 and is_entered(before, after, books.size, lanes)
  require every index, _ in before { 7 * index < books.size }
  require every figure: Figure {
    lanes.sum(lane => of_lane(figure, lane.tally)) == tallies.sum(tally => of_cart(figure, tally))
  }

  claim every figure: Figure {
    if weekly_lanes_sum_to_days(figure, before, books) {
      weekly_lanes_sum_to_days(figure, after, books + [tallies])
    }
  } by {
    figure_still_sums_to_days(figure, before, after, books, tallies, lanes)
  }
}

proof fn figure_still_sums_to_days(
  figure: Figure,
  before: LaneBooks,
  after: LaneBooks,
  books: [List<Tally>],
  tallies: List<Tally>,
  lanes: [LaneDay],
) {
  require books.size < 364 and is_entered(before, after, books.size, lanes)
  require lanes.sum(lane => of_lane(figure, lane.tally))
    == tallies.sum(tally => of_cart(figure, tally))
  require weekly_lanes_sum_to_days(figure, before, books)
    and every index, _ in before { 7 * index < books.size }

  claim weekly_lanes_sum_to_days(figure, after, books + [tallies])

  latest = Size(books.size / 7)
  prove days_of(latest, books + [tallies]) == days_of(latest, books) + [tallies]
  prove if after.get(latest) is some(week) {
    of_lanes(figure, week) == of_days(figure, days_of(latest, books) + [tallies])
  }

  prove every index, _ in before {
    index == latest or days_of(index, books + [tallies]) == days_of(index, books)
  }
}

proof fn total_adds_up(figure: Figure, whole: Tally, parts: [Tally]) {
  require is_sum_of(whole, parts)

  claim of_cart(figure, whole) == parts.sum(part => of_cart(figure, part))
}

// Adding a figure day by day gives the same as adding it cart by cart.
proof fn days_sum_to_carts(figure: Figure, days: [List<Tally>], carts: [Tally]) {
  require every day in days { day.size == carts.size }
  require every cart, tally in carts { is_sum_of(tally, days.map(day => day[cart])) }

  claim of_days(figure, days) == carts.sum(tally => of_cart(figure, tally))

  prove every cart, tally in carts {
    of_cart(figure, tally) == days.sum(day => of_cart(figure, day.get(cart) else Tally {}))
  } by {
    total_adds_up(figure, tally, days.map(day => day[cart]))
  }

  sum_by_rows_or_columns(
    days,
    range_list(0, carts.size),
    (day, cart) => of_cart(figure, day.get(cart) else Tally {}),
    day => day.sum(tally => of_cart(figure, tally)),
    cart => of_cart(figure, carts.get(cart) else Tally {}),
  )
}

pub proof fn lanes_sum_to_carts_through_days(
  index: Size,
  week: Week,
  lane_books: LaneBooks,
  books: [List<Tally>],
) {
  require every day in books { day.size == week.carts.size }
  require every cart, tally in week.carts {
    is_sum_of(tally, days_of(index, books).map(day => day[cart]))
  }

  require week.lanes == lane_books.get(index)
    and every figure: Figure { weekly_lanes_sum_to_days(figure, lane_books, books) }

  claim week_lanes_sum_to_carts(week)

  if week.lanes is some(lanes) {
    prove every figure: Figure {
      of_lanes(figure, lanes) == week.carts.sum(tally => of_cart(figure, tally))
    } by {
      days_sum_to_carts(figure, days_of(index, books), week.carts)
    }
  }
}
