// Weekly reports, and the goal that a player works toward.
part proofs/weeks

import ./goal { goal_served_percent, goal_sorted_percent }
import ./habits { Experience }
import ./lanes { is_looked_after, LaneDay, LaneWeek, of_lane, start_week }
import ./tally { Figure, is_sum_of, of_cart, Tally, total }
import ./ward { Ward }

pub const days_per_week = 7

// `days` is less than 7 for a week that's still being played. `lanes` is none if one of its days
// was played before lanes had figures.
pub data Week { days: Size, carts: List<Tally>, lanes: List<LaneWeek>? }

// The lanes of each week that has lane figures, by the week's index. A game is held in memory and
// saved whole, so it keeps these sums, and leaves each day's lanes to that day's record.
pub type LaneBooks = Map<Size, List<LaneWeek>>

// Every day is in one week, and each of a cart's figures is the sum of just that week's days.
pub spec fn weeks_sum_their_days(weeks: [Week], books: [List<Tally>], carts: Int) -> Bool {
  weeks.size == books.size.ceil_div(7) and every index, week in weeks {
    days = books[7 * index..min(7 * index + 7, books.size)]
    week.days == days.size
      and week.carts.size == carts
      and every cart in 0..carts { is_sum_of(week.carts[cart], days.map(day => day[cart])) }
  }
}

spec fn of_lanes(figure: Figure, lanes: [LaneWeek]) -> Int {
  lanes.sum(lane => of_lane(figure, lane.tally))
}

spec fn of_days(figure: Figure, days: [List<Tally>]) -> Int {
  days.sum(day => day.sum(tally => of_cart(figure, tally)))
}

spec fn days_of(index: Size, books: [List<Tally>]) -> [List<Tally>] {
  books[min(7 * index, books.size)..min(7 * index + 7, books.size)]
}

// In each week that has lane figures, this one adds up to the same over its lanes as over its days.
pub spec fn weekly_lanes_sum_to_days(
  figure: Figure,
  lane_books: LaneBooks,
  books: [List<Tally>],
) -> Bool {
  every index, lanes in lane_books {
    of_lanes(figure, lanes) == of_days(figure, days_of(index, books))
  }
}

// If the week has lane figures, they add up to the same as its carts' do.
pub spec fn week_lanes_sum_to_carts(week: Week) -> Bool {
  if week.lanes is some(lanes) {
    every figure: Figure {
      of_lanes(figure, lanes) == week.carts.sum(tally => of_cart(figure, tally))
    }
  }
}

// `books` has a tally for each cart on each day played.
pub fn weeks_in(books: [List<Tally>], lane_books: LaneBooks, carts: Size) -> List<Week> {
  claim weeks_sum_their_days(result, books, carts)
  claim every index, week in result { week.lanes == lane_books.get(index) }

  List.filled_by(books.size.ceil_div(days_per_week), index => {
    days = books[index * days_per_week..].first_items(days_per_week)
    Week {
      days: days.size,
      carts: List.filled_by(carts, cart => total(days.map(day => day[cart]))),
      lanes: lane_books.get(index),
    }
  })
}

// Adds a day's lanes to their week, unless that began without lane figures.
pub fn enter_lanes(
  edit lane_books: LaneBooks,
  ward: Ward,
  days_before: Size,
  lanes: [LaneDay],
  experiences: [Experience],
) {
  proved require lanes.size == ward.streets.lanes.size
  proved require every _, week in lane_books { week.size == lanes.size }

  claim is_entered(old lane_books, lane_books, days_before, lanes)

  index = days_before / days_per_week
  if days_before % days_per_week == 0 { lane_books[index] = start_week(ward) }
  so_far = lane_books.get(index) else return
  week = List.filled_by(lanes.size, lane => so_far[lane].after(lanes[lane].tally, experiences))
  prove every figure: Figure {
    of_lanes(figure, week)
      == of_lanes(figure, so_far) + lanes.sum(lane => of_lane(figure, lane.tally))
  }

  prove if days_before % 7 == 0 {
    every figure: Figure { of_lanes(figure, so_far) == 0 }
  }

  lane_books[index] = week
}

// A week has lane figures from its first day on, and each day adds its own to just that week's.
pub spec fn is_entered(
  before: LaneBooks,
  after: LaneBooks,
  days_before: Size,
  lanes: [LaneDay],
) -> Bool {
  index = days_before / 7
  after.has(index) == (days_before % 7 == 0 or before.has(index))
    and every other: Size { other == index or after.get(other) == before.get(other) }
    and if after.get(index) is some(week) {
      week.size == lanes.size and every figure: Figure {
        of_lanes(figure, week)
          == lanes.sum(lane => of_lane(figure, lane.tally))
            + if days_before % 7 == 0 { 0 } else { of_lanes(figure, before[index]) }
      }
    }
}

// The indexes of the neglected lanes, or none if the week has no lane figures.
pub fn Week.neglected_lanes(self) -> List<Size>? {
  claim (result is none) == (@lanes is none)
  claim if result is some(neglected) and @lanes is some(lanes) {
    every lane: Size {
      neglected.has(lane) == (lane < lanes.size and not is_looked_after(lanes[lane]))
    }
  }

  lanes = try @lanes
  List.filled_by(lanes.size, lane => Size(lane)).filter(lane => lanes[lane].is_neglected())
}

pub spec fn leaves_no_lane_behind(week: Week) -> Bool {
  if week.lanes is some(lanes) {
    every lane in lanes { is_looked_after(lane) }
  }
}

// A week that has no lane figures is judged without them, so that nobody loses a win.
pub fn Week.meets_goal(self) -> Bool {
  claim if result { leaves_no_lane_behind(self) }

  whole_ward = total(@carts)
  @days == days_per_week
    and whole_ward.sorted_percent() is some(sorted)
    and sorted >= goal_sorted_percent
    and whole_ward.served_percent() is some(served)
    and served >= goal_served_percent
    and not (@lanes is some(lanes) and lanes.any(lane => lane.is_neglected()))
}
