// Weekly reports, and the goal that a player works toward.
import ./habits { Experience }
import ./lanes { LaneDay, LaneWeek, start_week }
import ./tally { is_sum_of, Tally, total }
import ./ward { Ward }

pub const days_per_week = 7

// The goal is one whole week in which both of these are reached, and no lane is neglected.
pub const goal_sorted_percent = 70
pub const goal_served_percent = 90

// `days` is less than 7 for a week that's still being played. `lanes` is none if one of its days
// was played before lanes had figures.
pub data Week { days: Size, carts: List<Tally>, lanes: List<LaneWeek>? }

// The lanes of each week that has lane figures, by the week's index. A game is held in memory and
// saved whole, so it keeps these sums, and leaves each day's lanes to that day's record.
pub type LaneBooks = Map<Size, List<LaneWeek>>

// Every day is in one week, and each of a cart's figures is the sum of just that week's days.
pub spec fn add_up(weeks: [Week], books: [List<Tally>], carts: Int) -> Bool {
  weeks.size == books.size.ceil_div(7) and every index, week in weeks {
    days = books[7 * index..min(7 * index + 7, books.size)]
    week.days == days.size
      and week.carts.size == carts
      and every cart in 0..carts { is_sum_of(week.carts[cart], days.map(day => day[cart])) }
  }
}

// `books` has a tally for each cart on each day played.
pub fn weeks_in(books: [List<Tally>], lane_books: LaneBooks, carts: Size) -> List<Week> {
  claim add_up(result, books, carts)

  List.filled_by(books.size.ceil_div(days_per_week), index => {
    days = books[index * days_per_week..].first_items(days_per_week)
    Week {
      days: days.size,
      carts: List.filled_by(carts, cart => total(days.map(day => day[cart]))),
      lanes: lane_books.get(index),
    }
  })
}

// Adds a day's lanes to their week, unless that began without lane figures.
pub fn enter_lanes(
  edit lane_books: LaneBooks,
  ward: Ward,
  days_before: Size,
  lanes: [LaneDay],
  experiences: [Experience],
) {
  index = days_before / days_per_week
  if days_before % days_per_week == 0 { lane_books[index] = start_week(ward) }
  so_far = lane_books.get(index) else return
  lane_books[index] =
    List.filled_by(lanes.size, lane => so_far[lane].after(lanes[lane].tally, experiences))
}

// The indexes of the neglected lanes, or none if the week has no lane figures.
pub fn Week.neglected_lanes(self) -> List<Size>? {
  lanes = try @lanes
  List.filled_by(lanes.size, lane => Size(lane)).filter(lane => lanes[lane].is_neglected())
}

// A week that has no lane figures is judged without them, so that nobody loses a win.
pub fn Week.meets_goal(self) -> Bool {
  whole_ward = total(@carts)
  @days == days_per_week
    and whole_ward.sorted_percent() is some(sorted)
    and sorted >= goal_sorted_percent
    and whole_ward.served_percent() is some(served)
    and served >= goal_served_percent
    and not (@lanes is some(lanes) and lanes.any(lane => lane.is_neglected()))
}
