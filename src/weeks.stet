// Weekly reports, and the goal that a player works toward.
import ./tally { Tally, total }

pub const days_per_week = 7

// The goal is one whole week in which both of these are reached.
pub const goal_sorted_percent = 70
pub const goal_served_percent = 90

// `days` is less than 7 for a week that's still being played.
pub data Week { days: Size, carts: List<Tally> }

// `books` has a tally for each cart on each day played.
pub fn weeks_in(books: [List<Tally>], carts: Size) -> List<Week> {
  claim result.size == books.size.ceil_div(7)

  // The three figures that the cooperative watches are the sums of just that week's days.
  claim every index, week in result {
    every cart in 0..carts {
      adds_up(week.carts[cart], books[7 * index..min(7 * index + 7, books.size)], cart)
    }
  }

  List.filled_by(books.size.ceil_div(days_per_week), index => {
    days = books[index * days_per_week..].first_items(days_per_week)
    Week {
      days: days.size,
      carts: List.filled_by(carts, cart => total(days.map(day => day[cart]))),
    }
  })
}

spec fn adds_up(week: Tally, days: [List<Tally>], cart: Int) -> Bool {
  week.fees == days.sum(day => day[cart].fees)
    and week.recycling_income == days.sum(day => day[cart].recycling_income)
    and week.separating_time == days.sum(day => day[cart].separating_time)
}

pub fn Week.meets_goal(self) -> Bool {
  whole_ward = total(@carts)
  @days == days_per_week
    and whole_ward.sorted_percent() is some(sorted)
    and sorted >= goal_sorted_percent
    and whole_ward.served_percent() is some(served)
    and served >= goal_served_percent
}
