// How a household learns to sort its waste, and how it gives up.
import ./clock { minute, Seconds }

pub type Percent = Int where 0 <= it <= 100

// `sorting` is the chance that a day's bag is sorted. It only grows while it's below `trust`, since
// nobody sorts for a cart that may not come. `expects` is none until the first collection.
pub data Habit { trust: Percent, sorting: Percent, expects: Seconds? = none }

// What one day was like, as the household saw it.
pub type Experience =
  | collected(at: Seconds, talked: Bool)  // It handed over every bag.
  | out  // The cart came at an hour when nobody is in.
  | missed  // The cart didn't come, or had no room.
  | away  // It was gone all day, and doesn't know whether the cart came.

const patience = 20 * minute

pub fn Habit.is_on_time(self, at: Seconds) -> Bool {
  claim result
    == (@expects is none or (@expects is some(usual) and usual - 1200 <= at <= usual + 1200))

  usual = @expects else return true
  (at - usual).abs() <= patience
}

// Nothing but a household's own habit and its own day go into this.
pub fn Habit.after(self, experience: Experience) -> Habit {
  claim match experience {
    :away => result == self
    :out | :missed => result.trust <= @trust and result.sorting <= @sorting
    :collected(at, talked) => result.trust >= @trust
      and result.sorting >= @sorting
      and (result.sorting == @sorting or @is_on_time(at) or talked)
  }

  // A dependable visit always teaches something, until the household sorts every bag.
  claim if experience is :collected(at, _) and @is_on_time(at) and @sorting < 100 {
    result.sorting > @sorting or result.trust > @trust
  }

  // No single day makes or ruins a habit.
  claim @sorting - 3 <= result.sorting <= @sorting + 7

  match experience {
    :collected(at, talked) => {
      visited = if @is_on_time(at) { @reassured() } else { self }
      taught = if talked { visited.persuaded() } else { visited }
      Habit { ..taught, expects: ((@expects else at) + at) / 2 }
    }
    :out => @let_down(trust: 5, sorting: 1)
    :missed => @let_down(trust: 10, sorting: 3)
    :away => self
  }
}

fn Habit.reassured(self) -> Habit {
  sorting = if @sorting < @trust { @sorting + 1 } else { @sorting }
  Habit { ..self, trust: min(@trust + 4, 100), sorting }
}

fn Habit.persuaded(self) -> Habit {
  room = max(@trust - @sorting, 0)
  Habit { ..self, sorting: @sorting + min(room / 4, 6) }
}

fn Habit.let_down(self, trust: Percent, sorting: Percent) -> Habit {
  Habit { ..self, trust: max(@trust - trust, 0), sorting: max(@sorting - sorting, 0) }
}
