// Playing several days in a row. The store's rules trust this to say what a game may become, so
// it's kept out of game.stet, where it could change a habit or move a bag by itself.
import ./game { Day, Game }

// A game as some more days left it, and those days' records.
pub data Played { game: Game, days: List<Day> }

pub fn play_days(take game: Game, count: Size) -> Played {
  claim fails == (count > 0 and (old game).books.size + count > 364)
  claim if succeeds {
    result.game.follows(old game) and result.game.plan == (old game).plan
  }

  claim if succeeds {
    result.game.books == (old game).books + result.days.map(day => day.tallies)
  }

  claim if succeeds {
    result.days.size == count
      and result.game.books.size == (old game).books.size + count
      and every index, day in result.days { day.number == (old game).books.size + index + 1 }
  }

  // Each record is just what playing that day gave.
  claim if succeeds {
    Game.play_day.calls.size == count
      and every index, call in Game.play_day.calls { call.result == result.days[index] }
  }

  var days = List<Day>()
  for _ in 0..count { days.push(game.play_day()) }

  Played { game, days }
}
