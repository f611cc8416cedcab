// The routes that play days, and show what happened on them.
import error
import server/http { Created, Reply, Request, Response, SignedIn }
import server/private_rows { Private }
import server/saved_state { Tx }
import server/verbs { Verbs }
import ./access
import ./game { Day, Game, YearIsOver }
import ./state { database, State }
import ./views { DayLog }

pub fn add_routes(edit router: http.Router<Text>) {
  router.write("POST /games/:id/days", play_day)
  router.read("GET /games/:id/log", show_log)
}

fn play_day(caller: SignedIn<Text>, request: Request, id: Str) -> Response {
  database.write(request, caller, (state, tx) => {
    var game = access.game(state, access.writer_for(tx), id)
    day = play(edit game)
    save(edit state, tx, id, game, [day])
    Created(views.day_summary(day)).respond()
  })
}

fn play(edit game: Game) -> Day {
  game.play_day() catch YearIsOver(_) {
    fail error.conflict("All 52 weeks of this game have been played.", code: "year_is_over")
  }
}

fn save(edit state: State, tx: Tx, id: Str, game: Game, new_days: [Day]) {
  state.games.put((tx.user_id, id), Private(tx.user_id, game))
  for day in new_days {
    state.days.insert((tx.user_id, id, day.number), Private(tx.user_id, day))
  }
}

// Without a day, it's the latest one.
data WhichDay is http.Query { day: Int? = none }

fn show_log(caller: SignedIn<Text>, request: Request, id: Str, which: WhichDay) -> DayLog {
  database.read(request, state => {
    viewer = access.viewer_for(caller)
    game = access.game(state, viewer, id)
    views.day_log(
      game.ward.streets,
      access.day(state, viewer, id, which.day else game.days_played()),
    )
  })
}
