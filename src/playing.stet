// The routes that play days, and show what happened on them.
import error
import json { Json }
import server/http { Created, Reply, Request, Response, SignedIn }
import server/private_rows { Private }
import server/saved_state { Tx }
import server/verbs { Verbs }
import ./access
import ./game { Game, YearIsOver }
import ./played { play_days, Played }
import ./state { database, Room, room_for_games, State }
import ./views { DayLog, HouseholdView, WeekLanes, WeekReport }
import ./weeks { days_per_week }

pub fn add_routes(edit router: http.Router<Text>) {
  router.write("POST /games/:id/days", play_day)
  router.read("GET /games/:id/log", show_log)
  router.read("GET /games/:id/preview", preview)
  router.write("POST /games/:id/weeks", play_week)
  router.read("GET /games/:id/weeks", show_weeks)
  router.read("GET /games/:id/lanes", show_lanes)
  router.read("GET /games/:id/households", show_households)
}

fn play_day(caller: SignedIn<Text>, request: Request, id: Str) -> Response {
  room = room_for_games()
  database.write(request, caller, (state, tx) => {
    played = play(access.game(state, access.writer_for(tx), id), 1)
    summary = views.day_summary(played.days[0])
    save(edit state, tx, id, played, room)
    Created(summary).respond()
  })
}

// Plays what's left of the week under the standing plan.
fn play_week(caller: SignedIn<Text>, request: Request, id: Str) -> Response {
  room = room_for_games()
  database.write(request, caller, (state, tx) => {
    game = access.game(state, access.writer_for(tx), id)
    days_left = days_per_week - game.days_played() % days_per_week
    played = play(game, days_left)
    reports = views.week_reports(played.game.ward.streets, played.game.weeks())
    report = reports.last() else panic("a week was just played")
    save(edit state, tx, id, played, room)
    Created(report).respond()
  })
}

fn play(take game: Game, count: Size) -> Played {
  play_days(game, count) catch YearIsOver(_) {
    fail error.conflict("All 52 weeks of this game have been played.", code: "year_is_over")
  }
}

fn save(edit state: State, tx: Tx, id: Str, take played: Played, room: Room) {
  Played { game, days } = take played
  state.save_game(tx.user_id, id, game, room)
  for day in take days {
    state.days.insert((tx.user_id, id, day.number), Private(tx.user_id, day))
  }
}

// Without a day, it's the latest one.
data WhichDay { day: Int? = none }
WhichDay is http.Query { null_is_none = false }

fn show_log(caller: SignedIn<Text>, request: Request, id: Str, which: WhichDay) -> DayLog {
  database.read(request, state => {
    viewer = access.viewer_for(caller)
    game = access.game(state, viewer, id)
    views.day_log(
      game.ward.streets,
      access.day(state, viewer, id, which.day else game.days_played()),
    )
  })
}

// Shows the log that the next day would have under the standing plan, and saves nothing.
fn preview(caller: SignedIn<Text>, request: Request, id: Str) -> DayLog {
  database.read(request, state => {
    played = play(access.game(state, access.viewer_for(caller), id), 1)
    views.day_log(played.game.ward.streets, played.days[0])
  })
}

data WeeksView is Json { weeks: List<WeekReport> }

fn show_weeks(caller: SignedIn<Text>, request: Request, id: Str) -> WeeksView {
  database.read(request, state => {
    game = access.game(state, access.viewer_for(caller), id)
    WeeksView { weeks: views.week_reports(game.ward.streets, game.weeks()) }
  })
}

// Without a week, it's the latest one that has a played day.
data WhichWeek { week: Int? = none }
WhichWeek is http.Query { null_is_none = false }

fn show_lanes(caller: SignedIn<Text>, request: Request, id: Str, which: WhichWeek) -> WeekLanes {
  database.read(request, state => {
    game = access.game(state, access.viewer_for(caller), id)
    weeks = game.weeks()
    number = which.week else weeks.size
    if not 1 <= number <= weeks.size { fail error.not_found() }
    views.week_lanes(game.ward.streets, number - 1, weeks[number - 1]) else fail error.conflict(
      "Some of that week was played before lanes had figures.",
      code: "no_lane_figures",
    )
  })
}

data HouseholdsView is Json { households: List<HouseholdView> }

fn show_households(caller: SignedIn<Text>, request: Request, id: Str) -> HouseholdsView {
  database.read(request, state => {
    viewer = access.viewer_for(caller)
    game = access.game(state, viewer, id)
    first = max(game.days_played() - days_per_week, 0) + 1
    recent = List.filled_by(
      min(game.days_played(), days_per_week),
      i => access.day(state, viewer, id, first + i),
    )
    HouseholdsView {
      households: List.filled_by(
        game.habits.size,
        index => views.household_view(game, index, recent),
      ),
    }
  })
}
