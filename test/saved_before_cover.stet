// Starts the built server on data that was saved before plans had cover. before_cover/ is what that
// version wrote once Ann had played one day in small ward 2, less the store's spare room.
import web
import ./shared/player {
  games_of, log_in, new_game, Plan, plan_of, play_day, set_plan, small_ward, Total,
}
import ./shared/server { kill, start, unpack }

const old_files = embed "before_cover/"
const empty_cover: List<List<Text>> = [[], []]
const usual_cover: List<List<Text>> = [["C1-D1", "D3-D2"], ["B3-A3", "A2-B2", "B2-B1"]]

fn set_usual_cover(api: web.Client, id: Str) {
  set_plan(api, id, Plan { ..plan_of(api, id), cover: usual_cover })
}

fn main() {
  unpack(old_files)
  var server = start()
  api = log_in("ann", "ann password")
  id = games_of(api)[0].id
  if plan_of(api, id).cover != empty_cover { panic("the old plan has cover") }
  first_log = api.get("/games/{id}/log?day=1").body

  set_usual_cover(api, id)
  total = play_day(api, id).total
  if total != Total { collected: 70, out: 11, missed: 33 } { panic("day 2 wasn't covered") }

  kill(server)
  server = start()
  if plan_of(api, id).cover != usual_cover { panic("the cover is lost") }
  if api.get("/games/{id}/log?day=1").body != first_log { panic("the first day's log has changed") }

  fresh = new_game(api, small_ward)
  set_usual_cover(api, fresh)
  for day in 1..=2 {
    _ = play_day(api, fresh)
    if api.get("/games/{id}/log?day={day}").body != api.get("/games/{fresh}/log").body {
      panic("day {day} isn't as it is in a new game")
    }
  }

  kill(server)
}
