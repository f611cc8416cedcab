// Starts the built server on data that was saved before lanes had figures. before_lanes/ is what
// that version wrote once Ann had played two days in small ward 2, less the store's spare room.
import json { Json }
import web
import ./shared/player { games_of, log_in, play_week, Refusal, send }
import ./shared/server { kill, start, unpack }

const old_files = embed "before_lanes/"

data Lane is Json { name: Text, bags_waiting: Int }
data Lanes is Json { lanes: List<Lane>? }

fn has_no_lane_figures(api: web.Client, url: Url) -> Bool {
  reply = send(api, url, web.Request {})
  reply.status == 409 and json.decode<Refusal>(reply.body).error == "no_lane_figures"
}

fn main() {
  unpack(old_files)
  var server = start()
  api = log_in("ann", "ann password")
  id = games_of(api)[0].id
  if not has_no_lane_figures(api, "/games/{id}/lanes") { panic("the old days' week has lanes") }

  first = play_week(api, id)
  second = play_week(api, id)
  if first.neglected_lanes is not none { panic("the old days' week was judged by its lanes") }
  if second.neglected_lanes is none { panic("the next week wasn't judged by its lanes") }

  kill(server)
  server = start()
  for day in 1..=14 {
    lanes = api.get_json<Lanes>("/games/{id}/log?day={day}").lanes
    if (lanes is none) != (day <= 2) { panic("day {day} has the wrong kind of record") }
  }

  if not has_no_lane_figures(api, "/games/{id}/lanes?week=1") {
    panic("a partly old week has lanes")
  }

  week = api.get_json<Lanes>("/games/{id}/lanes")
  if week.lanes?.size != 15 or week != api.get_json<Lanes>("/games/{id}/log") {
    panic("the second week doesn't end as its last day did")
  }

  kill(server)
}
