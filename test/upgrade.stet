// Starts the built server on data that was saved before lanes had figures. before_lanes/ is what
// that version wrote once Ann had played two days in small ward 2, less the store's spare room.
import exec
import io
import json { Json }
import settings
import web

const old_files = embed "before_lanes/"

data Joined is Json { token: Text }
data Game is Json { id: Text }
data Games is Json { games: List<Game> }
data Lane is Json { name: Text, bags_waiting: Int }
data Lanes is Json { lanes: List<Lane>? }
data Report is Json { neglected_lanes: List<Text>? }
data Refusal is Json { error: Text }

// Starts the server, and waits until it says that it's ready.
fn start() -> exec.Child {
  program = settings.program("PROGRAM") else panic("PROGRAM isn't set")
  options = exec.Start { output: :pipe, error: :inherit, overrides: exec.any_environment() }
  :started(server) = exec.start(program, options) else panic("the server didn't start")
  if Exec.stream(server, :output)?.next() is none { panic("the server didn't start") }
  server
}

fn has_no_lane_figures(api: web.Client, url: Url) -> Bool {
  :response(reply) = api.send(url, web.Request {}) else panic("there was no reply")
  reply.status == 409 and json.decode<Refusal>(reply.body).error == "no_lane_figures"
}

fn main() {
  folder: Path = "data"
  io.make_folders("{folder}/store")
  for (name, contents) in old_files {
    io.save(folder.inside(name) else panic("the name is a relative path"), contents)
  }

  url = settings.url("URL") else panic("URL isn't set")
  var api = web.Client { site: web.site(url) }, server = start()
  token = api.post_json<Joined>("/login", `{"name":"ann","password":"ann password"}`).token
  api.auth = web.bearer_from_secret(copy token, url)
  id = api.get_json<Games>("/games").games[0].id
  if not has_no_lane_figures(api, "/games/{id}/lanes") { panic("the old days' week has lanes") }

  first = api.post_json<Report>("/games/{id}/weeks", `{}`)
  second = api.post_json<Report>("/games/{id}/weeks", `{}`)
  if first.neglected_lanes is not none { panic("the old days' week was judged by its lanes") }
  if second.neglected_lanes is none { panic("the next week wasn't judged by its lanes") }

  _ = exec.stop(server, :kill, 0s)
  server = start()
  for day in 1..=14 {
    lanes = api.get_json<Lanes>("/games/{id}/log?day={day}").lanes
    if (lanes is none) != (day <= 2) { panic("day {day} has the wrong kind of record") }
  }

  if not has_no_lane_figures(api, "/games/{id}/lanes?week=1") {
    panic("a partly old week has lanes")
  }

  week = api.get_json<Lanes>("/games/{id}/lanes")
  if week.lanes?.size != 15 or week != api.get_json<Lanes>("/games/{id}/log") {
    panic("the second week doesn't end as its last day did")
  }

  _ = exec.stop(server, :kill, 0s)
}
