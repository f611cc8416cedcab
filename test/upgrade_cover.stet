// Starts the built server on data that was saved before plans had cover. before_cover/ is what that
// version wrote once Ann had played one day in small ward 2, less the store's spare room.
import exec
import io
import json { Json }
import settings
import web

const old_files = embed "before_cover/"
const usual_cover: List<List<Text>> = [["C1-D1", "D3-D2"], ["B3-A3", "A2-B2", "B2-B1"]]

data Joined is Json { token: Text }
data Game is Json { id: Text }
data Games is Json { games: List<Game> }
data Plan is Json { walks: List<List<Text>>, cover: List<List<Text>> }
data Total { collected: Int, out: Int, missed: Int }
data Summary is Json { total: Total }

// Starts the server, and waits until it says that it's ready.
fn start() -> exec.Child {
  program = settings.program("PROGRAM") else panic("PROGRAM isn't set")
  options = exec.Start { output: :pipe, error: :inherit, overrides: exec.any_environment() }
  :started(server) = exec.start(program, options) else panic("the server didn't start")
  if Exec.stream(server, :output)?.next() is none { panic("the server didn't start") }
  server
}

fn set_usual_cover(api: web.Client, id: Str) {
  plan = Plan { ..api.get_json<Plan>("/games/{id}/plan"), cover: usual_cover }
  _ = api.request("/games/{id}/plan", web.Request { method: "PUT", body: :json(json.encode(plan)) })
}

fn main() {
  folder: Path = "data"
  io.make_folders("{folder}/store")
  for (name, contents) in old_files {
    io.save(folder.inside(name) else panic("the name is a relative path"), contents)
  }

  url = settings.url("URL") else panic("URL isn't set")
  var api = web.Client { site: web.site(url) }, server = start()
  token = api.post_json<Joined>("/login", `{"name":"ann","password":"ann password"}`).token
  api.auth = web.bearer_from_secret(copy token, url)
  id = api.get_json<Games>("/games").games[0].id
  if api.get_json<Plan>("/games/{id}/plan").cover != [[], []] { panic("the old plan has cover") }
  first_log = api.get("/games/{id}/log?day=1").body

  set_usual_cover(api, id)
  total = api.post_json<Summary>("/games/{id}/days", `{}`).total
  if total != Total { collected: 70, out: 11, missed: 33 } { panic("day 2 wasn't covered") }

  _ = exec.stop(server, :kill, 0s)
  server = start()
  if api.get_json<Plan>("/games/{id}/plan").cover != usual_cover { panic("the cover is lost") }
  if api.get("/games/{id}/log?day=1").body != first_log { panic("the first day's log has changed") }

  fresh = api.post_json<Game>("/games", `{"seed":2,"size":"small"}`).id
  set_usual_cover(api, fresh)
  for day in 1..=2 {
    _ = api.post("/games/{fresh}/days", :json(`{}`))
    if api.get("/games/{id}/log?day={day}").body != api.get("/games/{fresh}/log").body {
      panic("day {day} isn't as it is in a new game")
    }
  }

  _ = exec.stop(server, :kill, 0s)
}
