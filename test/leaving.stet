// Deletes the largest account on the built server, with little memory to spare.
import exec
import json { Json }
import settings
import tasks
import web
import server/saved_state
import server/saved_state_disk
import server/store
import /src/state { database }

data Joined is Json { token: Text }
data Game is Json { id: Text }

// Starts the server, and waits until it says that it's ready.
fn start() -> exec.Child {
  program = settings.program("PROGRAM") else panic("PROGRAM isn't set")
  options = exec.Start {
    output: :pipe,
    settings: [exec.EnvVar { name: "STET_MEMORY", value: "256M" }],
    overrides: exec.any_environment(),
  }

  :started(server) = exec.start(program, options) else panic("the server didn't start")
  if Exec.stream(server, :output)?.next() is none { panic("the server didn't start") }
  server
}

fn sign_up(name: Str) -> web.Client {
  url = settings.url("URL") else panic("URL isn't set")
  var api = web.Client { site: web.site(url) }
  login = json.object().put("name", name).put("password", "a long password").finish()
  api.auth = web.bearer_from_secret(copy api.post_json<Joined>("/join", login).token, url)
  api
}

fn play(api: web.Client, weeks: Int) {
  id = api.post_json<Game>("/games", `{"seed":91,"size":"large"}`).id  // It has 487 households.
  for _ in 0..weeks { _ = api.post("/games/{id}/weeks", :json(`{}`)) }
}

// How many games and days a stopped server has saved.
fn saved_rows() -> (Int, Int) {
  with saved_state.Store = saved_state_disk.open(database) {
    store.read_state(database.state(), state => (Int(state.games.size()), Int(state.days.size())))
  }
}

fn main() {
  var server = start()
  (ann, bo) = (sign_up("ann"), sign_up("bo"))
  for _ in 0..20 { play(ann, weeks: 52) }
  play(bo, weeks: 1)
  _ = ann.request("/me", web.Request {
    method: "DELETE",
    body: :json(`{"password":"a long password"}`),
  })

  // The games are deleted in the background, which has to go on after a kill.
  for seconds in 1..=8 {
    _ = tasks.sleep(1s * seconds)
    _ = exec.stop(server, :kill, 0s)
    (games, days) = saved_rows()
    if games == 1 and days == 7 { return }
    Log.line("{games} games and {days} days are left")
    server = start()
  }

  panic("just Bo's game and its 7 days should be left")
}
