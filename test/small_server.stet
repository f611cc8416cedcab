// What the scripts share that run the built server with 256 MB of memory.
import exec
import json { Json }
import settings
import tasks
import web
import server/saved_state
import server/saved_state_disk
import server/store
import /src/state { database }

pub const large_ward = `{"seed":91,"size":"large"}`  // It has 487 households.
pub const small_ward = `{"seed":2,"size":"small"}`

data Joined is Json { token: Text }
pub data Game is Json { id: Text, days_played: Int }
data Games is Json { games: List<Game> }
data Plan is Json { walks: List<List<Text>>, talks: List<Int> }

// Starts the server, and waits until it says that it's ready.
pub fn start() -> exec.Child {
  program = settings.program("PROGRAM") else panic("PROGRAM isn't set")
  options = exec.Start {
    output: :pipe,
    settings: [exec.EnvVar { name: "STET_MEMORY", value: "256M" }],
    overrides: exec.any_environment(),
  }

  :started(server) = exec.start(program, options) else panic("the server didn't start")
  if Exec.stream(server, :output)?.next() is none { panic("the server didn't start") }
  server
}

pub fn kill(server: exec.Child) { _ = exec.stop(server, :kill, 0s) }

fn sign_in(route: Url, name: Str) -> web.Client {
  url = settings.url("URL") else panic("URL isn't set")
  var api = web.Client { site: web.site(url) }
  login = json.object().put("name", name).put("password", "a long password").finish()
  api.auth = web.bearer_from_secret(copy api.post_json<Joined>(route, login).token, url)
  api
}

pub fn sign_up(name: Str) -> web.Client { sign_in("/join", name) }

pub fn log_in(name: Str) -> web.Client { sign_in("/login", name) }

pub fn leave(api: web.Client) {
  body = `{"password":"a long password"}`
  _ = api.request("/me", web.Request { method: "DELETE", body: :json(body) })
}

pub fn games_of(api: web.Client) -> List<Game> { api.get_json<Games>("/games").games }

pub fn status_of(api: web.Client, method: Str, url: Url) -> Int {
  :response(reply) = api.send(url, web.Request { method }) else panic("there was no reply")
  reply.status
}

pub fn delete(api: web.Client, id: Str) {
  status = status_of(api, "DELETE", "/games/{id}")
  if status != 204 { panic("deleting a game got {status}") }
}

// Starts a game, plays it with the plan that it comes with, and returns its id.
pub fn play(api: web.Client, ward: Str, weeks: Int) -> Text {
  id = api.post_json<Game>("/games", ward).id
  for _ in 0..weeks { _ = api.post("/games/{id}/weeks", :json(`{}`)) }
  id
}

// The worst plan has one cart walk every lane and talk at every door, so that bags pile up.
pub type YearPlan = inherited | worst

// Starts a large game and plays all of it. Returns false if the server has no room for that.
pub fn try_year(api: web.Client, year_plan: YearPlan) -> Bool {
  id = api.post_json<Game>("/games", large_ward).id catch _ { return false }
  if year_plan is :worst {
    walks = api.get_json<Plan>("/games/{id}/plan").walks
    plan = Plan {
      walks: [walks.flat_map(walk => walk), [], [], [], [], []],
      talks: List.filled_by(487, index => index + 1),
    }

    call = web.Request { method: "PUT", body: :json(json.encode(plan)) }
    _ = api.request("/games/{id}/plan", call) catch _ { return false }
  }

  for _ in 0..52 {
    if not try_week(api, id) { return false }
  }

  true
}

fn try_week(api: web.Client, id: Str) -> Bool {
  for tries in 0..4 {
    if tries > 0 { _ = tasks.sleep(2s) }
    if status_of(api, "POST", "/games/{id}/weeks") == 201 { return true }
  }

  false
}

// `other` starts a small game, and then player0, player1 and so on each play 20 years, until play
// is refused.
pub fn fill(year_plan: YearPlan) {
  _ = play(sign_up("other"), small_ward, weeks: 0)
  for number in 0..6 {
    api = sign_up("player{number}")
    for _ in 0..20 {
      if not try_year(api, year_plan) { return }
    }
  }

  panic("the server never filled up")
}

// How many games and days a stopped server has saved.
fn saved_rows() -> (Int, Int) {
  with saved_state.Store = saved_state_disk.open(database) {
    store.read_state(database.state(), state => (Int(state.games.size()), Int(state.days.size())))
  }
}

// Starts a stopped server and kills it, again and again, until it has just these games and days
// left. What's deleted in the background has to go on after a kill.
pub fn wait_until_saved(games: Int, days: Int) {
  for seconds in 1..=8 {
    server = start()
    _ = tasks.sleep(1s * seconds)
    kill(server)
    left = saved_rows()
    if left == (games, days) { return }
    Log.line("{left.0} games and {left.1} days are left")
  }

  panic("just {games} games and {days} days should be left")
}
