// Runs the built server, with real sockets and files. PROGRAM is its path, and URL its address.
import exec
import json { Json }
import settings
import unix
import web

data Login is Json { name: Text, password: Text }
data Joined is Json { token: Text }
data Game is Json { id: Text, days_played: Int }
data Games is Json { games: List<Game> }
data Plan is Json { walks: List<List<Text>>, talks: List<Int>, cover: List<List<Text>>? = none }
data Household is Json { number: Int, bags_waiting: Int }
data Missed { absent: Int }
data Lane is Json { bags_waiting: Int, missed_because: Missed }
data Lanes is Json { lanes: List<Lane> }
data Households is Json { households: List<Household> }

// Starts the server, and waits until it says that it's ready.
fn start() -> exec.Child {
  program = settings.program("PROGRAM") else panic("PROGRAM isn't set")
  options = exec.Start { output: :pipe, error: :inherit, overrides: exec.any_environment() }
  :started(server) = exec.start(program, options) else panic("the server didn't start")
  if Exec.stream(server, :output)?.next() is none { panic("the server didn't start") }
  server
}

// The worst that a player can do: in a large ward, one cart walks every lane and talks at every
// door, so most households pile up bags for a year.
fn play_worst_year(api: web.Client) -> Text {
  id = api.post_json<Game>("/games", `{"seed":2,"size":"large"}`).id
  walks = api.get_json<Plan>("/games/{id}/plan").walks
  plan = Plan {
    walks: [walks.flat_map(walk => walk), [], [], [], [], []],
    talks: api.get_json<Households>("/games/{id}/households").households.map(each => each.number),
  }

  _ = api.request("/games/{id}/plan", web.Request { method: "PUT", body: :json(json.encode(plan)) })
  for _ in 0..52 { _ = api.post("/games/{id}/weeks", :json(`{}`)) }
  id
}

// The least time that it takes to refuse a plan of 8,000 lanes, which nearly fills a request.
fn time_to_refuse(api: web.Client, id: Str, lane: Str) -> Duration {
  plan = Plan { walks: [List.filled(8_000, copy lane), [], [], [], [], []], talks: [] }
  call = web.Request { method: "PUT", body: :json(json.encode(plan)) }
  var least = 1h
  for _ in 0..20 {
    began = Clock.monotonic()
    :response(reply) = api.send("/games/{id}/plan", call) else panic("a plan got no reply")
    if reply.status != 400 { panic("a plan of one lane got {reply.status}") }
    least = min(least, Clock.monotonic() - began)
  }

  least
}

// Other writers wait while a plan's lanes are looked up, so that should cost little more than
// reading the request. A plan whose first lane isn't in the ward is refused once it's been read.
fn refuse_longest_plan(api: web.Client) {
  id = api.post_json<Game>("/games", `{"seed":2,"size":"large"}`).id
  reading = time_to_refuse(api, id, "Z9-Z8")
  for lane in ["A1-B1", "G5-F5"] {
    taken = time_to_refuse(api, id, lane)
    if taken > reading * 10 {
      panic("refusing {lane} took {taken}, and reading it {reading}")
    }
  }

  _ = api.request("/games/{id}", web.Request { method: "DELETE" })
}

// Each cart covers all of the next one's lanes, and the first lists one of its own 8,000 times,
// which nearly fills a request.
fn play_longest_cover(api: web.Client) {
  id = api.post_json<Game>("/games", `{"seed":2,"size":"large"}`).id
  walks = api.get_json<Plan>("/games/{id}/plan").walks
  var cover = walks[1..] + walks[..1]
  cover[0].grow_by(8_000, walks[0][0])
  plan = Plan { walks, talks: [], cover }
  _ = api.request("/games/{id}/plan", web.Request { method: "PUT", body: :json(json.encode(plan)) })
  for _ in 0..52 {
    _ = api.post("/games/{id}/weeks", :json(`{}`))
    lanes = api.get_json<Lanes>("/games/{id}/lanes").lanes
    if lanes.any(lane => lane.missed_because.absent > 0) { panic("a lane wasn't covered") }
  }

  if api.get_json<Plan>("/games/{id}/plan") != plan { panic("playing changed the plan") }
  _ = api.request("/games/{id}", web.Request { method: "DELETE" })
}

fn main() {
  url = settings.url("URL") else panic("URL isn't set")
  var api = web.Client { site: web.site(url) }, server = start()
  login = Login { name: "ann", password: "a long password" }
  token = api.post_json<Joined>("/join", json.encode(login)).token
  api.auth = web.bearer_from_secret(copy token, url)
  refuse_longest_plan(api)
  play_longest_cover(api)
  id = play_worst_year(api)
  households = api.get_json<Households>("/games/{id}/households")
  if households.households.sum(each => each.bags_waiting) < 100_000 { panic("no bags piled up") }
  lanes = api.get_json<Lanes>("/games/{id}/lanes").lanes
  if lanes.sum(each => each.bags_waiting) != households.households.sum(each => each.bags_waiting) {
    panic("the lanes don't show the bags that piled up")
  }

  first_log = api.get("/games/{id}/log?day=1").body

  // The game and its days are really on the disk.
  _ = exec.stop(server, :kill, 0s)
  server = start()
  if api.get_json<Games>("/games").games != [Game { id, days_played: 364 }] {
    panic("days are lost")
  }

  if api.get_json<Households>("/games/{id}/households") != households { panic("bags are lost") }
  if api.get("/games/{id}/log?day=1").body != first_log { panic("the first day's log has changed") }

  // Each of these fails unless it gets a 2xx.
  for page in ["ward", "map", "plan", "log", "weeks", "lanes"] { _ = api.get("/games/{id}/{page}") }
  _ = api.request("/games/{id}", web.Request { method: "DELETE" })

  // On Windows, :term is a kill.
  stopped = exec.stop(server, :term, 10s)
  if stopped is not :exited(0) and Process.system() is not :windows {
    panic("the server didn't stop cleanly")
  }
}
