// Gives the built server the longest plan, the longest cover and a year of the worst plan, all in a
// large ward, and then checks that the year outlasts a kill.
import json { Json }
import web
import ./shared/player {
  delete_game, Game, games_of, households_of, new_game, Plan, plan_of, play_week, play_year, send,
  set_plan, sign_up, worst_plan,
}
import ./shared/server { kill, start, stop }

const ward = `{"seed":2,"size":"large"}`

data Missed { absent: Int }
data Lane is Json { bags_waiting: Int, missed_because: Missed }
data Lanes is Json { lanes: List<Lane> }

// The least time that it takes to refuse a plan of 8,000 lanes, which nearly fills a request.
fn time_to_refuse(api: web.Client, id: Str, lane: Str) -> Duration {
  plan = Plan { walks: [List.filled(8_000, copy lane), [], [], [], [], []], talks: [] }
  call = web.Request { method: "PUT", body: :json(json.encode(plan)) }
  var least = 1h
  for _ in 0..20 {
    began = Clock.monotonic()
    status = send(api, "/games/{id}/plan", call).status
    if status != 400 { panic("a plan of one lane got {status}") }
    least = min(least, Clock.monotonic() - began)
  }

  least
}

// Other writers wait while a plan's lanes are looked up, so that should cost little more than
// reading the request. A plan whose first lane isn't in the ward is refused once it's been read.
fn refuse_longest_plan(api: web.Client) {
  id = new_game(api, ward)
  reading = time_to_refuse(api, id, "Z9-Z8")
  for lane in ["A1-B1", "G5-F5"] {
    taken = time_to_refuse(api, id, lane)
    if taken > reading * 10 {
      panic("refusing {lane} took {taken}, and reading it {reading}")
    }
  }

  delete_game(api, id)
}

// Each cart covers all of the next one's lanes, and the first lists one of its own 8,000 times,
// which nearly fills a request.
fn play_longest_cover(api: web.Client) {
  id = new_game(api, ward)
  walks = plan_of(api, id).walks
  var cover = walks[1..] + walks[..1]
  cover[0].grow_by(8_000, walks[0][0])
  plan = Plan { walks, talks: [], cover }
  set_plan(api, id, plan)
  for _ in 0..52 {
    _ = play_week(api, id)
    lanes = api.get_json<Lanes>("/games/{id}/lanes").lanes
    if lanes.any(lane => lane.missed_because.absent > 0) { panic("a lane wasn't covered") }
  }

  if plan_of(api, id) != plan { panic("playing changed the plan") }
  delete_game(api, id)
}

fn main() {
  var server = start()
  api = sign_up("ann")
  refuse_longest_plan(api)
  play_longest_cover(api)

  id = new_game(api, ward)
  set_plan(api, id, worst_plan(api, id))
  play_year(api, id)
  households = households_of(api, id)
  bags_waiting = households.sum(household => household.bags_waiting)
  if bags_waiting < 100_000 { panic("no bags piled up") }
  lanes = api.get_json<Lanes>("/games/{id}/lanes").lanes
  if lanes.sum(lane => lane.bags_waiting) != bags_waiting {
    panic("the lanes don't show the bags that piled up")
  }

  first_log = api.get("/games/{id}/log?day=1").body

  // The game and its days are really on the disk.
  kill(server)
  server = start()
  if games_of(api) != [Game { id, days_played: 364 }] { panic("days are lost") }
  if households_of(api, id) != households { panic("bags are lost") }
  if api.get("/games/{id}/log?day=1").body != first_log { panic("the first day's log has changed") }

  // Each of these fails unless it gets a 2xx.
  for page in ["ward", "map", "plan", "log", "weeks", "lanes"] { _ = api.get("/games/{id}/{page}") }
  delete_game(api, id)
  stop(server)
}
