// These tests run the real server on a simulated network, disk and clock.
import json
import tasks
import server/access_test { Customer }
import server/request_search
import server/scenarios { Reply, TestClient, anonymous, as_user, day, kill, start, wait }
import server/two_worlds

fn with_server(scenario: fn()) { scenarios.run(main, scenario) }

fn sign_up(name: Str) -> TestClient {
  as_user(name).with_login(anonymous().post("/join", "name={name}&password={name}+password", :form))
}

fn log_in(name: Str) -> TestClient {
  as_user(name)
    .with_login(anonymous().post("/login", "name={name}&password={name}+password", :form))
}

// Starts a game, and returns its path.
fn new_game(player: TestClient, options: Str = `{"seed":7,"size":"small"}`) -> Text {
  "/games/{player.post("/games", options).text_at("id")}"
}

test "a game is started once for each idempotency key, even across a crash" with scenarios {
  with_server(() => {
    ann = sign_up("ann").with_header("idempotency-key", "k")
    first = ann.post("/games", `{}`)
    expect first.status() == 201 and first.text_at("size") == "medium"

    kill()
    start([])
    expect ann.post("/games", `{}`).body == first.body
    expect ann.get("/games").int_at("games.size") == 1
  })
}

test "a game needs a player, a known size and a seed that's in range" with scenarios {
  with_server(() => {
    ann = sign_up("ann")
    expect anonymous().post("/games", `{}`).status() == 401
    expect ann.post("/games", `{"size":"huge"}`).status() == 400
    expect ann.post("/games", `{"seed":-1}`).status() == 400
    expect ann.post("/games", `{"seed":4294967295}`).int_at("seed") == 4294967295
  })
}

test "two players who start from one seed get the same ward" with scenarios {
  with_server(() => {
    (ann, bo) = (sign_up("ann"), sign_up("bo"))
    ward = ann.get("{new_game(ann)}/ward")
    expect ward.int_at("carts") == 2 and ward.int_at("lanes.0.households.0.number") == 1
    expect bo.get("{new_game(bo)}/ward").body == ward.body
    expect bo.get("{new_game(bo, `{"seed":8,"size":"small"}`)}/ward").body != ward.body
  })
}

test "when two requests delete the same game, only one succeeds" with scenarios {
  with_server(() => {
    ann = sign_up("ann")
    game = new_game(ann)
    statuses = simulate(only: [], () => tasks.map_index(2, _ => ann.delete(game).status()))
    expect statuses.has(204) and statuses.has(404) and ann.get(game).status() == 404
  })
}

data SentPlan is json.Json { walks: List<List<Text>>, talks: List<Int> }

fn plan_of(player: TestClient, game: Str) -> SentPlan {
  json.try_decode<SentPlan>(player.get("{game}/plan").body) else panic("that's not a plan")
}

test "a plan is saved as it was sent, and a refused one changes nothing" with scenarios {
  with_server(() => {
    ann = sign_up("ann")
    game = new_game(ann)
    var plan = plan_of(ann, game)
    moved = plan.walks[0].remove(0)
    left_out = ann.put("{game}/plan", json.encode(plan))
    expect left_out.status() == 400 and left_out.text_at("error") == "lane_left_out"

    plan.walks[1].push(moved)
    plan.talks = [1, 9]
    expect ann.put("{game}/plan", json.encode(plan)).status() == 200

    for (bad, code) in [
      (SentPlan { ..plan, walks: [plan.walks[0], plan.walks[1] + [moved]] }, "lane_repeated"),
      (SentPlan { ..plan, walks: [plan.walks[0], ["A1-C3"]] }, "no_such_lane"),
      (SentPlan { ..plan, walks: [plan.walks[0]] }, "wrong_number_of_walks"),
      (SentPlan { ..plan, talks: [9999] }, "no_such_household"),
    ] {
      refused = ann.put("{game}/plan", json.encode(bad))
      expect refused.status() == 400 and refused.text_at("error") == code
    }

    expect ann.put("{game}/plan", json.encode(SentPlan { ..plan, talks: [0] })).status() == 400
    expect plan_of(ann, game) == plan
  })
}

test "a day follows the saved plan, and its log can be read afterward" with scenarios {
  with_server(() => {
    ann = sign_up("ann")
    game = new_game(ann)
    walks = plan_of(ann, game).walks
    plan = SentPlan { walks: [[], walks[0] + walks[1]], talks: [] }
    expect ann.put("{game}/plan", json.encode(plan)).status() == 200
    expect ann.get("{game}/log?day=1").status() == 404

    forecast = ann.get(game).json_at("next_morning")
    played = ann.post("{game}/days", "")
    expect played.status() == 201 and played.json_at("morning") == forecast
    expect played.int_at("total.missed") > 0  // One cart can't cover the ward in a morning.

    log = ann.get("{game}/log?day=1")
    expect log.json_at("total") == played.json_at("total")
    expect log.int_at("carts.0.visits.size") == 0 and log.int_at("carts.1.trips.size") > 1
    expect log.json_at("carts.1.figures") == log.json_at("total")
    expect ann.get("{game}/log").body == log.body
    expect ann.get(game).int_at("next_morning.day") == 2
    expect ann.get("{game}/log?day={each(-1, 0, 2)}").status() == 404
  })
}

test "days that are asked for at once are played one after another" with scenarios {
  with_server(() => {
    ann = sign_up("ann")
    (raced, calm) = (new_game(ann), new_game(ann))
    replies = simulate(only: [], () => tasks.map_index(3, _ => ann.post("{raced}/days", "").body))
    for _ in 0..3 { expect replies.has(ann.post("{calm}/days", "").body) }
  })
}

fn play_once(player: TestClient, game: Str, key: Int) -> Reply {
  player.with_header("idempotency-key", "key-{key}").post("{game}/days", "")
}

// This runs many times, each with a different crash, power loss or disk fault inside `simulate`.
test "whatever fails, a played day is kept and a retry doesn't play another" with scenarios {
  with_server(() => {
    ann = sign_up("ann")
    game = new_game(ann)
    for reply in simulate(() => tasks.map_index(2, key => play_once(ann, game, key))) {
      if reply.end is :status(201) {
        log = ann.get("{game}/log?day={reply.int_at("morning.day")}")
        expect log.json_at("total") == reply.json_at("total")
      }
    }

    for key in 0..2 { expect play_once(ann, game, key).status() == 201 }
    expect ann.get(game).int_at("days_played") == 2
  })
}

// Reads a number that has decimal places, without its point.
fn units_at(reply: Reply, path: Str) -> Int {
  reply.json_at(path).replace(".", "").to_int() else panic("that's not a number")
}

test "a weekly report adds up its days, however they were played" with scenarios {
  with_server(() => {
    ann = sign_up("ann")
    (by_day, by_week) = (new_game(ann), new_game(ann))
    expect ann.get("{by_day}/weeks").int_at("weeks.size") == 0
    days = List.filled_by(9, _ => ann.post("{by_day}/days", ""))
    reports = ann.get("{by_day}/weeks")
    expect reports.int_at("weeks.0.days") == 7 and reports.int_at("weeks.1.days") == 2
    for figure in ["fees", "recycling_income", "mixed_kg", "missed"] {
      expect units_at(reports, "weeks.0.total.{figure}")
        == days[..7].sum(played => units_at(played, "total.{figure}"))
      expect units_at(reports, "weeks.1.total.{figure}")
        == days[7..].sum(played => units_at(played, "total.{figure}"))
    }

    // Separating takes 40 seconds a kilogram, which is an hour for 90.
    hundredths = units_at(reports, "weeks.0.total.mixed_kg") / 900
    expect hundredths <= units_at(reports, "weeks.0.total.hours_separating") <= hundredths + 1

    _ = ann.post("{by_week}/days", "")
    expect ann.post("{by_week}/weeks", "").body == reports.json_at("weeks.0")
    expect ann.get("{by_week}/log").body == ann.get("{by_day}/log?day=7").body
  })
}

test "after 52 weeks a game can be read, but not played" with scenarios {
  with_server(() => {
    ann = sign_up("ann")
    game = new_game(ann)
    for week in 1..=52 { expect ann.post("{game}/weeks", "").int_at("week") == week }
    for step in ["days", "weeks"] {
      expect ann.post("{game}/{step}", "").text_at("error") == "year_is_over"
    }

    expect ann.get(game).json_at("next_morning") == "null"
    expect ann.get("{game}/log").int_at("morning.day") == 364
  })
}

test "a preview shows the next day's log, and changes nothing" with scenarios {
  with_server(() => {
    ann = sign_up("ann")
    game = new_game(ann)
    (households, preview) = (ann.get("{game}/households"), ann.get("{game}/preview"))
    expect ann.get(game).int_at("days_played") == 0
    expect ann.get("{game}/households").body == households.body
    _ = ann.post("{game}/days", "")
    expect ann.get("{game}/log").body == preview.body
  })
}

test "a household shows its habit, and the days that shaped it" with scenarios {
  with_server(() => {
    ann = sign_up("ann")
    game = new_game(ann)
    number = ann.get("{game}/preview").int_at("carts.0.visits.0.household")
    path = "households.{number - 1}"
    _ = ann.put("{game}/plan", json.encode(SentPlan { ..plan_of(ann, game), talks: [number] }))
    before = ann.get("{game}/households")
    _ = ann.post("{game}/days", "")
    knock = ann.get("{game}/log").text_at("carts.0.visits.0.at")
    after = ann.get("{game}/households")
    expect after.json_at("{path}.recent_days") == `["talked ` + knock + `"]`
    expect after.text_at("{path}.expects") == knock and after.int_at("{path}.bags_waiting") == 0
    expect after.int_at("{path}.trust") == before.int_at("{path}.trust") + 4

    // Only the last seven days are shown, so the talk drops out on the eighth.
    _ = ann.put("{game}/plan", json.encode(SentPlan { ..plan_of(ann, game), talks: [] }))
    _ = ann.post("{game}/weeks", "")
    expect ann.get("{game}/households").contains("talked")
    _ = ann.post("{game}/days", "")
    later = ann.get("{game}/households")
    expect later.int_at("{path}.recent_days.size") == 7 and not later.contains("talked")
  })
}

test "someone else's game is not found, on every route" with scenarios {
  with_server(() => {
    (ann, bo) = (sign_up("ann"), sign_up("bo"))
    game = new_game(ann)
    _ = ann.post("{game}/days", "")
    for page in ["", "/ward", "/map", "/plan", "/preview", "/log", "/weeks", "/households"] {
      expect ann.get("{game}{page}").status() == 200 and bo.get("{game}{page}").status() == 404
    }

    for step in ["days", "weeks"] { expect bo.post("{game}/{step}", "").status() == 404 }
    expect bo.put("{game}/plan", ann.get("{game}/plan").body).status() == 404
    expect bo.delete(game).status() == 404 and ann.get(game).int_at("days_played") == 1
  })
}

fn set_up_customer(name: Str) -> Customer {
  (player, spare) = (sign_up(name), log_in(name))
  game = new_game(player)
  _ = player.put("{game}/plan", json.encode(SentPlan { ..plan_of(player, game), talks: [1, 2] }))
  _ = player.post("{game}/days", "")
  Customer { people: [player], leavers: [(spare, spare.new_request("POST", "/logout", ""))] }
}

test "each route keeps players apart" with scenarios {
  set_time_limit(5m)
  access_test.run(with_server, set_up_customer)
}

// This fails if a generated request breaks a rule in state.stet, causes a panic or gets a 500.
test "no sequence of requests breaks a rule" (seed: request_search.Seed) with scenarios {
  request_search.run(with_server, seed, set_up_customer)
}

test "nobody else can tell that Ann has a game, or has played a day" with scenarios {
  set_time_limit(5m)
  is_playing = each(false, true)
  two_worlds.run(with_server, worlds => {
    (ann, bo) = (sign_up("ann"), sign_up("bo"))
    plan = json.encode(plan_of(bo, new_game(bo)))
    path = if is_playing { "{new_game(ann)}/days" } else { "/games" }
    secret = worlds.secretly(owner: ann, outsiders: [bo, anonymous()], () => ann.post(path, `{}`))
    game = if is_playing { copy path.trim_suffix("/days") } else { "/games/{secret.text_at("id")}" }
    expect bo.put("{game}/plan", plan).status() == 404
      and bo.get("{game}/log?day=1").status() == 404
  })
}

test "an old session needs the password to delete the account" with scenarios {
  with_server(() => {
    ann = sign_up("ann")
    wait(day)
    expect ann.delete("/me").status() == 403
    expect ann.call("DELETE", "/me", `{"password":"ann password"}`).status() == 204
  })
}
