// Playing days to the end of the year, and reading their logs and previews.
import tasks
import server/scenarios { Reply, TestClient }
import /src/main { with_server }
import ./steps { new_game, plan_of, send_plan, SentPlan, sign_up, ward_2 }

with scenarios

fn play_once(player: TestClient, game: Str, key: Int) -> Reply {
  player.with_header("idempotency-key", "key-{key}").post("{game}/days", "")
}

test "a day follows the saved plan, and its log can be read afterward" {
  with_server(() => {
    ann = sign_up("ann")
    game = new_game(ann)
    walks = plan_of(ann, game).walks
    plan = SentPlan { walks: [[], walks[0] + walks[1]] }
    expect send_plan(ann, game, plan).status() == 200
    expect ann.get("{game}/log?day=1").status() == 404

    forecast = ann.get(game).json_at("next_morning")
    played = ann.post("{game}/days", "")
    expect played.status() == 201 and played.json_at("morning") == forecast
    expect played.int_at("total.missed") > 0  // One cart can't cover the ward in a morning.

    log = ann.get("{game}/log?day=1")
    expect log.json_at("total") == played.json_at("total")
    expect log.int_at("carts.0.visits.size") == 0 and log.int_at("carts.1.trips.size") > 1
    expect log.json_at("carts.1.figures") == log.json_at("total")
    expect ann.get("{game}/log").body == log.body
    expect ann.get(game).int_at("next_morning.day") == 2
    expect ann.get("{game}/log?day={each(-1, 0, 2)}").status() == 404
  })
}

test "a log is only the latest if no day is named, and an empty day is refused" {
  with_server(() => {
    ann = sign_up("ann")
    game = new_game(ann, ward_2)
    for _ in 0..3 { _ = ann.post("{game}/days", "") }
    for query in ["day=", "day", "day=x"] {
      refused = ann.get("{game}/log?{query}")
      expect refused.status() == 400 and refused.text_at("error") == "bad_request"
      expect refused.text_at("field") == "day"
    }

    expect ann.get("{game}/log").int_at("morning.day") == 3
    expect ann.get("{game}/log?day=1").int_at("morning.day") == 1
    for number in [0, 4] { expect ann.get("{game}/log?day={number}").status() == 404 }
  })
}

test "a preview shows the next day's log, and changes nothing" {
  with_server(() => {
    ann = sign_up("ann")
    game = new_game(ann)
    (households, preview) = (ann.get("{game}/households"), ann.get("{game}/preview"))
    expect ann.get(game).int_at("days_played") == 0
    expect ann.get("{game}/households").body == households.body
    _ = ann.post("{game}/days", "")
    expect ann.get("{game}/log").body == preview.body
  })
}

test "days that are asked for at once are played one after another" {
  with_server(() => {
    ann = sign_up("ann")
    (raced, calm) = (new_game(ann), new_game(ann))
    replies = simulate(only: [], () => tasks.map_index(3, _ => ann.post("{raced}/days", "").body))
    for _ in 0..3 { expect replies.has(ann.post("{calm}/days", "").body) }
  })
}

// This runs many times, each with a different crash, power loss or disk fault inside `simulate`.
test "whatever fails, a played day is kept and a retry doesn't play another" {
  with_server(() => {
    ann = sign_up("ann")
    game = new_game(ann)
    for reply in simulate(() => tasks.map_index(2, key => play_once(ann, game, key))) {
      if reply.end is :status(201) {
        log = ann.get("{game}/log?day={reply.int_at("morning.day")}")
        expect log.json_at("total") == reply.json_at("total")
      }
    }

    for key in 0..2 { expect play_once(ann, game, key).status() == 201 }
    expect ann.get(game).int_at("days_played") == 2
  })
}

test "after 52 weeks a game can be read, but not played" {
  with_server(() => {
    ann = sign_up("ann")
    game = new_game(ann)
    for week in 1..=51 { expect ann.post("{game}/weeks", "").int_at("week") == week }
    for _ in 0..6 { expect ann.post("{game}/days", "").status() == 201 }
    expect ann.get(game).int_at("next_morning.day") == 364
    expect ann.post("{game}/weeks", "").int_at("week") == 52
    for step in ["days", "weeks"] {
      expect ann.post("{game}/{step}", "").text_at("error") == "year_is_over"
    }

    expect ann.get(game).json_at("next_morning") == "null"
    expect ann.get("{game}/log").int_at("morning.day") == 364
  })
}
