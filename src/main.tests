// A scene runs the real server on a simulated network, disk and clock. Those here are about every
// route at once, mainly that players are kept apart. Each other subject has a file in scenes/.
import json
import server/access_test { Customer }
import server/request_search
import server/scenarios { anonymous }
import server/two_worlds
import ./game { Game }
import ./played { play_days }
import ./scenes/steps { delete_account, log_in, new_game, plan_of, send_plan, SentPlan, sign_up }
import ./views
import ./ward { Seed }

with scenarios

pub fn with_server(scenario: fn()) { scenarios.run(main, scenario) }

fn set_up_customer(name: Str) -> Customer {
  // This shows the tests how to delete an account.
  _ = delete_account(sign_up(name), "{name} password")
  (player, spare) = (sign_up(name), log_in(name))
  game = new_game(player)
  walks = plan_of(player, game).walks
  plan = SentPlan { walks, talks: [1, 2], cover: walks.reversed() }
  _ = send_plan(player, game, plan)
  _ = player.post("{game}/days", "")
  Customer { people: [player], leavers: [(spare, spare.new_request("POST", "/logout", ""))] }
}

test "someone else's game is not found, on every route" {
  with_server(() => {
    (ann, bo) = (sign_up("ann"), sign_up("bo"))
    game = new_game(ann)
    _ = ann.post("{game}/days", "")
    for page in [
      "", "/ward", "/map", "/plan", "/preview", "/log", "/weeks", "/lanes", "/households",
    ] {
      expect ann.get("{game}{page}").status() == 200 and bo.get("{game}{page}").status() == 404
    }

    for step in ["days", "weeks"] { expect bo.post("{game}/{step}", "").status() == 404 }
    expect bo.put("{game}/plan", ann.get("{game}/plan").body).status() == 404
    expect bo.delete(game).status() == 404 and ann.get(game).int_at("days_played") == 1
  })
}

// The access test can't tell whose these pages are, since they show no id and no player's words.
test "each game shows its own days, among its player's others and a stranger's" {
  with_server(() => {
    (ann, bo) = (sign_up("ann"), sign_up("bo"))
    players = [ann, bo, ann]
    paths = List.filled_by(3, seed => {
      new_game(players[seed], json.object().put("seed", seed).put("size", "small").finish())
    })

    for seed, player in players { _ = player.post("{paths[seed]}/days", "") }
    for seed, player in players {
      (path, alone) = (paths[seed], play_days(Game(Seed(seed), :small), 1))
      (streets, next_day) = (alone.game.ward.streets, play_days(alone.game, 1).days[0])
      expect player.get("{path}/log").body == json.encode(views.day_log(streets, alone.days[0]))
      expect player.get("{path}/preview").body == json.encode(views.day_log(streets, next_day))
      expect player.get("{path}/weeks").json_at("weeks")
        == json.encode(views.week_reports(streets, alone.game.weeks()))
      expect player.get("{path}/lanes").body
        == json.encode(views.week_lanes(streets, 0, alone.game.weeks()[0]))
      expect player.get("{path}/households").json_at("households") == json.encode(
        List.filled_by(alone.game.habits.size, i => views.household_view(alone.game, i, alone.days))
      )
    }
  })
}

test "each route keeps players apart" {
  set_time_limit(5m)
  access_test.run(with_server, set_up_customer)
}

// This fails if a generated request breaks a rule in state.stet, causes a panic or gets a 500.
test "no sequence of requests breaks a rule" (seed: request_search.Seed) {
  request_search.run(with_server, seed, set_up_customer)
}

test "nobody else can tell that Ann has a game, or has played a day" {
  set_time_limit(5m)
  is_playing = each(false, true)
  two_worlds.run(with_server, worlds => {
    (ann, bo) = (sign_up("ann"), sign_up("bo"))
    plan = json.encode(plan_of(bo, new_game(bo)))
    path = if is_playing { "{new_game(ann)}/days" } else { "/games" }
    secret = worlds.secretly(owner: ann, outsiders: [bo, anonymous()], () => ann.post(path, `{}`))
    game = if is_playing { copy path.trim_suffix("/days") } else { "/games/{secret.text_at("id")}" }
    expect bo.put("{game}/plan", plan).status() == 404
      and bo.get("{game}/log?day=1").status() == 404
  })
}
