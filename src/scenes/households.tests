// What's shown of each household's habit and recent days.
import server/scenarios
import /src/main { with_server }
import ./steps { new_game, plan_of, send_plan, SentPlan, sign_up }

with scenarios

test "a household shows its habit, and the days that shaped it" {
  with_server(() => {
    ann = sign_up("ann")
    game = new_game(ann)
    number = ann.get("{game}/preview").int_at("carts.0.visits.0.household")
    path = "households.{number - 1}"
    _ = send_plan(ann, game, SentPlan { ..plan_of(ann, game), talks: [number] })
    before = ann.get("{game}/households")
    _ = ann.post("{game}/days", "")
    knock = ann.get("{game}/log").text_at("carts.0.visits.0.at")
    after = ann.get("{game}/households")
    expect after.json_at("{path}.recent_days") == `["talked ` + knock + `"]`
    expect after.text_at("{path}.expects") == knock and after.int_at("{path}.bags_waiting") == 0
    expect after.int_at("{path}.trust") == before.int_at("{path}.trust") + 4

    // Only the last seven days are shown, so the talk drops out on the eighth.
    _ = send_plan(ann, game, SentPlan { ..plan_of(ann, game), talks: [] })
    _ = ann.post("{game}/weeks", "")
    expect ann.get("{game}/households").contains("talked")
    _ = ann.post("{game}/days", "")
    later = ann.get("{game}/households")
    expect later.int_at("{path}.recent_days.size") == 7 and not later.contains("talked")
  })
}

test "a household's recent days are those in the last seven logs, oldest first" {
  with_server(() => {
    ann = sign_up("ann")
    game = new_game(ann)
    walks = plan_of(ann, game).walks
    for number in 1..=9 {
      // Moving a lane to the front each day gives the doors a different time in each log.
      first = walks[0][number % walks[0].size..] + walks[0][..number % walks[0].size]
      _ = send_plan(ann, game, SentPlan { walks: [first, walks[1]] })
      _ = ann.post("{game}/days", "")
    }

    households = ann.get("{game}/households")
    for back in 0..7 {
      log = ann.get("{game}/log?day={9 - back}")
      for index in 0..5 {
        visit = "carts.0.visits.{index}"
        shown = households.text_at(
          "households.{log.int_at("{visit}.household") - 1}.recent_days.{6 - back}"
        )
        if log.text_at("{visit}.outcome") == "collected" {
          expect shown == "collected {log.text_at("{visit}.at")}"
        } else {
          expect shown == "out" or shown == "away"
        }
      }
    }
  })
}
