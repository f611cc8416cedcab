// Saving a plan's walks and talks, and refusing those that can't be worked.
import json
import tasks
import server/scenarios
import /src/main { with_server }
import ./replies { sum_of_lanes, units_at }
import ./steps { new_game, plan_of, send_plan, SentPlan, sign_up, ward_2 }

with scenarios

test "a plan is saved as it was sent, and a refused one changes nothing" {
  with_server(() => {
    ann = sign_up("ann")
    game = new_game(ann)
    var plan = plan_of(ann, game)
    moved = plan.walks[0].remove(0)
    left_out = send_plan(ann, game, plan)
    expect left_out.status() == 400 and left_out.text_at("error") == "lane_left_out"

    plan.walks[1].push(moved)
    plan.talks = [1, 9]
    expect send_plan(ann, game, plan).status() == 200

    for (bad, code) in [
      (SentPlan { ..plan, walks: [plan.walks[0], plan.walks[1] + [moved]] }, "lane_repeated"),
      (SentPlan { ..plan, walks: [plan.walks[0], ["A1-C3"]] }, "no_such_lane"),
      (SentPlan { ..plan, walks: [plan.walks[0]] }, "wrong_number_of_walks"),
      (SentPlan { ..plan, talks: [9999] }, "no_such_household"),
    ] {
      refused = send_plan(ann, game, bad)
      expect refused.status() == 400 and refused.text_at("error") == code
    }

    expect send_plan(ann, game, SentPlan { ..plan, talks: [0] }).status() == 400
    expect plan_of(ann, game) == plan
  })
}

test "talks come back in order and once each, and a plan of just walks has no talks or cover" {
  with_server(() => {
    ann = sign_up("ann")
    game = new_game(ann, ward_2)
    walks = plan_of(ann, game).walks
    expect send_plan(ann, game, SentPlan { walks, talks: [9, 1, 9] }).json_at("talks") == "[1,9]"
    bare = ann.put("{game}/plan", json.object().put("walks", walks).finish())
    expect bare.json_at("talks") == "[]" and bare.json_at("cover") == "[[],[]]"
  })
}

test "a refused plan says which lane or number is wrong" {
  with_server(() => {
    ann = sign_up("ann")
    game = new_game(ann)
    [first, second] = plan_of(ann, game).walks else panic("a small ward has two carts")
    expect second.last() == "C3-B3"
    cases: List<(List<List<Text>>, List<Int>, Text)> = [
      ([first, copy second[..second.size - 1]], [], "No cart walks B3-C3."),
      ([first + ["B3-C3"], second], [], "B3-C3 is planned twice."),
      ([first, ["A1-B1", "A1-B1", "A1-C3"]], [], "Lane 3 of walk 2 isn't in this ward."),
      ([first, second, []], [], "Give each of the 2 carts a walk, even an empty one."),
      ([first, second], [131], "The households are numbered from 1 to 130."),
    ]

    for (walks, talks, message) in cases {
      refused = send_plan(ann, game, SentPlan { walks, talks })
      expect refused.text_at("message") == message
    }

    last_household = SentPlan { walks: [first, second], talks: [130] }
    expect send_plan(ann, game, last_household).body
      == json.encode(SentPlan { ..last_household, cover: [[], []] })
  })
}

test "a plan with two faults is refused for just one of them" {
  with_server(() => {
    ann = sign_up("ann")
    game = new_game(ann, ward_2)
    for (body, code, message) in [
      (`{"walks":[["Z9-Z8"]]}`, "no_such_lane", "Lane 1 of walk 1 isn't in this ward."),
      (
        `{"walks":[[],[]],"cover":[["Z9-Z8"]]}`,
        "no_such_lane",
        "Lane 1 of cover 1 isn't in this ward.",
      ),
      (
        `{"walks":[[]],"talks":[999]}`,
        "wrong_number_of_walks",
        "Give each of the 2 carts a walk, even an empty one.",
      ),
      (
        `{"walks":[[],[]],"talks":[999]}`,
        "no_such_household",
        "The households are numbered from 1 to 116.",
      ),
      (`{"walks":[[],[]],"cover":[[]]}`, "lane_left_out", "No cart walks A1-B1."),
    ] {
      refused = ann.put("{game}/plan", body)
      expect refused.status() == 400
      expect refused.body == json.object().put("error", code).put("message", message).finish()
    }
  })
}

test "the map shows the saved plan, and names the transfer point" {
  with_server(() => {
    ann = sign_up("ann")
    game = new_game(ann)
    walks = plan_of(ann, game).walks
    expect not ann.get("{game}/map").body.words().has("2.16")
    _ = send_plan(ann, game, SentPlan { walks: [[], walks[0] + walks[1]] })
    map = ann.get("{game}/map").body
    expect map.words().has("2.16") and not map.words().has("1.1")
    expect map.contains("[D1] is the transfer point.")
  })
}

test "a plan that's saved while days are played loses no day, and isn't lost" {
  with_server(() => {
    ann = sign_up("ann")
    game = new_game(ann)
    plan = SentPlan { ..plan_of(ann, game), talks: [1, 2] }
    statuses = simulate(only: [], () => tasks.map_index(3, index => if index == 1 {
      send_plan(ann, game, plan).status()
    } else {
      ann.post("{game}/days", "").status()
    }))

    expect statuses == [201, 200, 201] and plan_of(ann, game) == plan
    expect ann.get(game).int_at("days_played") == 2
    expect units_at(ann.get("{game}/weeks"), "weeks.0.total.fees")
      == [1, 2].sum(number => units_at(ann.get("{game}/log?day={number}"), "total.fees"))
    expect sum_of_lanes(ann.get("{game}/lanes"), "fees")
      == [1, 2].sum(number => sum_of_lanes(ann.get("{game}/log?day={number}"), "fees"))
  })
}
