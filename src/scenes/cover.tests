// Arranging cover, and playing the days on which a collector is absent.
import json
import server/scenarios { Reply, TestClient, kill, start }
import /src/main { with_server }
import ./replies { fields_at, lane_names, lane_path, on_lane, sum_of_lanes, summed, units_at }
import ./steps { new_game, plan_of, send_plan, SentPlan, sign_up, ward_2 }

with scenarios

const usual_cover: List<List<Text>> = [["C1-D1", "D3-D2"], ["B3-A3", "A2-B2", "B2-B1"]]

// Sends the standing plan back with this cover, or with no `cover` at all.
fn set_cover(player: TestClient, game: Str, cover: List<List<Text>>?) -> Reply {
  send_plan(player, game, SentPlan { ..plan_of(player, game), cover })
}

test "the cart that's announced as absent is the one that stays in" {
  with_server(() => {
    ann = sign_up("ann")
    game = new_game(ann)
    while ann.get(game).json_at("next_morning.absent_cart") == "null" {
      expect ann.post("{game}/days", "").status() == 201
    }

    (absent, log) = (ann.get(game).int_at("next_morning.absent_cart"), ann.get("{game}/preview"))
    expect log.int_at("morning.absent_cart") == absent and log.int_at("carts.size") == 2
    for cart in ["carts.0", "carts.1"] {
      expect (log.int_at("{cart}.visits.size") == 0) == (log.int_at("{cart}.cart") == absent)
    }
  })
}

test "cover is saved as it was sent, until a plan is sent without it" {
  with_server(() => {
    ann = sign_up("ann")
    game = new_game(ann, ward_2)
    expect ann.get("{game}/plan").json_at("cover") == "[[],[]]"
    map = ann.get("{game}/map").body
    covered = set_cover(ann, game, usual_cover)
    expect covered.status() == 200 and covered.json_at("cover") == json.encode(usual_cover)
    expect ann.get("{game}/map").body == map

    kill()
    start([])
    expect ann.get("{game}/plan").body == covered.body
    expect set_cover(ann, game, none).json_at("cover") == "[[],[]]"
    expect ann.get("{game}/plan").json_at("cover") == "[[],[]]"
    _ = ann.post("{game}/days", "")
    expect fields_at(ann.post("{game}/days", ""), "total", "collected out missed") == "52 11 51"
  })
}

test "cover that can't be worked is refused, and the standing plan stays" {
  with_server(() => {
    ann = sign_up("ann")
    game = new_game(ann, ward_2)
    standing = set_cover(ann, game, usual_cover)
    one_each = "Give each of the 2 carts a list in the cover, even an empty one."
    cases: List<(List<List<Text>>, Text, Text)> = [
      ([["A1-D3"], []], "no_such_lane", "Lane 1 of cover 1 isn't in this ward."),
      ([], "wrong_number_of_covers", one_each),
      ([[]], "wrong_number_of_covers", one_each),
      ([[], [], []], "wrong_number_of_covers", one_each),
      ([["C1-D1", "D1-C1"], []], "lane_repeated", "C1-D1 is covered twice."),
    ]

    for (cover, code, message) in cases {
      refused = set_cover(ann, game, cover)
      expect refused.status() == 400 and refused.text_at("error") == code
      expect refused.text_at("message") == message
    }

    // Good walks and talks aren't saved without the cover that they came with.
    new_walks = plan_of(ann, game).walks.reversed()
    expect send_plan(ann, game, SentPlan { walks: new_walks, talks: [1], cover: [[]] }).status()
      == 400

    null_cover = standing.body.replace(json.encode(usual_cover), "null")
    expect ann.put("{game}/plan", null_cover).status() == 400
    expect ann.get("{game}/plan").body == standing.body
  })
}

test "two carts can't cover one lane, but a cart's own lanes may be in its cover" {
  with_server(() => {
    ann = sign_up("ann")
    game = new_game(ann, `{"seed":2,"size":"medium"}`)
    standing = set_cover(ann, game, plan_of(ann, game).walks)
    expect standing.status() == 200
    refused = set_cover(ann, game, [["C1-C2"], [], ["C1-C2"]])
    expect refused.status() == 400 and refused.text_at("error") == "lane_repeated"
    expect ann.get("{game}/plan").body == standing.body
  })
}

test "cover waits for an absence, and then the preview and the log show it" {
  with_server(() => {
    ann = sign_up("ann")
    (game, uncovered) = (new_game(ann, ward_2), new_game(ann, ward_2))
    _ = set_cover(ann, game, usual_cover)
    for path in [game, uncovered] { _ = ann.post("{path}/days", "") }
    expect ann.get("{game}/log").body == ann.get("{uncovered}/log").body

    preview = ann.get("{game}/preview")
    _ = ann.post("{game}/days", "")
    log = ann.get("{game}/log?day=2")
    expect log.body == preview.body
    expect fields_at(log, "total", "collected out missed fees") == "70 11 33 210.00"
    expect fields_at(log, "carts.1", "figures.collected figures.missed back_at") == `70 0 "10:07"`
    expect fields_at(log, "carts.0", "visits figures.missed") == "[] 33"
    expect on_lane(log, "A3-B3", "cart first_knock last_knock collected") == `2 "08:56" "09:03" 7`
    knocked = List.filled_by(log.int_at("carts.1.visits.size"), visit => {
      log.int_at("carts.1.visits.{visit}.household")
    })

    expect knocked.filter(number => 94 <= number <= 100) == [100, 99, 98, 97, 96, 95, 94]
    expect on_lane(log, "A1-B1", "cart first_knock last_knock missed missed_because.absent")
      == "1 null null 8 8"
  })
}

test "a week that's played at once covers each absence, and leaves the plan alone" {
  with_server(() => {
    ann = sign_up("ann")
    game = new_game(ann, ward_2)
    standing = set_cover(ann, game, usual_cover)
    report = ann.post("{game}/weeks", "")
    expect fields_at(report, "total", "collected out missed fees") == "585 123 80 1755.00"
    expect fields_at(report, "carts", "0.collected 0.missed 1.collected 1.missed")
      == "252 33 333 47"
    expect on_lane(ann.get("{game}/log?day=3"), "D2-D3", "cart first_knock last_knock collected")
      == `1 "09:31" "09:38" 6`
    week = ann.get("{game}/lanes")
    expect on_lane(week, "C1-D1", "collected missed") == "49 0"
    for field in summed {
      expect sum_of_lanes(week, field) == units_at(report, "total.{field}")
    }

    expect ann.get("{game}/plan").body == standing.body
  })
}

test "a covered lane belongs to its new cart, even if the shift ends first" {
  with_server(() => {
    ann = sign_up("ann")
    game = new_game(ann, ward_2)
    walks = plan_of(ann, game).walks
    plan = SentPlan { walks, talks: List.filled_by(13, i => i + 1), cover: [[], walks[0]] }
    _ = send_plan(ann, game, plan)
    for _ in 0..2 { _ = ann.post("{game}/days", "") }
    log = ann.get("{game}/log?day=2")
    expect fields_at(log, "carts.1.figures", "collected out missed talks") == "77 20 17 12"
    expect log.text_at("carts.1.back_at") == "11:19"
    expect on_lane(log, "A2-A3", "cart first_knock last_knock missed missed_because.not_reached")
      == "2 null null 10 10"
    expect fields_at(log, "carts.0.figures", "missed served_percent") == "0 null"
  })
}

test "carts share an absent one's lanes, and pass over the rest of their cover" {
  with_server(() => {
    ann = sign_up("ann")
    game = new_game(ann, `{"seed":2,"size":"medium"}`)
    _ = set_cover(ann, game, [["C1-C2", "E1-D1"], ["D2-D3"], ["D3-C3", "C3-B3", "A1-B1"]])
    for _ in 0..3 { _ = ann.post("{game}/days", "") }
    (second, third) = (ann.get("{game}/log?day=2"), ann.get("{game}/log?day=3"))
    expect second.int_at("morning.absent_cart") == 2
    expect on_lane(second, "C1-C2", "cart first_knock last_knock") == `1 "09:30" "09:41"`
    expect on_lane(second, "B3-C3", "cart first_knock last_knock") == `3 "09:41" "10:33"`
    expect on_lane(second, "D1-E1", "cart") == "3" and on_lane(second, "A1-B1", "cart") == "1"
    expect fields_at(second, "total", "collected out missed") == "132 18 52"

    expect third.int_at("morning.absent_cart") == 3
    expect on_lane(third, "D1-E1", "cart first_knock last_knock") == `1 "09:39" "09:44"`
    expect on_lane(third, "D2-D3", "cart collected missed missed_because.not_reached") == "2 7 1 1"
    expect third.int_at("carts.2.figures.missed") == 50
    left_with_it = lane_names(third).filter(name => on_lane(third, name, "cart") == "3")
    expect left_with_it.sum(name => third.int_at("{lane_path(third, name)}.missed_because.absent"))
      == 50
  })
}

test "a covered visit moves the time that a household expects" {
  with_server(() => {
    ann = sign_up("ann")
    game = new_game(ann, `{"seed":2,"size":"medium"}`)
    _ = set_cover(ann, game, [["C1-C2"], [], []])
    for _ in 0..2 { _ = ann.post("{game}/days", "") }
    ward = ann.get("{game}/ward")
    first = ward.int_at("{lane_path(ward, "C1-C2")}.households.0.number")
    shown = fields_at(ann.get("{game}/households"), "households.{first - 1}", "recent_days expects")
    expect shown == `["collected 07:12","collected 09:30"] "08:21"`
  })
}
