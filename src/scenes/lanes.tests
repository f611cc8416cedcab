// Each lane's figures for a day and for a week, and which lanes are neglected.
import server/scenarios { Reply, anonymous, kill, start }
import /src/main { with_server }
import ./replies { lane_names, lane_path, on_lane, sum_of_lanes, summed, units_at }
import ./steps { new_game, plan_of, send_plan, SentPlan, sign_up, ward_2 }

with scenarios

fn grams_on_lane(reply: Reply, name: Str) -> Int {
  lane = lane_path(reply, name)
  units_at(reply, "{lane}.sorted_kg") + units_at(reply, "{lane}.mixed_kg")
}

test "the preview and the log show every lane, even one whose collector is absent" {
  with_server(() => {
    ann = sign_up("ann")
    game = new_game(ann, ward_2)
    preview = ann.get("{game}/preview")
    _ = ann.post("{game}/days", "")
    first = ann.get("{game}/log")
    expect first.json_at("lanes") == preview.json_at("lanes")
    names = lane_names(first)
    expect names == lane_names(ann.get("{game}/ward"))
    expect names.size == 15 and names.first() == "A1-B1" and names.last() == "C3-D3"
    expect on_lane(first, "B1-B2", "cart first_knock last_knock") == `1 "07:15" "07:19"`
    expect on_lane(first, "B1-B2", "collected out missed served_percent") == "1 4 0 20"
    expect on_lane(first, "B1-B2", "fees bags_waiting") == "3.00 4"
    expect grams_on_lane(first, "B1-B2") == 1_757

    expect ann.post("{game}/days", "").int_at("morning.absent_cart") == 1
    second = ann.get("{game}/log")
    expect on_lane(second, "B1-B2", "cart first_knock last_knock") == "1 null null"
    expect on_lane(second, "B1-B2", "missed missed_because")
      == `5 {"absent":5,"not_reached":0,"cart_full":0}`
    expect on_lane(second, "B1-B2", "served_percent sorted_percent bags_waiting") == "0 null 9"
  })
}

test "a lane shows where an overworked cart's shift ran out" {
  with_server(() => {
    ann = sign_up("ann")
    game = new_game(ann, ward_2)
    walks = plan_of(ann, game).walks
    plan = SentPlan { walks: [walks[0] + walks[1], []], talks: List.filled_by(10, i => i + 1) }
    _ = send_plan(ann, game, plan)
    for _ in 0..4 { _ = ann.post("{game}/days", "") }
    log = ann.get("{game}/log?day=4")
    expect on_lane(log, "A1-B1", "talks") == "9"
    expect on_lane(log, "B2-B3", "first_knock last_knock") == `"10:58" "10:59"`
    expect on_lane(log, "B2-B3", "collected fees bags_waiting") == "1 3.00 25"
    expect on_lane(log, "B2-B3", "missed missed_because")
      == `9 {"absent":0,"not_reached":8,"cart_full":1}`
    expect grams_on_lane(log, "B2-B3") == 7_480  // Two of these bags are from the visit cut short.
    expect on_lane(log, "B3-C3", "first_knock last_knock bags_waiting") == "null null 27"
    expect on_lane(log, "B3-C3", "missed missed_because")
      == `6 {"absent":0,"not_reached":6,"cart_full":0}`
  })
}

test "a week's lanes add up to its report, and stay as they were" {
  with_server(() => {
    ann = sign_up("ann")
    game = new_game(ann, ward_2)
    report = ann.post("{game}/weeks", "")
    expect report.json_at("neglected_lanes") == `["B1-B2","A2-B2","A2-A3","D2-D3","B3-C3"]`
    week = ann.get("{game}/lanes")
    expect week.int_at("week") == 1 and week.int_at("days") == 7
    expect lane_names(week) == lane_names(ann.get("{game}/ward"))
    expect on_lane(week, "B1-B2", "collected out missed served_percent") == "6 23 5 17"
    expect on_lane(week, "B1-B2", "bags_waiting left_out") == "27 [15,16,17,18]"
    expect grams_on_lane(week, "B1-B2") == 14_189
    expect on_lane(week, "A2-A3", "collected out missed served_percent") == "48 11 10 69"
    expect on_lane(week, "A2-A3", "left_out is_neglected") == "[] true"
    expect summed.map(field => sum_of_lanes(week, field))
      == [554, 123, 111, 0, 166_200, 145_905, 637_021]
    for field in summed {
      expect sum_of_lanes(week, field) == units_at(report, "total.{field}")
    }

    _ = ann.post("{game}/weeks", "")
    kill()
    start([])
    expect ann.get("{game}/lanes?week=1").body == week.body
    expect ann.get("{game}/lanes").int_at("week") == 2
  })
}

test "a lane that changes carts keeps its earlier day, and its week has both" {
  with_server(() => {
    ann = sign_up("ann")
    game = new_game(ann, ward_2)
    _ = ann.post("{game}/days", "")
    first = ann.get("{game}/log")
    swapped = SentPlan { walks: plan_of(ann, game).walks.reversed() }
    _ = send_plan(ann, game, swapped)
    _ = ann.post("{game}/days", "")
    expect ann.get("{game}/log?day=1").body == first.body
    expect on_lane(first, "C1-D1", "cart collected") == "2 7"
    expect on_lane(ann.get("{game}/log?day=2"), "C1-D1", "cart missed missed_because.absent")
      == "1 7 7"

    week = ann.get("{game}/lanes")
    expect week.int_at("days") == 2
    expect on_lane(week, "C1-D1", "served_percent bags_waiting left_out is_neglected")
      == "50 7 [] true"
  })
}

test "a lane that's served 70% isn't neglected, unless someone is left out" {
  with_server(() => {
    ann = sign_up("ann")
    small = new_game(ann, `{"seed":23,"size":"small"}`)
    medium = new_game(ann, `{"seed":14,"size":"medium"}`)
    for game in [small, medium] { _ = ann.post("{game}/weeks", "") }
    expect on_lane(
      ann.get("{small}/lanes"),
      "B1-C1",
      "collected missed served_percent is_neglected",
    ) == "34 14 70 false"
    expect on_lane(ann.get("{medium}/lanes"), "A3-B3", "served_percent left_out is_neglected")
      == "84 [157] true"
  })
}

test "only a week with a played day has lanes, and only for its own player" {
  with_server(() => {
    (ann, bo) = (sign_up("ann"), sign_up("bo"))
    game = new_game(ann, ward_2)
    path = "{game}/lanes"
    expect ann.get(path).status() == 404 and ann.get("{path}?week=1").status() == 404
    _ = ann.post("{game}/days", "")
    expect ann.get(path).int_at("week") == 1 and ann.get(path).int_at("days") == 1
    for week in [0, 2, -1, Int.min_value(), Int.max_value()] {
      expect ann.get("{path}?week={week}").status() == 404
    }

    for week in ["x", "1.5", ""] { expect ann.get("{path}?week={week}").status() == 400 }
    expect bo.get(path).status() == 404 and anonymous().get(path).status() == 401
  })
}
