// These tests run the real server on a simulated network, disk and clock.
import json
import server/access_test { Customer }
import server/request_search
import server/scenarios { Reply, anonymous, kill, start }
import server/two_worlds
import ./game { Game }
import ./played { play_days }
import ./scenes/replies { lane_names, lane_path, on_lane, sum_of_lanes, summed, units_at }
import ./scenes/steps {
  delete_account, log_in, new_game, plan_of, send_plan, SentPlan, sign_up, ward_2,
}
import ./views
import ./ward { Seed }

pub fn with_server(scenario: fn()) { scenarios.run(main, scenario) }

test "a weekly report adds up its days, however they were played" with scenarios {
  with_server(() => {
    ann = sign_up("ann")
    (by_day, by_week) = (new_game(ann), new_game(ann))
    expect ann.get("{by_day}/weeks").int_at("weeks.size") == 0
    days = List.filled_by(9, _ => ann.post("{by_day}/days", ""))
    reports = ann.get("{by_day}/weeks")
    expect reports.int_at("weeks.0.days") == 7 and reports.int_at("weeks.1.days") == 2
    for figure in ["fees", "recycling_income", "mixed_kg", "missed"] {
      expect units_at(reports, "weeks.0.total.{figure}")
        == days[..7].sum(played => units_at(played, "total.{figure}"))
      expect units_at(reports, "weeks.1.total.{figure}")
        == days[7..].sum(played => units_at(played, "total.{figure}"))
    }

    // Separating takes 40 seconds a kilogram, which is an hour for 90.
    hundredths = units_at(reports, "weeks.0.total.mixed_kg") / 900
    expect hundredths <= units_at(reports, "weeks.0.total.hours_separating") <= hundredths + 1

    _ = ann.post("{by_week}/days", "")
    expect ann.post("{by_week}/weeks", "").body == reports.json_at("weeks.0")
    expect ann.get("{by_week}/log").body == ann.get("{by_day}/log?day=7").body
  })
}

test "a game shows the first week whose report met the goal, even after a worse one"
    with scenarios {
  with_server(() => {
    ann = sign_up("ann")
    game = new_game(ann, `{"seed":78,"size":"small"}`)  // The inherited plan wins in this ward.
    for week in 1..=16 {
      report = ann.post("{game}/weeks", "")
      is_met = report.int_at("total.sorted_percent") >= 70
        and report.int_at("total.served_percent") >= 90
        and report.int_at("neglected_lanes.size") == 0
      expect report.json_at("meets_goal") == "{is_met}" and is_met == (10 <= week <= 15)
      expect ann.get(game).json_at("goal.met_in_week") == if week < 10 { "null" } else { "10" }
    }

    shown = ann.get(game)
    expect shown.json_at("goal")
      == `{"sorted_percent":70,"served_percent":90,"lane_served_percent":70,"met_in_week":10}`
    expect ann.get("/games").json_at("games.0") == shown.body
  })
}

fn grams_on_lane(reply: Reply, name: Str) -> Int {
  lane = lane_path(reply, name)
  units_at(reply, "{lane}.sorted_kg") + units_at(reply, "{lane}.mixed_kg")
}

test "the preview and the log show every lane, even one whose collector is absent" with scenarios {
  with_server(() => {
    ann = sign_up("ann")
    game = new_game(ann, ward_2)
    preview = ann.get("{game}/preview")
    _ = ann.post("{game}/days", "")
    first = ann.get("{game}/log")
    expect first.json_at("lanes") == preview.json_at("lanes")
    names = lane_names(first)
    expect names == lane_names(ann.get("{game}/ward"))
    expect names.size == 15 and names.first() == "A1-B1" and names.last() == "C3-D3"
    expect on_lane(first, "B1-B2", "cart first_knock last_knock") == `1 "07:15" "07:19"`
    expect on_lane(first, "B1-B2", "collected out missed served_percent") == "1 4 0 20"
    expect on_lane(first, "B1-B2", "fees bags_waiting") == "3.00 4"
    expect grams_on_lane(first, "B1-B2") == 1_757

    expect ann.post("{game}/days", "").int_at("morning.absent_cart") == 1
    second = ann.get("{game}/log")
    expect on_lane(second, "B1-B2", "cart first_knock last_knock") == "1 null null"
    expect on_lane(second, "B1-B2", "missed missed_because")
      == `5 {"absent":5,"not_reached":0,"cart_full":0}`
    expect on_lane(second, "B1-B2", "served_percent sorted_percent bags_waiting") == "0 null 9"
  })
}

test "a lane shows where an overworked cart's shift ran out" with scenarios {
  with_server(() => {
    ann = sign_up("ann")
    game = new_game(ann, ward_2)
    walks = plan_of(ann, game).walks
    plan = SentPlan { walks: [walks[0] + walks[1], []], talks: List.filled_by(10, i => i + 1) }
    _ = send_plan(ann, game, plan)
    for _ in 0..4 { _ = ann.post("{game}/days", "") }
    log = ann.get("{game}/log?day=4")
    expect on_lane(log, "A1-B1", "talks") == "9"
    expect on_lane(log, "B2-B3", "first_knock last_knock") == `"10:58" "10:59"`
    expect on_lane(log, "B2-B3", "collected fees bags_waiting") == "1 3.00 25"
    expect on_lane(log, "B2-B3", "missed missed_because")
      == `9 {"absent":0,"not_reached":8,"cart_full":1}`
    expect grams_on_lane(log, "B2-B3") == 7_480  // Two of these bags are from the visit cut short.
    expect on_lane(log, "B3-C3", "first_knock last_knock bags_waiting") == "null null 27"
    expect on_lane(log, "B3-C3", "missed missed_because")
      == `6 {"absent":0,"not_reached":6,"cart_full":0}`
  })
}

test "a week's lanes add up to its report, and stay as they were" with scenarios {
  with_server(() => {
    ann = sign_up("ann")
    game = new_game(ann, ward_2)
    report = ann.post("{game}/weeks", "")
    expect report.json_at("neglected_lanes") == `["B1-B2","A2-B2","A2-A3","D2-D3","B3-C3"]`
    week = ann.get("{game}/lanes")
    expect week.int_at("week") == 1 and week.int_at("days") == 7
    expect lane_names(week) == lane_names(ann.get("{game}/ward"))
    expect on_lane(week, "B1-B2", "collected out missed served_percent") == "6 23 5 17"
    expect on_lane(week, "B1-B2", "bags_waiting left_out") == "27 [15,16,17,18]"
    expect grams_on_lane(week, "B1-B2") == 14_189
    expect on_lane(week, "A2-A3", "collected out missed served_percent") == "48 11 10 69"
    expect on_lane(week, "A2-A3", "left_out is_neglected") == "[] true"
    expect summed.map(field => sum_of_lanes(week, field))
      == [554, 123, 111, 0, 166_200, 145_905, 637_021]
    for field in summed {
      expect sum_of_lanes(week, field) == units_at(report, "total.{field}")
    }

    _ = ann.post("{game}/weeks", "")
    kill()
    start([])
    expect ann.get("{game}/lanes?week=1").body == week.body
    expect ann.get("{game}/lanes").int_at("week") == 2
  })
}

test "a lane that's served 70% isn't neglected, unless someone is left out" with scenarios {
  with_server(() => {
    ann = sign_up("ann")
    small = new_game(ann, `{"seed":23,"size":"small"}`)
    medium = new_game(ann, `{"seed":14,"size":"medium"}`)
    for game in [small, medium] { _ = ann.post("{game}/weeks", "") }
    expect on_lane(
      ann.get("{small}/lanes"),
      "B1-C1",
      "collected missed served_percent is_neglected",
    ) == "34 14 70 false"
    expect on_lane(ann.get("{medium}/lanes"), "A3-B3", "served_percent left_out is_neglected")
      == "84 [157] true"
  })
}

test "a lane that changes carts keeps its earlier day, and its week has both" with scenarios {
  with_server(() => {
    ann = sign_up("ann")
    game = new_game(ann, ward_2)
    _ = ann.post("{game}/days", "")
    first = ann.get("{game}/log")
    swapped = SentPlan { walks: plan_of(ann, game).walks.reversed() }
    _ = send_plan(ann, game, swapped)
    _ = ann.post("{game}/days", "")
    expect ann.get("{game}/log?day=1").body == first.body
    expect on_lane(first, "C1-D1", "cart collected") == "2 7"
    expect on_lane(ann.get("{game}/log?day=2"), "C1-D1", "cart missed missed_because.absent")
      == "1 7 7"

    week = ann.get("{game}/lanes")
    expect week.int_at("days") == 2
    expect on_lane(week, "C1-D1", "served_percent bags_waiting left_out is_neglected")
      == "50 7 [] true"
  })
}

test "only a week with a played day has lanes, and only for its own player" with scenarios {
  with_server(() => {
    (ann, bo) = (sign_up("ann"), sign_up("bo"))
    game = new_game(ann, ward_2)
    path = "{game}/lanes"
    expect ann.get(path).status() == 404 and ann.get("{path}?week=1").status() == 404
    _ = ann.post("{game}/days", "")
    expect ann.get(path).int_at("week") == 1 and ann.get(path).int_at("days") == 1
    for week in [0, 2, -1, Int.min_value(), Int.max_value()] {
      expect ann.get("{path}?week={week}").status() == 404
    }

    for week in ["x", "1.5", ""] { expect ann.get("{path}?week={week}").status() == 400 }
    expect bo.get(path).status() == 404 and anonymous().get(path).status() == 401
  })
}

// In ward 2, this reaches the goal's two figures in week 10, and leaves two lanes behind.
const careless_plan = SentPlan {
  walks: [
    ["C2-B2", "A2-A3", "A3-B3", "B3-B2", "B2-A2", "A2-A1", "A1-B1", "B1-B2"],
    ["D1-D2", "C3-B3", "C3-C2", "C2-C1", "C1-D1", "D2-D3", "D3-C3"],
  ],
}

const fair_plan = SentPlan {
  walks: [
    ["C2-C3", "B3-C3", "D1-D2", "C1-D1", "C1-C2", "C3-D3", "D3-D2"],
    ["A2-A3", "A3-B3", "B3-B2", "C2-B2", "A2-A1", "A1-B1", "B1-B2", "B2-A2"],
  ],
}

test "a week that reaches both figures misses the goal if it leaves a lane behind" with scenarios {
  with_server(() => {
    ann = sign_up("ann")
    game = new_game(ann, ward_2)
    _ = send_plan(ann, game, careless_plan)
    for _ in 0..9 { _ = ann.post("{game}/weeks", "") }
    (report, week) = (ann.post("{game}/weeks", ""), ann.get("{game}/lanes"))
    expect report.int_at("total.sorted_percent") == 74
      and report.int_at("total.served_percent") == 91
    expect report.json_at("neglected_lanes") == `["A2-B2","D2-D3"]`
    expect on_lane(week, "A2-B2", "bags_waiting") == "212"
    expect on_lane(week, "D2-D3", "bags_waiting") == "329"
    expect report.json_at("meets_goal") == "false"
    expect ann.get(game).json_at("goal.met_in_week") == "null"
  })
}

// README.md calls this score good, so change them together.
test "a plan that neglects no lane meets the goal in the same ward" with scenarios {
  with_server(() => {
    ann = sign_up("ann")
    game = new_game(ann, ward_2)
    _ = send_plan(ann, game, fair_plan)
    for _ in 0..10 {
      expect ann.post("{game}/weeks", "").json_at("neglected_lanes") == "[]"
    }

    expect ann.get(game).int_at("goal.met_in_week") == 10
  })
}

test "someone else's game is not found, on every route" with scenarios {
  with_server(() => {
    (ann, bo) = (sign_up("ann"), sign_up("bo"))
    game = new_game(ann)
    _ = ann.post("{game}/days", "")
    for page in [
      "", "/ward", "/map", "/plan", "/preview", "/log", "/weeks", "/lanes", "/households",
    ] {
      expect ann.get("{game}{page}").status() == 200 and bo.get("{game}{page}").status() == 404
    }

    for step in ["days", "weeks"] { expect bo.post("{game}/{step}", "").status() == 404 }
    expect bo.put("{game}/plan", ann.get("{game}/plan").body).status() == 404
    expect bo.delete(game).status() == 404 and ann.get(game).int_at("days_played") == 1
  })
}

// The access test can't tell whose these pages are, since they show no id and no player's words.
test "each game shows its own days, among its player's others and a stranger's" with scenarios {
  with_server(() => {
    (ann, bo) = (sign_up("ann"), sign_up("bo"))
    players = [ann, bo, ann]
    paths = List.filled_by(3, seed => {
      new_game(players[seed], json.object().put("seed", seed).put("size", "small").finish())
    })

    for seed, player in players { _ = player.post("{paths[seed]}/days", "") }
    for seed, player in players {
      (path, alone) = (paths[seed], play_days(Game(Seed(seed), :small), 1))
      (streets, next_day) = (alone.game.ward.streets, play_days(alone.game, 1).days[0])
      expect player.get("{path}/log").body == json.encode(views.day_log(streets, alone.days[0]))
      expect player.get("{path}/preview").body == json.encode(views.day_log(streets, next_day))
      expect player.get("{path}/weeks").json_at("weeks")
        == json.encode(views.week_reports(streets, alone.game.weeks()))
      expect player.get("{path}/lanes").body
        == json.encode(views.week_lanes(streets, 0, alone.game.weeks()[0]))
      expect player.get("{path}/households").json_at("households") == json.encode(
        List.filled_by(alone.game.habits.size, i => views.household_view(alone.game, i, alone.days))
      )
    }
  })
}

fn set_up_customer(name: Str) -> Customer {
  // This shows the tests how to delete an account.
  _ = delete_account(sign_up(name), "{name} password")
  (player, spare) = (sign_up(name), log_in(name))
  game = new_game(player)
  walks = plan_of(player, game).walks
  plan = SentPlan { walks, talks: [1, 2], cover: walks.reversed() }
  _ = send_plan(player, game, plan)
  _ = player.post("{game}/days", "")
  Customer { people: [player], leavers: [(spare, spare.new_request("POST", "/logout", ""))] }
}

test "each route keeps players apart" with scenarios {
  set_time_limit(5m)
  access_test.run(with_server, set_up_customer)
}

// This fails if a generated request breaks a rule in state.stet, causes a panic or gets a 500.
test "no sequence of requests breaks a rule" (seed: request_search.Seed) with scenarios {
  request_search.run(with_server, seed, set_up_customer)
}

test "nobody else can tell that Ann has a game, or has played a day" with scenarios {
  set_time_limit(5m)
  is_playing = each(false, true)
  two_worlds.run(with_server, worlds => {
    (ann, bo) = (sign_up("ann"), sign_up("bo"))
    plan = json.encode(plan_of(bo, new_game(bo)))
    path = if is_playing { "{new_game(ann)}/days" } else { "/games" }
    secret = worlds.secretly(owner: ann, outsiders: [bo, anonymous()], () => ann.post(path, `{}`))
    game = if is_playing { copy path.trim_suffix("/days") } else { "/games/{secret.text_at("id")}" }
    expect bo.put("{game}/plan", plan).status() == 404
      and bo.get("{game}/log?day=1").status() == 404
  })
}
