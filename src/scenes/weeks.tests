// Weekly reports, and meeting the goal.
import json
import server/scenarios
import /src/main { with_server }
import ./replies { fields_at, on_lane, units_at }
import ./steps { new_game, plan_of, send_plan, SentPlan, sign_up, ward_2 }

with scenarios

// In ward 2, this reaches the goal's two figures in week 10, and leaves two lanes behind.
const careless_plan = SentPlan {
  walks: [
    ["C2-B2", "A2-A3", "A3-B3", "B3-B2", "B2-A2", "A2-A1", "A1-B1", "B1-B2"],
    ["D1-D2", "C3-B3", "C3-C2", "C2-C1", "C1-D1", "D2-D3", "D3-C3"],
  ],
}

const fair_plan = SentPlan {
  walks: [
    ["C2-C3", "B3-C3", "D1-D2", "C1-D1", "C1-C2", "C3-D3", "D3-D2"],
    ["A2-A3", "A3-B3", "B3-B2", "C2-B2", "A2-A1", "A1-B1", "B1-B2", "B2-A2"],
  ],
}

test "a weekly report adds up its days, however they were played" {
  with_server(() => {
    ann = sign_up("ann")
    (by_day, by_week) = (new_game(ann), new_game(ann))
    expect ann.get("{by_day}/weeks").int_at("weeks.size") == 0
    days = List.filled_by(9, _ => ann.post("{by_day}/days", ""))
    reports = ann.get("{by_day}/weeks")
    expect reports.int_at("weeks.0.days") == 7 and reports.int_at("weeks.1.days") == 2
    for figure in ["fees", "recycling_income", "mixed_kg", "missed"] {
      expect units_at(reports, "weeks.0.total.{figure}")
        == days[..7].sum(played => units_at(played, "total.{figure}"))
      expect units_at(reports, "weeks.1.total.{figure}")
        == days[7..].sum(played => units_at(played, "total.{figure}"))
    }

    // Separating takes 40 seconds a kilogram, which is an hour for 90.
    hundredths = units_at(reports, "weeks.0.total.mixed_kg") / 900
    expect hundredths <= units_at(reports, "weeks.0.total.hours_separating") <= hundredths + 1

    _ = ann.post("{by_week}/days", "")
    expect ann.post("{by_week}/weeks", "").body == reports.json_at("weeks.0")
    expect ann.get("{by_week}/log").body == ann.get("{by_day}/log?day=7").body
  })
}

test "a retry with one key gets the same report, and doesn't play another week" {
  with_server(() => {
    ann = sign_up("ann")
    game = new_game(ann, ward_2)
    _ = ann.post("{game}/days", "")
    keyed = ann.with_header("idempotency-key", "k")
    (first, retry) = (keyed.post("{game}/weeks", ""), keyed.post("{game}/weeks", ""))
    expect first.status() == 201 and retry.status() == 201 and retry.body == first.body
    expect first.int_at("total.missed") == 111 and ann.get(game).int_at("days_played") == 7
  })
}

test "a large ward's year has these first and last reports, which a later plan leaves alone" {
  set_time_limit(120s)
  with_server(() => {
    ann = sign_up("ann")
    game = new_game(ann, `{"seed":91,"size":"large"}`)
    first = ann.post("{game}/weeks", "")
    expect fields_at(first, "total", "collected out missed unloading_trips") == "2606 681 0 97"
    expect fields_at(first, "total", "fees recycling_income hours_separating")
      == "7818.00 7084.40 28.02"
    expect fields_at(first, "neglected_lanes", "size 0 14") == `15 "A1-A2" "B5-C5"`

    for _ in 2..=51 { _ = ann.post("{game}/weeks", "") }
    last = ann.post("{game}/weeks", "")
    expect fields_at(last, "total", "collected out missed sorted_percent served_percent")
      == "2511 624 156 94 76"
    households = json.parse(ann.get("{game}/households").body)
    var bags_waiting = 0
    for household in households.at("households").items() {
      bags_waiting += household.at("bags_waiting").int()
    }

    expect bags_waiting == 26_312

    preview = ann.get("{game}/preview")
    expect preview.status() == 409 and preview.text_at("error") == "year_is_over"
    expect ann.get("{game}/lanes?week=53").status() == 404
    expect send_plan(ann, game, SentPlan { ..plan_of(ann, game), talks: [3] }).status() == 200
    expect ann.get("{game}/weeks").json_at("weeks.51") == last.body
  })
}

test "a game shows the first week whose report met the goal, even after a worse one" {
  with_server(() => {
    ann = sign_up("ann")
    game = new_game(ann, `{"seed":78,"size":"small"}`)  // The inherited plan wins in this ward.
    for week in 1..=16 {
      report = ann.post("{game}/weeks", "")
      is_met = report.int_at("total.sorted_percent") >= 70
        and report.int_at("total.served_percent") >= 90
        and report.int_at("neglected_lanes.size") == 0
      expect report.json_at("meets_goal") == "{is_met}" and is_met == (10 <= week <= 15)
      expect ann.get(game).json_at("goal.met_in_week") == if week < 10 { "null" } else { "10" }
    }

    shown = ann.get(game)
    expect shown.json_at("goal")
      == `{"sorted_percent":70,"served_percent":90,"lane_served_percent":70,"met_in_week":10}`
    expect ann.get("/games").json_at("games.0") == shown.body
  })
}

test "a week that reaches both figures misses the goal if it leaves a lane behind" {
  with_server(() => {
    ann = sign_up("ann")
    game = new_game(ann, ward_2)
    _ = send_plan(ann, game, careless_plan)
    for _ in 0..9 { _ = ann.post("{game}/weeks", "") }
    (report, week) = (ann.post("{game}/weeks", ""), ann.get("{game}/lanes"))
    expect report.int_at("total.sorted_percent") == 74
      and report.int_at("total.served_percent") == 91
    expect report.json_at("neglected_lanes") == `["A2-B2","D2-D3"]`
    expect on_lane(week, "A2-B2", "bags_waiting") == "212"
    expect on_lane(week, "D2-D3", "bags_waiting") == "329"
    expect report.json_at("meets_goal") == "false"
    expect ann.get(game).json_at("goal.met_in_week") == "null"
  })
}

// README.md calls this score good, so change them together.
test "a plan that neglects no lane meets the goal in the same ward" {
  with_server(() => {
    ann = sign_up("ann")
    game = new_game(ann, ward_2)
    _ = send_plan(ann, game, fair_plan)
    for _ in 0..10 {
      expect ann.post("{game}/weeks", "").json_at("neglected_lanes") == "[]"
    }

    expect ann.get(game).int_at("goal.met_in_week") == 10
  })
}
