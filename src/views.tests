// The samples here have a different number in every field, so that showing one in another's place
// can't go unnoticed.
import ./clock { minute }
import ./pushcart { Trip }
import ./rounds { Visit }
import ./streets { Lane }

const busy = Tally {
  collected: 30,
  out: 6,
  missed: 4,
  talks: 2,
  sorted_grams: 12_345,
  mixed_grams: 37_035,
  fees: 90,
  recycling_income: 123.45,
  separating_time: 30 * minute,
  round_time: 195 * minute,
  trips: 3,
  trip_time: 66 * minute,
  metres: 2_750,
}

const quiet = Tally { collected: 1, sorted_grams: 800, fees: 3, round_time: 12 * minute }

const busy_lane = LaneTally {
  collected: 30,
  out: 4,
  missed_because: Missed { absent: 3, not_reached: 2, cart_full: 1 },
  talks: 5,
  sorted_grams: 12_345,
  mixed_grams: 37_035,
  fees: 90,
  bags_waiting: 17,
}

test "each figure is shown under its own name, in its own unit" {
  expect json.encode(tally_view(busy))
    == `{"fees":90.00,"recycling_income":123.45,"hours_separating":0.50,"hours_on_rounds":3.25,`
      + `"hours_on_unloading_trips":1.10,"unloading_trips":3,"metres_walked":2750,`
      + `"sorted_kg":12.345,"mixed_kg":37.035,"sorted_percent":25,`
      + `"collected":30,"out":6,"missed":4,"served_percent":75,"talks":2}`
}

test "an idle cart's percentages are null, and not 0 or left out" {
  shown = json.encode(tally_view(Tally {}))
  expect shown.contains(`"sorted_percent":null`) and shown.contains(`"served_percent":null`)
}

test "a morning numbers its absent cart from 1" {
  wet = Conditions { weather: :rain, is_festival: false, absent_cart: 0 }
  expect json.encode(morning_view(9, wet))
    == `{"day":9,"weather":"rain","is_festival":false,"absent_cart":1}`

  festive = Conditions { weather: :dry, is_festival: true, absent_cart: none }
  expect json.encode(morning_view(10, festive))
    == `{"day":10,"weather":"dry","is_festival":true,"absent_cart":null}`
}

fn at(hours: Int, minutes: Int) -> Seconds { hours * 3_600 + minutes * 60 }

const two_lanes =
  Streets(3, 1, [Lane { from: 0, to: 1, metres: 100 }, Lane { from: 1, to: 2, metres: 100 }], 0)

fn sample_day() -> Day {
  door = Place.along(1, 50)
  first = Round {
    visits: [
      Visit { household: 4, at: at(7, 3) + 59, outcome: :talked, bags: 2, load: 3_500 },
      Visit { household: 0, at: at(7, 9), outcome: :nobody_home, bags: 0, load: 3_500 },
      Visit { household: 8, at: at(10, 41), outcome: :cart_full, bags: 7, load: 39_001 },
    ],
    trips: [
      Trip {
        from: door,
        to: door,
        began: at(10, 42),
        ended: at(11, 1),
        metres: 300,
        grams: 38_250,
      },
      Trip {
        from: :corner(2),
        to: :corner(0),
        began: at(11, 2),
        ended: at(11, 14),
        metres: 200,
        grams: 39_001,
      },
    ],
    delivered: [],
    metres: 700,
    ended: at(11, 14),
  }

  visit = Visit { household: 2, at: at(7, 1), outcome: :collected, bags: 1, load: 800 }
  Day {
    number: 12,
    conditions: Conditions { weather: :rain, is_festival: true, absent_cart: 2 },
    rounds: [
      first,
      Round { visits: [visit], trips: [], delivered: [], metres: 40, ended: at(7, 12) },
    ],
    experiences: [],
    tallies: [busy, quiet],
    lanes: [
      LaneDay { cart: 1, first_knock: at(7, 3) + 59, last_knock: at(10, 41), tally: busy_lane },
      LaneDay { cart: 2, first_knock: none, last_knock: none, tally: LaneTally {} },
    ],
  }
}

test "a log shows each lane's figures under their own names, and null for what it hasn't got" {
  expect json.encode(day_log(two_lanes, sample_day()).lanes)
    == `[{"name":"A1-B1","cart":2,"first_knock":"07:03","last_knock":"10:41",`
      + `"collected":30,"out":4,"missed":6,`
      + `"missed_because":{"absent":3,"not_reached":2,"cart_full":1},"served_percent":75,`
      + `"talks":5,"fees":90.00,"sorted_kg":12.345,"mixed_kg":37.035,"sorted_percent":25,`
      + `"bags_waiting":17},`
      + `{"name":"B1-C1","cart":3,"first_knock":null,"last_knock":null,`
      + `"collected":0,"out":0,"missed":0,`
      + `"missed_because":{"absent":0,"not_reached":0,"cart_full":0},"served_percent":null,`
      + `"talks":0,"fees":0.00,"sorted_kg":0.000,"mixed_kg":0.000,"sorted_percent":null,`
      + `"bags_waiting":0}]`

  old_day = Day { ..sample_day(), lanes: none }
  expect json.encode(day_log(two_lanes, old_day)).ends_with(`"lanes":null}`)
}

test "a log shows each cart's own trips and knocks" {
  log = day_log(two_lanes, sample_day())
  (carts, sent) = (log.carts, json.parse(json.encode(log)))
  expect carts.map(cart => (cart.cart, cart.back_at)) == [(1, "11:14"), (2, "07:12")]
  expect carts.map(cart => cart.figures) == [tally_view(busy), tally_view(quiet)]
  expect sent.at("carts").item(0).at("trips").json()
    == `[{"from":"B1-C1","began":"10:42","ended":"11:01","metres":300,"kg":38.250},`
      + `{"from":"C1","began":"11:02","ended":"11:14","metres":200,"kg":39.001}]`

  expect sent.at("carts").item(0).at("visits").json()
    == `[{"household":5,"at":"07:03","outcome":"talked","bags":2,"load_kg":3.500},`
      + `{"household":1,"at":"07:09","outcome":"nobody_home","bags":0,"load_kg":3.500},`
      + `{"household":9,"at":"10:41","outcome":"cart_full","bags":7,"load_kg":39.001}]`

  expect carts[1].trips.is_empty() and carts[1].visits.map(visit => visit.household) == [3]
}

test "a day's summary and its log show its own morning, and the total of all its carts" {
  (summary, log) = (day_summary(sample_day()), day_log(two_lanes, sample_day()))
  expect summary.morning
    == MorningView { day: 12, weather: :rain, is_festival: true, absent_cart: 3 }
  expect summary.total.fees == 93 and summary.total.hours_on_rounds == 3.45
  expect summary.total == tally_view(tally.total([busy, quiet]))
  expect log.morning == summary.morning and log.total == summary.total
}

test "weeks are numbered from 1, and each shows its own carts, total and goal" {
  weeks = [
    Week { days: 7, carts: [busy, quiet], lanes: none },
    Week { days: 7, carts: [quiet, quiet], lanes: none },
    Week { days: 2, carts: [quiet, Tally {}], lanes: none },
  ]

  reports = week_reports(two_lanes, weeks)
  expect reports.map(
    report => (report.week, report.days, report.meets_goal, report.total.collected)
  ) == [(1, 7, false, 31), (2, 7, true, 2), (3, 2, false, 1)]
  expect reports[0].carts == [tally_view(busy), tally_view(quiet)]
  expect reports[2].carts == [tally_view(quiet), tally_view(Tally {})]
}

test "a report names its neglected lanes, and has null if its week has no lane figures" {
  (fine, neglected) = (LaneWeek { tally: busy_lane }, LaneWeek { left_out: [3] })
  reports = week_reports(two_lanes, [
    Week { days: 7, carts: [quiet], lanes: none },
    Week { days: 7, carts: [quiet], lanes: [fine, fine] },
    Week { days: 7, carts: [quiet], lanes: [fine, neglected] },
    Week { days: 2, carts: [quiet], lanes: [neglected, neglected] },
  ])

  expect reports.map(report => report.meets_goal) == [true, true, false, false]
  expect reports.map(report => copy json.parse(json.encode(report)).at("neglected_lanes").json())
    == ["null", "[]", `["B1-C1"]`, `["A1-B1","B1-C1"]`]
}

test experience_text {
  :collected(at(7, 5), false)  => "collected 07:05"
  :collected(at(10, 30), true) => "talked 10:30"
  :out                         => "out"
  :missed                      => "missed"
  :away                        => "away"
}

test "each household is shown with its own habit, bags and days" {
  var game = Game(7, :small)
  days = List.filled_by(3, _ => game.play_day())
  for index, habit in game.habits {
    (household, shown) = (game.ward.households[index], household_view(game, index, days))
    expect shown.number == index + 1 and shown.family == household.family
    expect shown.lane == game.ward.streets.lane_name(household.lane)
    expect shown.trust == habit.trust and shown.sorting == habit.sorting
    expect shown.expects == habit.expects.map(time_text)
    expect shown.bags_waiting == game.doorsteps[index].size
    expect shown.recent_days == days.map(day => experience_text(day.experiences[index]))
  }

  // The cart passes the first household before it opens, so it has never been served.
  expect json.encode(household_view(game, 0, days))
    == `{"number":1,"family":"Shaikh","lane":"A1-B1","trust":26,"sorting":10,"expects":null,`
      + `"bags_waiting":3,"recent_days":["out","out","out"]}`
}
