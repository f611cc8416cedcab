// How days, weeks and households are shown to a player, who numbers carts and households from 1.
import format { Flat }
import json { Json }
import ./clock { hour, Seconds, time_text }
import ./game { Day, Game }
import ./habits { Experience }
import ./lanes { LaneDay, LaneTally, LaneWeek, Missed }
import ./morning { Conditions, Weather }
import ./rounds { Outcome, Round }
import ./streets { Place, Streets }
import ./tally { Rupees, Tally }
import ./weeks { leaves_no_lane_behind, Week }

pub type Kilograms = Decimal(3)
pub type Hours = Decimal(2)

fn hours(time: Seconds) -> Hours {
  Hours.from_ratio(time, hour, :half_up) else panic("hundredths of an hour are fewer than seconds")
}

pub data TallyView {
  fees: Rupees,
  recycling_income: Rupees,
  hours_separating: Hours,
  hours_on_rounds: Hours,
  hours_on_unloading_trips: Hours,  // part of the hours on rounds
  unloading_trips: Int,
  metres_walked: Int,
  sorted_kg: Kilograms,
  mixed_kg: Kilograms,
  sorted_percent: Int?,
  collected: Int,
  out: Int,
  missed: Int,
  served_percent: Int?,
  talks: Int,
}

pub TallyView is Json { writes_null = true }

// The figures that the cooperative watches are the sums of these tallies. A hundredth of an hour
// is 36 seconds, so the hours are at most 18 seconds off.
spec fn shows(shown: TallyView, tallies: [Tally]) -> Bool {
  shown.fees == tallies.sum(tally => tally.fees)
    and shown.recycling_income == tallies.sum(tally => tally.recycling_income)
    and -18 <= 36 * shown.hours_separating.units - tallies.sum(tally => tally.separating_time) <= 18
}

pub fn tally_view(tally: Tally) -> TallyView {
  TallyView {
    fees: tally.fees,
    recycling_income: tally.recycling_income,
    hours_separating: hours(tally.separating_time),
    hours_on_rounds: hours(tally.round_time),
    hours_on_unloading_trips: hours(tally.trip_time),
    unloading_trips: tally.trips,
    metres_walked: tally.metres,
    sorted_kg: Kilograms.units(tally.sorted_grams),
    mixed_kg: Kilograms.units(tally.mixed_grams),
    sorted_percent: tally.sorted_percent(),
    collected: tally.collected,
    out: tally.out,
    missed: tally.missed,
    served_percent: tally.served_percent(),
    talks: tally.talks,
  }
}

pub data LaneTallyView {
  collected: Int,
  out: Int,
  missed: Int,
  missed_because: Missed,
  served_percent: Int?,
  talks: Int,
  fees: Rupees,
  sorted_kg: Kilograms,
  mixed_kg: Kilograms,
  sorted_percent: Int?,
  bags_waiting: Int,
}

pub LaneTallyView is Json { writes_null = true }

fn lane_tally_view(tally: LaneTally) -> LaneTallyView {
  LaneTallyView {
    collected: tally.collected,
    out: tally.out,
    missed: tally.missed(),
    missed_because: tally.missed_because,
    served_percent: tally.served_percent(),
    talks: tally.talks,
    fees: tally.fees,
    sorted_kg: Kilograms.units(tally.sorted_grams),
    mixed_kg: Kilograms.units(tally.mixed_grams),
    sorted_percent: tally.sorted_percent(),
    bags_waiting: tally.bags_waiting,
  }
}

pub data MorningView { day: Int, weather: Weather, is_festival: Bool, absent_cart: Int? }
pub MorningView is Json { writes_null = true }

pub fn morning_view(day: Int, conditions: Conditions) -> MorningView {
  Conditions { weather, is_festival, absent_cart } = conditions
  MorningView { day, weather, is_festival, absent_cart: absent_cart.map(cart => cart + 1) }
}

pub data DaySummary is Json { morning: MorningView, total: TallyView }

pub fn day_summary(day: Day) -> DaySummary {
  DaySummary {
    morning: morning_view(day.number, day.conditions),
    total: tally_view(tally.total(day.tallies)),
  }
}

pub data WeekReport {
  week: Int,
  days: Int,
  meets_goal: Bool,
  neglected_lanes: List<Text>?,
  total: TallyView,
  carts: List<TallyView>,
}

pub WeekReport is Json { writes_null = true }

pub fn week_reports(streets: Streets, weeks: [Week]) -> List<WeekReport> {
  claim result.size == weeks.size
  claim every index, report in result {
    report.week == index + 1
      and shows(report.total, weeks[index].carts)
      and report.carts.size == weeks[index].carts.size
      and every cart, tally in weeks[index].carts { shows(report.carts[cart], [tally]) }
  }

  // No report says that the goal was met in a week that neglected a lane.
  claim every index, report in result {
    if report.meets_goal { leaves_no_lane_behind(weeks[index]) }
  }

  List.filled_by(weeks.size, index => WeekReport {
    week: index + 1,
    days: weeks[index].days,
    meets_goal: weeks[index].meets_goal(),
    neglected_lanes: weeks[index].neglected_lanes()
      .map(lanes => lanes.map(lane => streets.lane_name(lane))),
    total: tally_view(tally.total(weeks[index].carts)),
    carts: weeks[index].carts.map(tally_view),
  })
}

pub data WeekLanes is Json { week: Int, days: Int, lanes: List<LaneWeekView> }

pub data LaneWeekView {
  name: Text,
  figures: Flat<LaneTallyView>,
  left_out: List<Int>,
  is_neglected: Bool,
}

// This is none if the week has no lane figures.
pub fn week_lanes(streets: Streets, index: Size, week: Week) -> WeekLanes? {
  lanes = try week.lanes
  WeekLanes {
    week: index + 1,
    days: week.days,
    lanes: List.filled_by(lanes.size, lane => lane_week_view(streets.lane_name(lane), lanes[lane])),
  }
}

fn lane_week_view(name: Str, lane: LaneWeek) -> LaneWeekView {
  LaneWeekView {
    name,
    figures: Flat(lane_tally_view(lane.tally)),
    left_out: lane.left_out.map(household => household + 1),
    is_neglected: lane.is_neglected(),
  }
}

pub data DayLog {
  morning: MorningView,
  total: TallyView,
  carts: List<RoundView>,
  lanes: List<LaneDayView>?,
}

pub DayLog is Json { writes_null = true }

pub data LaneDayView {
  name: Text,
  cart: Int,
  first_knock: Text?,
  last_knock: Text?,
  figures: Flat<LaneTallyView>,
}

pub LaneDayView is Json { writes_null = true }

pub data RoundView {
  cart: Int,
  back_at: Text,
  figures: TallyView,
  trips: List<TripView>,
  visits: List<VisitView>,
}

pub data TripView { from: Text, began: Text, ended: Text, metres: Int, kg: Kilograms }
pub data VisitView { household: Int, at: Text, outcome: Outcome, bags: Int, load_kg: Kilograms }

pub fn day_log(streets: Streets, day: Day) -> DayLog {
  DaySummary { morning, total } = day_summary(day)
  carts = List.filled_by(
    day.rounds.size,
    cart => round_view(streets, cart, day.rounds[cart], day.tallies[cart]),
  )
  lanes = day.lanes.map(lanes => {
    List.filled_by(lanes.size, lane => lane_day_view(streets.lane_name(lane), lanes[lane]))
  })

  DayLog { morning, total, carts, lanes }
}

fn lane_day_view(name: Str, lane: LaneDay) -> LaneDayView {
  LaneDayView {
    name,
    cart: lane.cart + 1,
    first_knock: lane.first_knock.map(time_text),
    last_knock: lane.last_knock.map(time_text),
    figures: Flat(lane_tally_view(lane.tally)),
  }
}

fn round_view(streets: Streets, cart: Size, round: Round, tally: Tally) -> RoundView {
  RoundView {
    cart: cart + 1,
    back_at: time_text(round.ended),
    figures: tally_view(tally),
    trips: round.trips.map(trip => TripView {
      from: place_name(streets, trip.from),
      began: time_text(trip.began),
      ended: time_text(trip.ended),
      metres: trip.metres,
      kg: Kilograms.units(trip.grams),
    }),
    visits: round.visits.map(visit => VisitView {
      household: visit.household + 1,
      at: time_text(visit.at),
      outcome: visit.outcome,
      bags: visit.bags,
      load_kg: Kilograms.units(visit.load),
    }),
  }
}

fn place_name(streets: Streets, place: Place) -> Text {
  match place {
    :corner(corner) => streets.corner_name(corner)
    :along(lane, _) => streets.lane_name(lane)
  }
}

pub data HouseholdView {
  number: Int,
  family: Text,
  lane: Text,
  trust: Int,
  sorting: Int,
  expects: Text?,
  bags_waiting: Int,
  recent_days: List<Text>,  // oldest first
}

pub HouseholdView is Json { writes_null = true }

pub fn household_view(game: Game, index: Size, recent: [Day]) -> HouseholdView {
  (household, habit) = (game.ward.households[index], game.habits[index])
  HouseholdView {
    number: index + 1,
    family: household.family,
    lane: game.ward.streets.lane_name(household.lane),
    trust: habit.trust,
    sorting: habit.sorting,
    expects: habit.expects.map(time_text),
    bags_waiting: game.doorsteps[index].size,
    recent_days: recent.map(day => experience_text(day.experiences[index])),
  }
}

table experience_text(experience: Experience) -> Text {
  :collected(at, false) => "collected {time_text(at)}"
  :collected(at, true)  => "talked {time_text(at)}"
  :out                  => "out"
  :missed               => "missed"
  :away                 => "away"
}

expect hours(5_400) == 1.5 and hours(17) == 0 and hours(18) == 0.01
