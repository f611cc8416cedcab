import random { Rng }
import ./clock { shift_end, shift_start }
import ./lanes { LaneTally, LaneWeek, Missed }
import ./pushcart { Trip }
import ./streets { Place }
import ./views
import ./ward { LaneKind }

// Deals the lanes out at random, so that some carts are overworked and others idle.
fn Game.replan_at_random(edit self, edit rng: Rng) {
  var legs =
    List.filled_by(@ward.streets.lanes.size, lane => Leg { lane, is_backward: rng.below(2) == 0 })
  rng.shuffle(edit legs)
  var walks = List.filled(@ward.size.carts, List<Leg>())
  busy_carts = rng.between(1, walks.size)
  for leg in legs { walks[rng.below(busy_carts)].push(leg) }
  talks = List.filled_by(rng.below(20), _ => Size(rng.below(@habits.size)))
  @replan(walks, talks)
  @arrange_cover(random_cover(walks, edit rng))
}

// Puts most lanes in some cart's cover, either way round. Some are in their own cart's too.
fn random_cover(walks: [List<Leg>], edit rng: Rng) -> List<List<Leg>> {
  var cover = List.filled(walks.size, List<Leg>())
  for cart, walk in walks {
    for leg in walk {
      covering = Leg { lane: leg.lane, is_backward: rng.below(2) == 0 }
      if rng.below(4) > 0 { cover[rng.below(walks.size)].push(covering) }
      if rng.below(4) == 0 { cover[cart].push(leg) }
    }
  }

  for edit legs in cover { rng.shuffle(edit legs) }
  cover
}

// A cart that's at work does its own walk, and then the absent cart's lanes that are in its cover.
fn lanes_to_walk(standing: Plan, cart: Size, absent_cart: Size?) -> List<Leg> {
  if absent_cart == cart { return [] }
  var legs = copy standing.walks[cart]
  for leg in standing.cover_of(cart) {
    if absent_cart == standing.cart_of(leg.lane) { legs.push(leg) }
  }

  legs
}

// Follows a cart as an inspector would, from the day's record and the bags that it delivered. Every
// knock and trip has to be at just the time that the README's rules give, with the right load.
fn inspect_round(ward: Ward, walk: [Leg], round: Round, pace: Int) {
  streets = ward.streets
  shed = streets.transfer_point()
  var places = List<(Place, Int?)>()
  for leg in walk {
    lane = streets.lanes[leg.lane]
    var along: List<(Place, Int?)> = [(:corner(lane.from), none)]
    for index, household in ward.households {
      if household.lane == leg.lane { along.push((:along(leg.lane, household.metres), index)) }
    }

    along.push((:corner(lane.to), none))
    places.append(if leg.is_backward { along.reversed() } else { along })
  }

  var here = shed, time = shift_start, load = 0, visits = 0, metres = 0, trips = List<Trip>()
  for (place, door) in places {
    if time >= shift_end { break }
    time += (streets.distance(here, place) * pace + 99) / 100
    metres += streets.distance(here, place)
    here = place
    household = door else continue
    visit = round.visits[visits]
    visits += 1
    expect visit.household == household and visit.at == time
    time += 45
    bags = round.delivered.filter(bag => bag.household == household)
    for bag in bags {
      if load + bag.wet + bag.dry > 40_000 {
        expect time < shift_end
        both_ways = 2 * streets.distance(here, shed)
        ended = time + (both_ways * pace + 99) / 100 + 300
        trips.push(Trip {
          from: here,
          to: here,
          began: time,
          ended,
          metres: both_ways,
          grams: load,
        })

        time = ended
        metres += both_ways
        load = 0
      }

      load += bag.wet + bag.dry
    }

    expect visit.bags == bags.size and visit.load == load
    if visit.outcome is :talked { time += 240 }
  }

  (began, way_back) = (time, streets.distance(here, shed))
  time += (way_back * pace + 99) / 100
  if load > 0 {
    time += 300
    trips.push(Trip { from: here, to: shed, began, ended: time, metres: way_back, grams: load })
  }

  expect visits == round.visits.size and time == round.ended
  expect trips == round.trips and metres + way_back == round.metres
}

// Checks one household's day, from its side of the door.
fn inspect_household(before: Game, after: Game, day: Day, household: Size) {
  is_here = before.next_morning().waste[household] is not none
  visits = day.rounds.flat_map(round => round.visits.filter(visit => visit.household == household))
  taken = day.rounds.flat_map(round => round.delivered.filter(bag => bag.household == household))
  left = after.doorsteps[household]
  expect visits.size <= 1
  expect (taken + left).map(bag => bag.day)
    == before.doorsteps[household].map(bag => bag.day)
      + if is_here { [Int(day.number)] } else { [] }

  routine = before.ward.households[household].routine
  answered = visits.filter(visit => is_here and routine.is_in_at(visit.at))
  if answered.is_empty() { expect taken.is_empty() }
  expected: Experience = match (is_here, visits.first(), answered.is_empty()) {
    (false, _, _) => :away
    (true, none, _) => :missed
    (true, some(_), true) => :out
    (true, some(visit), false) => if left.is_empty() {
      :collected(visit.at, before.plan.talks.has(household))
    } else {
      :missed
    }
  }

  expect day.experiences[household] == expected
  expect after.habits[household] == before.habits[household].after(expected)
}

// Checks a cart's entry in the books against its own log.
fn inspect_tally(tally: Tally, round: Round) {
  expect tally.collected == round.visits.count(visit => visit.outcome is :collected | :talked)
  expect tally.talks == round.visits.count(visit => visit.outcome is :talked)
  expect tally.out <= round.visits.count(visit => visit.outcome is :nobody_home)
  expect tally.sorted_grams + tally.mixed_grams == round.trips.sum(trip => trip.grams)
}

// Works out a lane's day door by door, from the carts' logs and not from the experiences.
fn inspect_lane(before: Game, after: Game, day: Day, lane: Size) {
  shown = (day.lanes else panic("a new day has lanes"))[lane]
  walkers = List.filled_by(day.rounds.size, cart => Size(cart)).filter(cart => {
    lanes_to_walk(before.plan, cart, day.conditions.absent_cart).any(leg => leg.lane == lane)
  })

  expect walkers.size <= 1 and shown.cart == (walkers.first() else before.plan.cart_of(lane))
  (round, morning) = (day.rounds[shown.cart], before.next_morning())
  var expected = LaneTally {}, knocks = List<Int>()
  for index, household in before.ward.households {
    if household.lane != lane { continue }
    expected.bags_waiting += after.doorsteps[index].size
    for bag in round.delivered.filter(bag => bag.household == index) {
      edit grams = if bag.is_sorted { expected.sorted_grams } else { expected.mixed_grams }
      grams += bag.wet + bag.dry
    }

    visit = round.visits.first_where(visit => visit.household == index)
    if visit is some(knock) { knocks.push(knock.at) }
    if morning.waste[index] is none { continue }
    match visit?.outcome {
      some(:collected) | some(:talked) => {
        expected.collected += 1
        expected.fees += 3
        if before.plan.talks.has(index) { expected.talks += 1 }
      }
      some(:nobody_home) => expected.out += 1
      some(:cart_full) => expected.missed_because.cart_full += 1
      none if day.conditions.absent_cart == shown.cart => expected.missed_because.absent += 1
      none => {
        expect round.ended >= shift_end
        expected.missed_because.not_reached += 1
      }
    }
  }

  expect shown.tally == expected
  expect shown.first_knock == knocks.min() and shown.last_knock == knocks.max()
}

fn play_inspected_day(edit game: Game) {
  before = game
  day = game.play_day()
  expect game.plan == before.plan
  lanes = day.lanes else panic("a new day has lanes")
  for cart, round in day.rounds {
    walk = lanes_to_walk(game.plan, cart, day.conditions.absent_cart)
    inspect_round(game.ward, walk, round, if day.conditions.weather is :rain { 200 } else { 150 })
    inspect_tally(day.tallies[cart], round)
    expect day.tallies[cart].missed
      == lanes.filter(lane => lane.cart == cart).sum(lane => lane.tally.missed())
  }

  for household in 0..game.habits.size { inspect_household(before, game, day, household) }
  for lane in 0..game.ward.streets.lanes.size { inspect_lane(before, game, day, lane) }

  // The books count each household that was here once, and charge those whose doorsteps are clear.
  books = tally.total(day.tallies)
  here = List.filled_by(game.habits.size, i => i).filter(i => day.experiences[i] is not :away)
  expect books.collected + books.out + books.missed == here.size
  expect books.fees.units == 300 * here.count(household => game.doorsteps[household].is_empty())
}

test "every day passes inspection, whatever the plan" (seed: Seed) {
  var game = Game(seed, :small), rng = random.new(seed)
  for _ in 0..12 {
    if rng.below(4) == 0 { game.replan_at_random(edit rng) }
    play_inspected_day(edit game)
  }
}

// Absences are rare, so this looks from `seed` on for a ward that has one on its first day.
fn game_with_absence(seed: Seed, size: WardSize) -> Game {
  var next = seed
  while Morning.of(Ward.invent(next, size), 1).conditions.absent_cart is none { next = next +% 1 }
  Game(next, size)
}

test "a day with an absent collector passes inspection, whatever the cover" (
  seed: Seed,
  size: WardSize,
) {
  var game = game_with_absence(seed, size), rng = random.new(seed)
  if rng.below(2) == 0 {
    game.replan_at_random(edit rng)
  } else {
    game.arrange_cover(random_cover(game.plan.walks, edit rng))
  }

  play_inspected_day(edit game)
}

test "cover changes nothing with nobody absent, and empty cover never does" (seed: Seed) {
  var game = game_with_absence(seed, :small), rng = random.new(seed)
  for _ in 0..4 {
    game.replan_at_random(edit rng)
    var bare = copy game
    bare.replan(game.plan.walks, game.plan.talks)
    if game.next_morning().conditions.absent_cart is not none { game.arrange_cover([[], []]) }

    expect game.play_day() == bare.play_day()
    expect Game { ..game, plan: bare.plan } == bare
  }
}

// Works out a lane's week afresh, from the records of its days so far.
fn inspect_lane_week(ward: Ward, days: [Day], lane: Size, shown: LaneWeek) {
  tallies = days.map(day => (day.lanes else panic("a new day has lanes"))[lane].tally)
  expect shown.tally == LaneTally {
    collected: tallies.sum(tally => tally.collected),
    out: tallies.sum(tally => tally.out),
    missed_because: Missed {
      absent: tallies.sum(tally => tally.missed_because.absent),
      not_reached: tallies.sum(tally => tally.missed_because.not_reached),
      cart_full: tallies.sum(tally => tally.missed_because.cart_full),
    },
    talks: tallies.sum(tally => tally.talks),
    sorted_grams: tallies.sum(tally => tally.sorted_grams),
    mixed_grams: tallies.sum(tally => tally.mixed_grams),
    fees: tallies.sum(tally => tally.fees),
    bags_waiting: tallies[tallies.size - 1].bags_waiting,
  }

  var left_out = List<Size>(), due = 0, collected = 0
  for index, household in ward.households {
    if household.lane != lane { continue }
    its_due = days.count(day => day.experiences[index] is not :away)
    its_collected = days.count(day => day.experiences[index] is :collected(_, _))
    if its_due > 0 and its_collected == 0 { left_out.push(index) }
    due += its_due
    collected += its_collected
  }

  expect shown.left_out == left_out
  expect shown.is_neglected() == (not left_out.is_empty() or 10 * collected < 7 * due)
}

test "a week's lanes agree with its days so far, whatever the plan" (seed: Seed) {
  var game = Game(seed, :small), rng = random.new(seed), days = List<Day>()
  for _ in 0..16 {
    if rng.below(4) == 0 { game.replan_at_random(edit rng) }
    days.push(game.play_day())
    for index, week in game.weeks() {
      lanes = week.lanes else panic("a new week has lanes")
      expect lanes.size == game.ward.streets.lanes.size
      for lane, shown in lanes {
        inspect_lane_week(game.ward, days[7 * index..].first_items(7), lane, shown)
      }
    }
  }
}

test "a game doesn't follow from one whose lanes it has changed without a day in their week" {
  var earlier = Game(7, :small)
  for _ in 0..8 { _ = earlier.play_day() }
  var later = copy earlier
  _ = later.play_day()
  expect later.follows(earlier)
  expect not Game { ..earlier, lane_books: later.lane_books }.follows(earlier)

  var lane_books = copy later.lane_books
  lane_books[0][0].tally.out += 1
  expect not Game { ..later, lane_books }.follows(earlier)
}

test "a game doesn't follow from one whose ward, books, habits or bags it has lost" {
  var earlier = Game(7, :small)
  _ = earlier.play_day()
  var later = copy earlier
  _ = later.play_day()
  expect earlier.follows(earlier) and later.follows(earlier) and not earlier.follows(later)

  fresh = Game(7, :small)
  expect not Game { ..earlier, habits: fresh.habits }.follows(earlier)
  expect not Game { ..earlier, doorsteps: fresh.doorsteps }.follows(earlier)
  expect not Game { ..later, books: later.books.reversed() }.follows(earlier)
  expect not Game { ..later, ward: Ward { ..later.ward, seed: 8 } }.follows(earlier)
}

// Plays some days, and returns the game as it would be read if they'd been saved without lanes.
fn saved_before_lanes(take game: Game, days: Int) -> Game {
  for _ in 0..days { _ = game.play_day() }
  Game { ..game, lane_books: Map() }
}

test "an old game has lane figures from the first week that it plays whole" {
  old_days = each(0, 1, 6, 7, 8)
  var game = saved_before_lanes(Game(7, :small), old_days), fresh = Game(7, :small)
  for _ in old_days..21 { expect game.play_day().lanes is not none }
  for _ in 0..21 { _ = fresh.play_day() }
  expect game.weeks() == List.filled_by(3, index => {
    week = fresh.weeks()[index]
    if 7 * index < old_days { Week { ..week, lanes: none } } else { week }
  })
}

test "an old game keeps its win, and its later weeks have the new goal" {
  var game = Game(2, :small)
  legs = plan.legs_by_name(game.ward.streets)
  walks = [
    "C2-B2 A2-A3 A3-B3 B3-B2 B2-A2 A2-A1 A1-B1 B1-B2",
    "D1-D2 C3-B3 C3-C2 C2-C1 C1-D1 D2-D3 D3-C3",
  ]
  game.replan(walks.map(walk => walk.words().map(name => legs[name])), [])
  game = saved_before_lanes(game, 72)
  expect game.weeks().find_where(week => week.meets_goal()) == 9
  for _ in 72..84 { expect game.play_day().lanes is not none }

  (streets, weeks) = (game.ward.streets, game.weeks())
  [.., eleventh, twelfth] = views.week_reports(streets, weeks) else panic("12 weeks were played")
  expect eleventh.meets_goal and eleventh.neglected_lanes is none
  expect views.week_lanes(streets, 10, weeks[10]) is none
  expect twelfth.total.sorted_percent == 86 and twelfth.total.served_percent == 91
  expect not twelfth.meets_goal and twelfth.neglected_lanes == ["A2-B2", "D2-D3"]
  neglected = (weeks[11].lanes else panic("week 12 has lanes")).filter(lane => lane.is_neglected())
  expect neglected.map(lane => lane.tally.bags_waiting) == [281, 398]
  expect weeks.find_where(week => week.meets_goal()) == 9
}

test "a game ends after 52 weeks" {
  var game = Game(7, :small)
  for number in 1..=364 { expect game.play_day().number == number }
  expect game.is_over()
  expect game.play_day() fails YearIsOver {}
}

// Shares each kind of lane among the carts, west to east, and walks the chawls first and the
// bazaars last. Each cart talks to the households whose sorting is furthest behind their trust.
fn Game.replan_with_care(edit self) {
  west_to_east = Plan.inherited(@ward).walks.flat_map(walk => walk.map(leg => leg.lane))
  carts = @ward.size.carts
  walks = List.filled_by(carts, cart => [LaneKind.chawl, :wada, :bazaar].flat_map(kind => {
    lanes = west_to_east.filter(lane => @ward.lane_kinds[lane] == kind)
    plan.nearest_first(
      @ward.streets,
      lanes[lanes.size * cart / carts..lanes.size * (cart + 1) / carts],
    )
  }))

  talks = walks.flat_map(walk => {
    households = walk.flat_map(leg => @ward.households_on(leg.lane))
    copy households.sorted_by(index => @habits[index].sorting - @habits[index].trust).first_items(5)
  })

  @replan(walks, talks)
}

// Tries the next day with each of the slowest cart's lanes moved to the end of the quickest's walk,
// and keeps the walks that make the most collections.
fn Game.relieve_slowest_cart(edit self) {
  rounds = @preview(@plan.walks).rounds
  quickest = rounds.find_min_by(round => round.ended) else panic("a ward has carts")
  slowest = rounds.find_max_by(round => round.ended) else panic("a ward has carts")
  choices = [@plan.walks] + List.filled_by(@plan.walks[slowest].size, at => {
    var walks = copy @plan.walks
    leg = walks[slowest].remove(at)
    walks[quickest].push(leg)
    walks
  })

  best = choices.max_by(walks => tally.total(@preview(walks).tallies).collected)
  @replan(best else panic("the standing walks are a choice"), @plan.talks)
}

fn Game.preview(self, walks: List<List<Leg>>) -> Day {
  var trial = copy self
  trial.replan(walks, @plan.talks)
  trial.play_day()
}

fn goal_week(seed: Seed, is_careful: Bool) -> Int? {
  var game = Game(seed, :medium)
  for _ in 0..12 {
    if is_careful {
      game.replan_with_care()
      game.relieve_slowest_cart()
    }

    for _ in 0..7 { _ = game.play_day() }
  }

  game.weeks().find_where(week => week.meets_goal()).map(index => index + 1)
}

test "a careful coordinator meets the goal in two months or so, and an idle one doesn't" {
  seed = each(Seed(1), 2, 3, 4, 5)
  expect goal_week(seed, is_careful: true) is some(week) and 5 <= week <= 10
  expect goal_week(seed, is_careful: false) is none
}
