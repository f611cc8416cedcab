// These tests break each rule in `State.rules` on purpose. The routes never do, so nothing else
// would notice if a rule were weakened or removed.

const sample = Game(1, :small)

fn first_day() -> Day {
  var game = Game(1, :small)
  game.play_day() catch _ { panic("a new game isn't over") }
}

// The first rule that `player` breaks by making this edit to a State in which Ann has played one
// day of one game. A bad edit often breaks several, so a test has to say which it expects.
fn refusal(player: Str, make_edit: fn(edit State)) -> Text? {
  var before = State {}
  save_play(edit before, "ann", sample, 1)
  refusal_from(before, player, make_edit)
}

fn refusal_from(before: State, player: Str, make_edit: fn(edit State)) -> Text? {
  var after = copy before, tx = saved_state.fake_tx(player, Moment.epoch())
  make_edit(edit after)
  saved_state.run_rules(before, after, edit tx)
  tx.broken_rule.map(rule => "{rule.text()}")
}

fn is_allowed(player: Str, make_edit: fn(edit State)) -> Bool { refusal(player, make_edit) is none }

fn add_game(edit state: State, player: Str, number: Int) {
  state.games.put((player, "{number}"), Private(player, sample))
}

fn add_day(edit state: State, player: Str, number: Int) {
  state.days.put((player, "0", number), Private(player, first_day()))
}

fn put_game(edit state: State, game: Game) { state.games.put(("ann", "0"), Private("ann", game)) }

fn played_on(take game: Game, count: Size) -> Game {
  for _ in 0..count {
    _ = game.play_day() catch _ { panic("the year isn't over") }
  }

  game
}

// Plays on from `game`, and saves that as the player's game "0", with the new days' records.
fn save_play(edit state: State, player: Str, take game: Game, count: Size) {
  for _ in 0..count {
    day = game.play_day() catch _ { panic("the year isn't over") }
    state.days.put((player, "0", day.number), Private(player, day))
  }

  state.games.put((player, "0"), Private(player, game))
}

fn with_talks(take game: Game) -> Game {
  game.replan(game.plan.walks, [0, 1, 2]) catch _ { panic("only the talks are new") }
  game
}

test "a player can change only their own games" {
  rule = "a player can change only their own games"
  expect is_allowed("ann", state => state.remove_game("ann", "0"))
  expect refusal("bo", state => state.remove_game("ann", "0")) == rule
  expect refusal("bo", state => add_game(edit state, "ann", 1)) == rule
  expect refusal("bo", state => state.games.insert(("bo", "1"), Private("ann", sample))) == rule
  expect refusal("bo", state => add_day(edit state, "ann", 2)) == rule
  expect refusal("bo", state => state.erasing.put(("ann", "1"), Moment.epoch())) == rule
  expect refusal("bo", state => state.days.insert(("bo", "0", 1), Private("ann", first_day())))
    == rule
}

test "a played day stands for as long as its game does" {
  rule = "a played day stands for as long as its game does"
  other = Private("ann", Day { ..first_day(), experiences: [] })
  expect is_allowed("ann", state => save_play(edit state, "ann", played_on(sample, 1), 1))
  expect refusal("ann", state => state.days.put(("ann", "0", 1), other)) == rule
  expect refusal("ann", state => state.days.remove(("ann", "0", 1))) == rule
}

test "a change deletes at most one game, even if it adds others" {
  var before = State {}
  for number in 0..3 { add_game(edit before, "ann", number) }
  (deleted, added) = (each(0..=3), each(0..=2))
  refused = refusal_from(before, "ann", state => {
    for number in 0..deleted { state.remove_game("ann", "{number}") }
    for number in 0..added { add_game(edit state, "ann", 3 + number) }
  })

  expect if deleted <= 1 { refused is none } else { refused == "a change deletes at most one game" }
}

test "a change removes at most a week of days" {
  played = each(0, 1, 7, 8, 30)
  var before = State {}
  save_play(edit before, "ann", sample, played)
  refused = refusal_from(before, "ann", state => {
    state.remove_game("ann", "0")
    _ = state.days.remove_range(:under(("ann", "0")))
  })

  expect if played <= 7 {
    refused is none
  } else {
    refused == "a change removes at most a week of days"
  }
}

test "a game of any length can be deleted and erased within the rules, and harms no other" {
  var state = State {}
  days = each(0, 1, 7, 8, 364)
  save_play(edit state, "ann", sample, days)
  save_play(edit state, "ann0", sample, 1)
  add_game(edit state, "ann", 1)
  state.days.put(("ann", "00", 1), Private("ann", first_day()))
  expect refusal_from(state, "ann", next => next.remove_game("ann", "0")) is none
  state.remove_game("ann", "0")
  for _ in 0..max(days.ceil_div(7), 1) {
    expect state.erasing.all().keys() == [("ann", "0")]
    expect refusal_from(state, "ann", next => next.erase_some_days("ann", "0")) is none
    state.erase_some_days("ann", "0")
  }

  expect state.erasing.size() == 0 and state.games.all().keys() == [("ann", "1"), ("ann0", "0")]
  expect state.days.all().keys() == [("ann", "00", 1), ("ann0", "0", 1)]
}

test "a saved game can be replanned and played on" {
  saved = played_on(sample, 1)
  expect is_allowed("ann", state => put_game(edit state, with_talks(saved)))
  expect is_allowed("ann", state => save_play(edit state, "ann", saved, each(1, 6)))
}

test "an older game, a fresh one or one with another past can't take a saved game's place" {
  rule = "a saved game only goes forward"
  other = each(
    sample,
    Game(2, :small),
    played_on(Game(2, :small), 2),
    played_on(with_talks(sample), 1),
    played_on(with_talks(sample), 2),
  )
  expect refusal("ann", state => put_game(edit state, other)) == rule

  // Deleting it first, in the same change, makes no difference.
  expect refusal("ann", state => {
    state.games.remove(("ann", "0"))
    put_game(edit state, other)
  }) == rule
}

test "a record is added only with its day" {
  rule = "a record is added only with its day"
  expect refusal("ann", state => add_day(edit state, "ann", each(0, 2))) == rule
  expect refusal("bo", state => add_day(edit state, "bo", 1)) == rule
  expect refusal("ann", state => {
    save_play(edit state, "ann", played_on(sample, 1), 1)
    add_day(edit state, "ann", 3)
  }) == rule
}

// Ann has deleted her game of this many days, and none of them has been erased yet.
fn after_deleting(days: Size) -> State {
  var state = State {}
  save_play(edit state, "ann", sample, days)
  state.remove_game("ann", "0")
  state
}

test "a deleted game is listed until its days are erased" {
  rule = "a deleted game is listed until its days are erased"
  expect refusal("ann", state => state.games.remove(("ann", "0"))) == rule
  expect refusal_from(after_deleting(1), "ann", state => state.erasing.remove(("ann", "0"))) == rule
  expect refusal_from(after_deleting(0), "ann", state => state.erasing.remove(("ann", "0"))) is none
}

test "only a deleted game is being erased" {
  rule = "only a deleted game is being erased"
  expect refusal("ann", state => state.erasing.put(("ann", "0"), Moment.epoch())) == rule
  expect refusal_from(after_deleting(1), "ann", state => put_game(edit state, sample)) == rule
}

test "a new game has no days played" {
  rule = "a saved game only goes forward"
  expect is_allowed("bo", state => save_play(edit state, "bo", sample, 0))
  expect refusal("bo", state => save_play(edit state, "bo", sample, 1)) == rule
}

test "a player has at most 20 games" {
  rule = "You have too many games. Delete one first."
  expect is_allowed("ann", state => for i in 1..20 { add_game(edit state, "ann", i) })
  expect refusal("ann", state => for i in 1..21 { add_game(edit state, "ann", i) }) == rule
}

test "a removed player's games are deleted, and nobody else's are" {
  var state = State {}
  for player in ["ann", "bo"] {
    add_game(edit state, player, 0)
    add_day(edit state, player, 1)
  }

  add_game(edit state, "ann", 1)
  expect List.filled_by(3, _ => state.remove_next_game("ann")) == [true, true, false]
  for (player, id) in state.erasing.all().keys() { state.erase_some_days(player, id) }
  expect state.games.all().keys() == [("bo", "0")] and state.days.all().keys() == [("bo", "0", 1)]
}

type Slot = Int where 0 <= it <= 2
type Step = start(Slot) | play(Slot) | replan(Slot) | delete(Slot)

fn saved_game(state: State, id: Str) -> Game? {
  viewer = access.writer_for(saved_state.fake_tx("ann", Moment.epoch()))
  access.game(state, viewer, id) catch _ { return none }
}

fn bytes_of(game: Game?) -> Int {
  bytes.memory_size(game else return 0) else panic("a game is plain data")
}

// The room is for one new game, and up to 64 KB more.
test "a game is saved just if it fits, and deleting one gives back all that it took" (
  steps: List<Step>,
  spare: u16,
) {
  room = Room.within(Size(5 * (bytes_of(sample) + spare)))
  var state = State {}, taken = 0
  for step in steps {
    (:start(slot) | :play(slot) | :replan(slot) | :delete(slot)) = step
    (id, was) = ("{slot}", saved_game(state, "{slot}"))
    now: Game? = match step {
      :start(_) => if was is none { sample } else { continue }
      :play(_) => played_on(was else continue, 1)
      :replan(_) => with_talks(was else continue)
      :delete(_) => none
    }

    wanted = taken - bytes_of(was) + bytes_of(now)
    var next = copy state
    is_saved = {
      match now {
        none => next.remove_game("ann", id)
        some(game) if was is none => next.add_game("ann", id, game, room)
        some(game) => next.save_game("ann", id, game, room)
      }

      true
    } catch error.Error { status: 507, .. } {
      false
    }

    expect is_saved == (wanted <= room.bytes)
    if is_saved {
      state = next
      taken = wanted
    }

    expect state.bytes_of_games() == taken
  }
}

test "games that are already over the room can shrink, but not grow" {
  var state = State {}
  put_game(edit state, with_talks(sample))
  state.save_game("ann", "0", sample, Room.within(0))
  expect state.save_game("ann", "0", with_talks(sample), Room.within(0)) fails error.Error {
    status: 507,
    ..,
  }
}
