// Deleting a game. It goes at once, and waits in `erasing` while src/clean_up.stet erases its days,
// which are too large for one change.
part of state

const max_days_removed = 7  // by one change

pub data ErasingIndexes { due: store.Due }

pub ErasingIndexes is store.Indexes<(Text, Text), Moment> {
  fn add_keys(edit self, _key: (Text, Text), turn: Moment) { @due.add(turn) }
}

pub fn State.remove_game(edit self, player: Str, id: Str) {
  @games.remove((player, id))
  @erasing.put((player, id), Moment.epoch())  // That's due at once, whatever the clock says.
}

// Deletes one of a removed player's games, and returns false if there are none left.
pub fn State.remove_next_game(edit self, player: Str) -> Bool {
  // A new table won't compile until it's listed here.
  State { games: _, days: _, erasing: _ } = self
  [(_, id)] = @games.all().under(player).limit(1).keys() else return false
  @remove_game(player, id)
  true
}

// Takes one turn at erasing the days of a game in `erasing`.
pub fn State.erase_some_days(edit self, player: Str, id: Str) {
  if @games.has((player, id)) { panic("only a deleted game is being erased") }
  for done, (_, _, number) in @days.all().under((player, id)).limit(max_days_removed).keys() {
    invariant @days.count_in(:all) >= (old @days).count_in(:all) - done

    @days.remove((player, id, number))
  }

  if @days.count_under((player, id)) == 0 {
    @erasing.remove((player, id))
  } else {
    // Turns are taken earliest first, and every game's time starts at the epoch. So this one is
    // still due, but now waits behind the games that have had fewer turns.
    _ = @erasing.update((player, id), turn => { turn += 1ms })
  }
}
