// How much memory the games may take between them. Play stops well before the memory is full,
// because logging in, listing games and deleting them need some too.
part of state

pub type Room { pub readonly bytes: Size }

// Games get a fifth of the limit, since requests start to fail at three quarters. Their lists have
// spare capacity, so they can take nearly twice what they measure. With a limit of 256 MB, that
// leaves 60 MB for the code and the days' cache, and 40 MB to play a week of the largest game.
pub fn Room.within(memory_limit: Size) -> Room { Room { bytes: memory_limit / 5 } }

// A route has to call this before its write, since a change can't use a port, and the memory limit
// is read through one.
pub fn room_for_games() -> Room {
  Room.within(Size(runtime.read(:memory_limit) else Size.largest()))
}

// Every game has the same key here, so the store keeps one total of their sizes.
pub data GameIndexes { memory: store.Index<Text> }

pub GameIndexes is store.Indexes<(Text, Text), Private<Game>> {
  fn add_keys(edit self, _key: (Text, Text), row: Private<Game>) {
    size = bytes.memory_size(row.read_for_index(@memory)) else panic("a game is plain data")
    @memory.add_amount("all", Size(size))
  }
}

// This goes by the saved games alone. The process's own figure also moves with its caches and with
// each restart, so by that one, deleting a game might make no room.
pub fn State.bytes_of_games(self) -> Size { @games.sum_by(it => it.memory, "all") }

pub fn State.add_game(edit self, player: Str, id: Str, take game: Game, room: Room) {
  taken = @bytes_of_games()
  @games.insert((player, id), Private(player, game))
  @refuse_growth(taken, room)
}

pub fn State.save_game(edit self, player: Str, id: Str, take game: Game, room: Room) {
  claim identical(@games.row((player, id)), some(Private(player, old game)))
  claim @games.differs_only_at(old @games, (player, id))

  taken = @bytes_of_games()
  @games.put((player, id), Private(player, game))
  @refuse_growth(taken, room)
}

// Failing undoes the whole change.
fn State.refuse_growth(self, taken_before: Size, room: Room) {
  if @bytes_of_games() > max(room.bytes, taken_before) {
    fail error.with_client_message(
      error.new(507, "games have filled their share of the memory limit", code: "memory"),
      "The server is full. Delete a game to make room.",
    )
  }
}
