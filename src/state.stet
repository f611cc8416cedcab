// The stored data. Its parts have the rules that every change follows, the room that games may
// take, and how a deleted game is erased.
part state/erasing, state/room, state/rules

import bytes
import error
import runtime
import server/private_rows { Private }
import server/saved_state { Tx }
import server/store
import ./access { Viewer }
import ./game { Day, Game }
import ./played { play_days }

// A game's key is its player and its id, and a day's key adds its number. The days' records are
// large and seldom read, so they aren't kept in memory. `erasing` has the deleted games whose days
// are still to be erased, each with the time of its next turn.
pub type State {
  // Other modules can only save a game through the methods that keep it within the room.
  pub readonly games: store.Table<(Text, Text), Private<Game>, store.InMemory, GameIndexes> =
    store.Table(),
  pub days: store.Table<(Text, Text, Int), Private<Day>, store.OnDisk> = store.Table(),
  pub erasing: store.Table<(Text, Text), Moment, store.InMemory, ErasingIndexes> = store.Table(),
}

pub State is store.Tables

pub const database = saved_state.Database<State>.new()
