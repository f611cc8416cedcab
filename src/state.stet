// The stored data, and the rules that every change to it follows.
part state/erasing, state/room

import bytes
import error
import runtime
import server/private_rows { Private }
import server/saved_state { Tx }
import server/store
import ./access { Viewer }
import ./game { Day, Game }
import ./played { play_days }

// A game's key is its player and its id, and a day's key adds its number. The days' records are
// large and seldom read, so they aren't kept in memory. `erasing` has the deleted games whose days
// are still to be erased, each with the time of its next turn.
pub type State {
  // Other modules can only save a game through the methods that keep it within the room.
  pub readonly games: store.Table<(Text, Text), Private<Game>, store.InMemory, GameIndexes> =
    store.Table(),
  pub days: store.Table<(Text, Text, Int), Private<Day>, store.OnDisk> = store.Table(),
  pub erasing: store.Table<(Text, Text), Moment, store.InMemory, ErasingIndexes> = store.Table(),
}

pub State is store.Tables

pub const database = saved_state.Database<State>.new()

const max_games = 20

pub State is saved_state.Stored {
  keeps_members = true

  fn rules(before: State, after: State, edit tx: Tx) {
    State { games, days, erasing } = after  // A new table won't compile until it's listed here.

    own_games = games.all_changes(before.games, ((player, _), _, row) => is_own(tx, player, row))
    own_days = days.all_changes(before.days, ((player, _, _), _, row) => is_own(tx, player, row))
    own_erasing = erasing.all_changes(before.erasing, ((player, _), _, _) => player == tx.user_id)
    kept_own = tx.keeps_rule(
      "a player can change only their own games",
      own_games and own_days and own_erasing,
    )
    proved require kept_own

    history_stands = days.all_changes(
      before.days,
      ((player, id, _), was, _) => was is none or not games.has((player, id)),
    )
    kept_history_stands =
      tx.keeps_rule("a played day stands for as long as its game does", history_stands)
    proved require kept_history_stands

    // A change holds every row that it removes in memory, and a game can take 10 MB.
    one_at_most = games.all_changes(
      before.games,
      (key, _, now) => now is not none
        or games.all_changes(before.games, (other, _, its) => its is not none or other == key),
    )
    kept_one_at_most = tx.keeps_rule("a change deletes at most one game", one_at_most)
    proved require kept_one_at_most

    viewer = access.writer_for(tx)
    go_forward = games.all_changes(before.games, (_, was, now) => goes_forward(viewer, was, now))
    kept_forward = tx.keeps_rule("a saved game only goes forward", go_forward)
    proved require kept_forward

    no_stray_days = days.all_changes(
      before.days,
      ((player, id, number), was, _) => was is not none
        or before.days_played(viewer, (player, id))
          < number
          <= after.days_played(viewer, (player, id)),
    )
    tx.guard_rule("a record is added only with its day", no_stray_days)

    // This one is only proved, since checking it would play each day twice.
    proved require tx.skips_proof or new_days_were_played(viewer, before, after)

    // A game's days can take 20 MB, which is too much for one change on a full server.
    few_days = before.days.size() - days.size() <= max_days_removed
    kept_few_days = tx.keeps_rule("a change removes at most a week of days", few_days)
    proved require kept_few_days

    is_listed =
      games.all_changes(before.games, (key, _, now) => now is not none or erasing.has(key))
    stays_listed = erasing.all_changes(
      before.erasing,
      (key, _, now) => now is not none or days.count_under(key) == 0,
    )
    kept_listed = tx.keeps_rule(
      "a deleted game is listed until its days are erased",
      is_listed and stays_listed,
    )
    proved require kept_listed

    tx.guard_rule(
      "only a deleted game is being erased",
      erasing.all_changes(before.erasing, (key, _, now) => now is none or not games.has(key))
        and (erasing.size() == 0  // This spares most changes a copy of their game.
          or games.all_changes(before.games, (key, _, now) => now is none or not erasing.has(key))),
    )

    tx.guard_rule(
      "a player's games are within the quota",
      games.count_under(tx.user_id) <= max(max_games, before.games.count_under(tx.user_id)),
      message: "You have too many games. Delete one first.",
    )
  }
}

// Whether a changed row is filed under whoever made the change, and only they can read it.
fn is_own<T>(tx: Tx, player: Str, row: Private<T>?) -> Bool {
  player == tx.user_id and (row is none or row?.owner == player)
}

// This is 0 if the viewer has no such game.
fn State.days_played(self, viewer: Viewer, key: (Text, Text)) -> Size {
  @games.read(key, row => viewer.try_open(row)?.days_played() else 0) else 0
}

// A game is saved with no days played, and each later version follows from the one before.
fn goes_forward(viewer: Viewer, was: Private<Game>?, now: Private<Game>?) -> Bool {
  later = viewer.try_open(now else return true) else return false
  earlier = viewer.try_open(was else return later.days_played() == 0) else return false
  later.follows(earlier)
}

// If a saved game has gained days, it's just what playing them makes of the game that was saved
// before, and each of them is saved with its own record.
spec fn new_days_were_played(viewer: Viewer, before: State, after: State) -> Bool {
  every player: Text, id: Text {
    if before.games.row((player, id)) is some(was)
        and after.games.row((player, id)) is some(now)
        and viewer.try_open(was) is some(earlier)
        and viewer.try_open(now) is some(later)
        and later.books.size > earlier.books.size {
      if play_days(earlier, later.books.size - earlier.books.size) returns played {
        identical(played.game, later) and every day in played.days {
          after.days.row((player, id, day.number)) is some(row) and viewer.try_open(row) == day
        }
      }
    }
  }
}
