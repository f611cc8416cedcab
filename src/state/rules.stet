// The rules that every change to the tables follows.
//
// Both `keeps_rule` and `guard_rule` check a rule on each change, and refuse one that breaks it.
// `keeps_rule` also has it proved of every route and task, by the `proved require` that follows.
// So use that where the proof can be had. Each `guard_rule` says why it can't.
part of state

const max_games = 20

pub State is saved_state.Stored {
  keeps_members = true

  // Each `proved require` has to stay in this function. In a helper, it's judged against any two
  // States at all, and not against the changes that the routes make.
  fn rules(before: State, after: State, edit tx: Tx) {
    // A new table won't compile until it's listed here.
    State { games: _, days: _, erasing: _ } = after
    viewer = access.writer_for(tx)

    // A player's rows are their own.
    kept_own = tx.keeps_rule(
      "a player can change only their own games",
      changes_only_own_rows(tx, before, after),
    )
    proved require kept_own

    // What's been played stays played.
    kept_days = tx.keeps_rule(
      "a played day stands for as long as its game does",
      played_days_stand(before, after),
    )
    proved require kept_days

    kept_forward =
      tx.keeps_rule("a saved game only goes forward", games_go_forward(viewer, before, after))
    proved require kept_forward

    // The prover finds no proof of this for the routes that play, and asking it for one loses the
    // next rule's.
    tx.guard_rule("a record is added only with its day", adds_no_stray_days(viewer, before, after))

    // This one is only proved, since checking it would play each day twice. Its proof is near the
    // prover's limit, so after editing a route that saves a game, run `stet prove --thorough`.
    proved require tx.skips_proof or new_days_were_played(viewer, before, after)

    // Deleting works on a full server, and leaves nothing behind.
    kept_one_game =
      tx.keeps_rule("a change deletes at most one game", deletes_one_game_at_most(before, after))
    proved require kept_one_game

    kept_few_days =
      tx.keeps_rule("a change removes at most a week of days", removes_few_days(before, after))
    proved require kept_few_days

    kept_listed = tx.keeps_rule(
      "a deleted game is listed until its days are erased",
      lists_deleted_games(before, after),
    )
    proved require kept_listed

    // This can't be proved. A proof starts from any rows at all, so for all it knows, a saved game
    // or a new game's id is in `erasing` already.
    tx.guard_rule("only a deleted game is being erased", lists_no_saved_game(before, after))

    // An honest request can break the quota, and gets 409 with this message. It comes last, so that
    // it can't hide a broken rule above.
    tx.guard_rule(
      "a player's games are within the quota",
      is_within_quota(tx.user_id, before, after),
      message: "You have too many games. Delete one first.",
    )
  }
}

fn changes_only_own_rows(tx: Tx, before: State, after: State) -> Bool {
  after.games.all_changes(before.games, ((player, _), _, row) => is_own(tx, player, row))
    and after.days.all_changes(before.days, ((player, _, _), _, row) => is_own(tx, player, row))
    and after.erasing.all_changes(before.erasing, ((player, _), _, _) => player == tx.user_id)
}

// Whether a changed row is filed under whoever made the change, and only they can read it.
fn is_own<T>(tx: Tx, player: Str, row: Private<T>?) -> Bool {
  player == tx.user_id and (row is none or row?.owner == player)
}

fn played_days_stand(before: State, after: State) -> Bool {
  after.days.all_changes(
    before.days,
    ((player, id, _), was, _) => was is none or not after.games.has((player, id)),
  )
}

fn games_go_forward(viewer: Viewer, before: State, after: State) -> Bool {
  after.games.all_changes(before.games, (_, was, now) => goes_forward(viewer, was, now))
}

// A game is saved with no days played, and each later version follows from the one before.
fn goes_forward(viewer: Viewer, was: Private<Game>?, now: Private<Game>?) -> Bool {
  later = viewer.try_open(now else return true) else return false
  earlier = viewer.try_open(was else return later.days_played() == 0) else return false
  later.follows(earlier)
}

fn adds_no_stray_days(viewer: Viewer, before: State, after: State) -> Bool {
  after.days.all_changes(
    before.days,
    ((player, id, number), was, _) => was is not none
      or before.days_played(viewer, (player, id))
        < number
        <= after.days_played(viewer, (player, id)),
  )
}

// This is 0 if the viewer has no such game.
fn State.days_played(self, viewer: Viewer, key: (Text, Text)) -> Size {
  @games.read(key, row => viewer.try_open(row)?.days_played() else 0) else 0
}

// If a saved game has gained days, it's just what playing them makes of the game that was saved
// before, and each of them is saved with its own record.
spec fn new_days_were_played(viewer: Viewer, before: State, after: State) -> Bool {
  every player: Text, id: Text {
    if before.games.row((player, id)) is some(was)
        and after.games.row((player, id)) is some(now)
        and viewer.try_open(was) is some(earlier)
        and viewer.try_open(now) is some(later)
        and later.books.size > earlier.books.size {
      if play_days(earlier, later.books.size - earlier.books.size) returns played {
        identical(played.game, later) and every day in played.days {
          after.days.row((player, id, day.number)) is some(row) and viewer.try_open(row) == day
        }
      }
    }
  }
}

// A change holds every row that it removes in memory, and a game can take 10 MB.
fn deletes_one_game_at_most(before: State, after: State) -> Bool {
  after.games.all_changes(
    before.games,
    (key, _, now) => now is not none
      or after.games.all_changes(before.games, (other, _, its) => its is not none or other == key),
  )
}

// A game's days can take 20 MB, which is too much for one change on a full server.
fn removes_few_days(before: State, after: State) -> Bool {
  before.days.size() - after.days.size() <= max_days_removed
}

fn lists_deleted_games(before: State, after: State) -> Bool {
  after.games.all_changes(before.games, (key, _, now) => now is not none or after.erasing.has(key))
    and after.erasing.all_changes(
      before.erasing,
      (key, _, now) => now is not none or after.days.count_under(key) == 0,
    )
}

fn lists_no_saved_game(before: State, after: State) -> Bool {
  State { games, erasing, .. } = after
  erasing.all_changes(before.erasing, (key, _, now) => now is none or not games.has(key))
    and (erasing.size() == 0  // This spares most changes a copy of their game.
      or games.all_changes(before.games, (key, _, now) => now is none or not erasing.has(key)))
}

fn is_within_quota(player: Str, before: State, after: State) -> Bool {
  after.games.count_under(player) <= max(max_games, before.games.count_under(player))
}
