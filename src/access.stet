// Who may do what: a player may do anything with their own games, and nothing with anyone else's.
// Handlers look inside rows only through these functions.
import error
import server/http
import server/private_rows { Private, Reader }
import server/saved_state { Tx }
import ./game { Day, Game }
import ./state { State }

// Who is asking. The field is private, so that handlers can't read a row themselves.
pub check Viewer { reader: Reader }

pub fn viewer_for(caller: http.SignedIn<Text>) -> Viewer {
  claim result.reader.owner == caller.id

  Viewer { reader: private_rows.read_as(caller.id) }
}

// Who a change is for, which a handler can't set.
pub fn writer_for(tx: Tx) -> Viewer {
  claim result.reader.owner == tx.user_id

  Viewer { reader: private_rows.read_as(tx.user_id) }
}

pub fn Viewer.key(self, game_id: Str) -> (Text, Text) { (@reader.owner, game_id) }

// This is none if the row is someone else's.
pub fn Viewer.try_open<T>(self, row: Private<T>) -> read T? { row.read(@reader) }

fn Viewer.open<T>(self, row: Private<T>) -> read T {
  @try_open(row) else panic("a row is filed under its owner")
}

// Describes each of the viewer's games, given its id. They're read in place, since a game with a
// year of uncollected bags takes megabytes.
pub fn map_games<T: Owned>(state: State, viewer: Viewer, describe: fn(Str, Game) -> T) -> List<T> {
  var described = List<T>()
  for row in state.games.all().under(viewer.reader.owner) {
    described.push(row.read(game => describe(row.key().1, viewer.open(game))))
  }

  described
}

// Someone else's game gets 404, as if it didn't exist.
pub fn game(state: State, viewer: Viewer, id: Str) -> Game {
  viewer.open(error.found(state.games.get(viewer.key(id))))
}

pub fn day(state: State, viewer: Viewer, game_id: Str, number: Int) -> Day {
  viewer.open(error.found(state.days.get((viewer.reader.owner, game_id, number))))
}
