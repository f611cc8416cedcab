// The Pushcart Round, a game about waste collection, as an HTTP service. NOTES.md lists the rules
// that must always hold, and README.md says what checks each of them.

import cores
import settings
import system
import server/auth
import server/config
import server/http
import server/members
import server/private_rows
import server/saved_state
import server/saved_state_disk
import ./access
import ./accounts
import ./clean_up
import ./games
import ./planning
import ./playing
import ./state { database, room_for_games }

// With the claims in access.stet, this says that a saved row can only be read for its player.
claim never uses private_rows.read_as except [access.viewer_for, access.writer_for]
claim never uses private_rows.Private.read_for_index except [state.GameIndexes.add_keys]

// With the claim on `leave`, this says that no account is deleted without its password.
claim never uses members.remove_account except [accounts.leave]

fn add_routes(edit router: http.Router<Text>) {
  accounts.add_routes(edit router)
  games.add_routes(edit router)
  planning.add_routes(edit router)
  playing.add_routes(edit router)
  clean_up.add_tasks(edit router)
  router.health("/healthz", () => true)
}

fn sign_in(request: http.SignInRequest) -> auth.SignIn<Text> {
  members.identify_caller(request, database.members())
}

// HOSTS lists the names that the server answers to, and DATA is the folder for its data.
fn main() {
  system.private_file_modes()  // so that this machine's other users can't read what it saves
  host = settings.host("HOST") else "127.0.0.1"
  port = settings.port("PORT") else 8080

  http_config = http.Config {
    max_body: 65_536,
    logged_params: ["id"],  // The log shows each write's :id, so it mustn't be a secret.
  }

  // Check the settings first, since opening the data may upgrade it, and that can't be undone.
  http_config.validate(host)
  with saved_state.Store = saved_state_disk.open(database) {
    (taken, room) = (database.state().bytes_of_games(), room_for_games())
    Log.line("games: they take {taken >> 20} MB, and may take {room.bytes >> 20} MB")

    // Up to four cores serve requests. They share what's provided above, and each has its own
    // copy of anything that's created inside this call.
    cores.each(config.core_count(port), _ => {
      http.serve(
        host,
        port,
        http_config,
        sign_in,
        http.coded_errors,
        add_routes,
        store: database.upkeep(),
      )
    })
  }
}
