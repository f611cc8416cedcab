// Makes a backup of the built server and restores it, by running README.md's own commands.
import exec
import ./shared/player { Game, log_in, new_game, play_week, sign_up, small_ward }
import ./shared/readme { code_lines }
import ./shared/server { start, stop }

fn run(line: Str) { _ = exec.output(exec.any_shell("sh", line)) }

fn follow(heading: Str) {
  for line in code_lines(heading, "sh") { run(line) }
}

fn main() {
  // A data folder may be a link, and then a careless copy is only another link to the same files.
  run("mkdir elsewhere && ln -s elsewhere data")

  var server = start(), api = sign_up("ann")
  id = new_game(api, small_ward)
  if play_week(api, id).total.missed != 111 { panic("the first week has changed") }

  (reports, last_log) = (api.get("/games/{id}/weeks").body, api.get("/games/{id}/log").body)
  stop(server)
  follow("Making a backup")

  // The second time shows that playing on from a backup doesn't use it up.
  for _ in 0..2 {
    server = start()
    _ = play_week(api, id)
    stop(server)
    follow("Restoring a backup")

    server = start()
    api = log_in("ann")
    if api.get_json<Game>("/games/{id}").days_played != 7 { panic("the game isn't as it was") }
    if api.get("/games/{id}/weeks").body != reports { panic("the report isn't as it was") }
    if api.get("/games/{id}/log").body != last_log { panic("the log isn't as it was") }
    stop(server)
  }
}
