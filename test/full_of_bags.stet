// Fills the built server with years of the worst plan, and makes room by deleting games. Then it
// fills that room again, and makes more by deleting the account.
import ./shared/filling { fill, try_year }
import ./shared/player { delete_account, delete_game, games_of, log_in, status_of }
import ./shared/saved_rows { wait_until_saved }
import ./shared/server { kill, start }

const memory_limit: Setting = "256M"

fn main() {
  var server = start(memory_limit)
  fill(:worst)
  var api = log_in("player0")
  finished = games_of(api).filter(game => game.days_played == 364)
  delete_game(api, finished[0].id)
  kill(server)
  server = start(memory_limit)

  api = log_in("player0")
  for game in finished[1..5] { delete_game(api, game.id) }
  if not try_year(api, :worst) { panic("deleting five games made no room for one") }

  while try_year(api, :worst) {}
  kill(server)
  server = start(memory_limit)
  delete_account(log_in("player0"))
  kill(server)
  wait_until_saved(memory_limit, games: 1, days: 0)

  server = start(memory_limit)
  other = log_in("other")
  if status_of(other, "POST", "/games/{games_of(other)[0].id}/days") != 201 {
    panic("deleting the account made no room for a day")
  }

  kill(server)
}
