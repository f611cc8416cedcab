// Fills the built server with years of the worst plan, and makes room by deleting games. Then it
// fills that room again, and makes more by deleting the account.
import ./small_server {
  delete, fill, games_of, kill, leave, log_in, start, status_of, try_year, wait_until_saved,
}

fn main() {
  var server = start()
  fill(:worst)
  var api = log_in("player0")
  finished = games_of(api).filter(game => game.days_played == 364)
  delete(api, finished[0].id)
  kill(server)
  server = start()

  api = log_in("player0")
  for game in finished[1..5] { delete(api, game.id) }
  if not try_year(api, :worst) { panic("deleting five games made no room for one") }

  while try_year(api, :worst) {}
  kill(server)
  server = start()
  leave(log_in("player0"))
  kill(server)
  wait_until_saved(games: 1, days: 0)

  server = start()
  other = log_in("other")
  if status_of(other, "POST", "/games/{games_of(other)[0].id}/days") != 201 {
    panic("deleting the account made no room for a day")
  }

  kill(server)
}
