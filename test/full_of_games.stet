// Fills the built server with ordinary years, and deletes one of them after a restart.
import web
import ./shared/filling { fill }
import ./shared/player { delete_game, games_of, log_in, status_of }
import ./shared/server { kill, start }

const memory_limit: Setting = "256M"

fn first_and_last_logs(api: web.Client, id: Str) -> List<List<u8>> {
  [api.get("/games/{id}/log?day=1").body, api.get("/games/{id}/log?day=364").body]
}

fn main() {
  var server = start(memory_limit)
  fill(:inherited)
  kill(server)
  server = start(memory_limit)

  api = log_in("player0")
  var kept = games_of(api)
  if kept.count(game => game.days_played == 364) != 20 { panic("20 years should fit") }
  id = kept.remove(7).id
  logs = kept.map(game => first_and_last_logs(api, game.id))
  delete_game(api, id)
  statuses = [
    status_of(api, "GET", "/games/{id}"),
    status_of(api, "GET", "/games/{id}/log?day=1"),
    status_of(api, "DELETE", "/games/{id}"),
  ]

  if statuses != [404, 404, 404] { panic("the deleted game is still there") }
  if games_of(api) != kept or kept.map(game => first_and_last_logs(api, game.id)) != logs {
    panic("another game was harmed")
  }

  kill(server)
}
