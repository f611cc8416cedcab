// Deletes a large game and then the largest account on the built server, and kills it each time.
import ./shared/player {
  delete_account, delete_game, large_ward, new_game, play_week, play_year, sign_up, small_ward,
  status_of,
}
import ./shared/saved_rows { wait_until_saved }
import ./shared/server { kill, start }

const memory_limit: Setting = "256M"

fn main() {
  var server = start(memory_limit)
  (ann, bo) = (sign_up("ann"), sign_up("bo"))
  large = new_game(bo, large_ward)
  play_year(bo, large)
  _ = play_week(bo, new_game(bo, small_ward))
  delete_game(bo, large)
  kill(server)
  server = start(memory_limit)
  if status_of(bo, "GET", "/games/{large}") != 404 { panic("the deleted game is back") }
  kill(server)
  wait_until_saved(memory_limit, games: 1, days: 7)

  server = start(memory_limit)
  for _ in 0..20 { play_year(ann, new_game(ann, large_ward)) }
  delete_account(ann)
  kill(server)
  wait_until_saved(memory_limit, games: 1, days: 7)
}
