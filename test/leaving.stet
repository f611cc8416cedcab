// Deletes a large game and then the largest account on the built server, and kills it each time.
import ./small_server {
  delete, kill, large_ward, leave, play, sign_up, small_ward, start, status_of, wait_until_saved,
}

fn main() {
  var server = start()
  (ann, bo) = (sign_up("ann"), sign_up("bo"))
  large = play(bo, large_ward, weeks: 52)
  _ = play(bo, small_ward, weeks: 1)
  delete(bo, large)
  kill(server)
  server = start()
  if status_of(bo, "GET", "/games/{large}") != 404 { panic("the deleted game is back") }
  kill(server)
  wait_until_saved(games: 1, days: 7)

  server = start()
  for _ in 0..20 { _ = play(ann, large_ward, weeks: 52) }
  leave(ann)
  kill(server)
  wait_until_saved(games: 1, days: 7)
}
