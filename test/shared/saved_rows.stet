// Looking inside a stopped server's data, to see what's been erased.
import tasks
import server/saved_state
import server/saved_state_disk
import server/store
import /src/state { database }
import ./server { kill, start }

fn count_games_and_days() -> (Int, Int) {
  with saved_state.Store = saved_state_disk.open(database) {
    store.read_state(database.state(), state => (Int(state.games.size()), Int(state.days.size())))
  }
}

// Starts a stopped server and kills it, again and again, until it has just these games and days
// left. What's deleted in the background has to go on after a kill.
pub fn wait_until_saved(memory_limit: Setting, games: Int, days: Int) {
  for seconds in 1..=8 {
    server = start(memory_limit)
    _ = tasks.sleep(1s * seconds)
    kill(server)
    left = count_games_and_days()
    if left == (games, days) { return }
    Log.line("{left.0} games and {left.1} days are left")
  }

  panic("just {games} games and {days} days should be left")
}
