// How much memory the games may take between them. Play stops well before the memory is full,
// because logging in, listing games and deleting them need some too.
import runtime

pub type Room { pub readonly bytes: Size }

// Games get a fifth of the limit, since requests start to fail at three quarters. Their lists have
// spare capacity, so they can take nearly twice what they measure. With a limit of 256 MB, that
// leaves 60 MB for the code and the days' cache, and 40 MB to play a week of the largest game.
pub fn Room.within(memory_limit: Size) -> Room { Room { bytes: memory_limit / 5 } }

pub fn room_for_games() -> Room {
  Room.within(Size(runtime.read(:memory_limit) else Size.largest()))
}
