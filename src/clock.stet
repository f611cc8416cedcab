// Time inside the game, which has nothing to do with the server's clock.

// A length of time, or a time of day counted from midnight.
pub type Seconds = Int

pub const minute = 60
pub const hour = 60 * minute

// Collectors leave the transfer point at `shift_start`. From `shift_end` on they only head back.
pub const shift_start = 7 * hour
pub const shift_end = 11 * hour

pub fn time_text(time: Seconds) -> Text {
  "{(time / hour).zero_pad(2)}:{(time % hour / minute).zero_pad(2)}"
}

expect time_text(shift_start) == "07:00" and time_text(shift_end + 59) == "11:00"
