// Simulated time, in minutes since the campaign began.
pub type Minute = Int

pub const hour = 60

// No time or delay that a user gives can be longer than a year.
pub const max_hours = 365 * 24

pub type Hours = Int where 0 <= it <= max_hours

pub fn clock(time: Minute) -> Text { "{time / hour}h{(time % hour).zero_pad(2)}" }

expect clock(0) == "0h00" and clock(49 * 60 + 5) == "49h05"
