// Simulated time is a count of seconds. It's 0 when the new crawler takes over, and negative
// before.

pub const minute = 60
pub const hour = 60 * minute
pub const day = 24 * hour

// The simulation moves on by this many seconds at a time.
pub const tick = 10

pub fn in_days(seconds: Int) -> F64 { F64(seconds) / F64(day) }

pub fn day_number(time: Int) -> Int { time.floor_div(day) + 1 }

pub fn time_of_day(time: Int) -> Text {
  seconds = time.floor_mod(day)
  "{(seconds / hour).zero_pad(2)}:{(seconds % hour / minute).zero_pad(2)}"
}

pub fn stamp(time: Int) -> Text {
  if time < 0 { "Before day 1" } else { "Day {day_number(time)}, {time_of_day(time)}" }
}

// A length of time in whole minutes, hours or days, rounded down.
pub fn span(seconds: Int) -> Text {
  if seconds < minute { return "under a minute" }
  if seconds < 2 * hour { return (seconds / minute).with_noun("minute", "minutes") }
  if seconds < 2 * day { return "{seconds / hour} hours" }
  "{seconds / day} days"
}

expect stamp(0) == "Day 1, 00:00"
expect stamp(2 * day + 13 * hour + 5 * minute + 59) == "Day 3, 13:05"
expect stamp(-1) == "Before day 1"
expect [59, 60, 7199, 7200].map(span) == ["under a minute", "1 minute", "119 minutes", "2 hours"]
expect [2 * day - 1, 2 * day].map(span) == ["47 hours", "2 days"]
