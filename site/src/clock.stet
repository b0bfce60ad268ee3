// A time on this page is a number of seconds since the replay's start, which is on the hour.

pub const minute = 60
pub const hour = 60 * minute
pub const day = 24 * hour

// Every scan is less than this long after the first.
pub const longest_shift = 12 * hour

// Rounding out to whole hours adds no more than one.
pub const longest_replay = longest_shift + hour

pub type Time = Int where 0 <= it <= longest_replay

// The seconds since midnight.
pub type TimeOfDay = Int where 0 <= it < day

// What the clock on the wall says, such as "23:05".
pub fn show(time: TimeOfDay) -> Text {
  "{(time / hour).zero_pad(2)}:{(time % hour / minute).zero_pad(2)}"
}

pub fn parse(text: Str) -> TimeOfDay? {
  (hours_text, some(minutes_text)) = text.cut(':') else return none
  if hours_text.size > 2 or minutes_text.size != 2 { return none }
  (hours, minutes) = (try hours_text.parse_digits(10), try minutes_text.parse_digits(10))
  if hours >= 24 or minutes >= 60 { return none }
  hours * hour + minutes * minute
}

// How long the wall clock takes to get from one to the other, which may be past midnight.
pub fn between(from: TimeOfDay, to: TimeOfDay) -> Int { (to - from).floor_mod(day) }

// The last whole hour that's strictly earlier.
pub fn hour_before(time: TimeOfDay) -> TimeOfDay {
  claim result % hour == 0 and 0 < between(result, time) <= hour

  (time - 1).floor_mod(day) / hour * hour
}

// The times to label along a replay of this length. They include both its ends.
pub fn ticks(end: Time) -> List<Time> {
  gap = if end <= 3 * hour { 30 * minute } else if end <= 6 * hour { hour } else { 2 * hour }
  var times = List<Time>()
  for time in 0..=end - gap by gap { times.push(time) }
  times.push(end)
  times
}

expect show(0) == "00:00" and show(day - 1) == "23:59"
expect parse(each("06:05", "6:05")) == 365 * minute
expect parse(each("22:60", "24:00", "2200", "22:5", "022:05", ":05", "22:05:00", "-1:05")) is none
expect [0, minute, hour].map(time => show(hour_before(time))) == ["23:00", "00:00", "00:00"]
expect ticks(13 * hour).map(time => time / hour) == [0, 2, 4, 6, 8, 10, 13]
expect ticks(3 * hour).map(time => time / minute) == [0, 30, 60, 90, 120, 150, 180]
