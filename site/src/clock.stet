// A time on this page is a number of seconds since the shift began.

pub const minute = 60
pub const hour = 60 * minute
pub const shift_length = 3 * hour

const first_hour = 22

pub type Time = Int where 0 <= it <= shift_length

// What the clock on the wall says, such as "23:05".
pub fn show(time: Time) -> Text {
  "{((first_hour + time / hour) % 24).zero_pad(2)}:{(time % hour / minute).zero_pad(2)}"
}

// This is none unless the text is a time during the shift.
pub fn parse(text: Str) -> Time? {
  (hours_text, some(minutes_text)) = text.cut(':') else return none
  (hours, minutes) = (try hours_text.parse_digits(10), try minutes_text.parse_digits(10))
  if hours >= 24 or minutes >= 60 { return none }
  Time.of((hours - first_hour).floor_mod(24) * hour + minutes * minute)
}

expect show(0) == "22:00" and show(2 * hour - 1) == "23:59" and show(shift_length) == "01:00"
expect parse("00:05") == 125 * minute
expect parse(each("21:59", "01:01", "22:60", "24:00", "2200")) is none
