// Times on the viewer's clock, to the minute, and how an announcer says them.
import time

pub const hour = 60
pub const day = 1440

// A date and a time, as minutes since 1970 began. It covers the years 0 to 9999, as a Date does.
pub type Minute = Int where -719_528 * day <= it < 2_932_897 * day

// Minutes since midnight. It includes 24:00, so that a period can last until the end of the day.
pub type TimeOfDay = Int where 0 <= it <= day

// What a twelve-hour clock shows. "Six o'clock" is as true in the evening as in the morning.
pub type Face = Int where 0 <= it < 12 * hour

// 1 is Monday.
pub type Weekday = Int where 1 <= it <= 7

pub fn day_number(at: Minute) -> time.DayNumber {
  claim result * 24 * 60 <= at < (result + 1) * 24 * 60

  at.floor_div(day)
}

pub fn date(at: Minute) -> time.Date {
  claim result.day_number() == day_number(at)

  time.Date.from_day_number(day_number(at))
}

pub fn time_of_day(at: Minute) -> TimeOfDay {
  claim day_number(at) * 24 * 60 + result == at

  at.floor_mod(day)
}

pub fn face(at: Minute) -> Face { at.floor_mod(12 * hour) }

pub fn weekday(at: Minute) -> Weekday {
  claim result == date(at).weekday()

  (day_number(at) + 3).floor_mod(7) + 1  // 1970 began on a Thursday.
}

// Reads a time such as 7:05 or 19:05, or 19:05:00 as a spreadsheet may save it.
pub fn parse_time(text: Str) -> TimeOfDay? {
  (hours, minutes) = match text.split(':').list() {
    [h, m] | [h, m, "00"] if h.size <= 2 and m.size == 2 =>
      (try h.parse_digits(10), try m.parse_digits(10))
    else => return none
  }

  if hours > 24 or minutes >= hour { return none }
  TimeOfDay.of(Int(hours) * hour + Int(minutes))
}

// Writes the time as 07:05.
pub fn time_text(at: Minute) -> Text {
  minutes = time_of_day(at)
  "{(minutes / hour).zero_pad(2)}:{(minutes % hour).zero_pad(2)}"
}

pub const day_names: [Str; 7] = [
  "Monday", "Tuesday", "Wednesday", "Thursday", "Friday", "Saturday", "Sunday",
]

pub fn day_name(of: Weekday) -> Str { day_names[of - 1] }

const number_names: [Str; 20] = [
  "one", "two", "three", "four", "five", "six", "seven", "eight", "nine", "ten", "eleven", "twelve",
  "thirteen", "fourteen", "fifteen", "sixteen", "seventeen", "eighteen", "nineteen", "twenty",
]

fn number_name(number: Int) -> Text {
  require 1 <= number < 30

  if number <= 20 { number_names[number - 1] } else { "twenty-{number_names[number - 21]}" }
}

fn hour_name(hours: Int) -> Text {
  number_name(if hours == 0 { 12 } else { hours })
}

fn minutes_name(minutes: Int) -> Text {
  match minutes {
    1 => "one minute"
    15 => "quarter"
    30 => "half"
    5 | 10 | 20 | 25 => number_name(minutes)
    else => "{number_name(minutes)} minutes"
  }
}

// Says the time exactly, as in "ten past six". Rounding it would make it untrue.
pub fn spoken(shown: Face) -> Text {
  hours = shown / hour
  minutes = shown % hour
  if minutes == 0 {
    "{hour_name(hours)} o'clock"
  } else if minutes <= 30 {
    "{minutes_name(minutes)} past {hour_name(hours)}"
  } else {
    "{minutes_name(hour - minutes)} to {hour_name(hours + 1)}"
  }
}
