expect parse_time("7:05") == 425 and parse_time("07:05") == 425 and parse_time("07:05:00") == 425
expect parse_time("00:00") == 0 and parse_time("24:00") == 1440

test "a time that's malformed, or falls between minutes, is refused" {
  text = each("", "7", "7:5", "7:60", "24:01", "-1:00", "007:00", "7:05:30", "7:05pm", "7.05")
  expect parse_time(text) is none
}

test "times are said as an announcer would say them" {
  expect spoken(0) == "twelve o'clock"
  expect spoken(1) == "one minute past twelve"
  expect spoken(6 * 60 + 10) == "ten past six"
  expect spoken(6 * 60 + 15) == "quarter past six"
  expect spoken(6 * 60 + 22) == "twenty-two minutes past six"
  expect spoken(6 * 60 + 30) == "half past six"
  expect spoken(6 * 60 + 35) == "twenty-five to seven"
  expect spoken(11 * 60 + 45) == "quarter to twelve"
  expect spoken(59) == "one minute to one"
}

test "no two times on the clock face sound the same" {
  var heard = Set<Text>()
  for shown in 0..720 { heard.add(spoken(shown)) }
  expect heard.size == 720
}

// Works out the time from its words, as a listener would.
fn heard(words: Str) -> Int {
  numbers = """
    one two three four five six seven eight nine ten eleven twelve thirteen fourteen fifteen
    sixteen seventeen eighteen nineteen twenty
    """.words()
    .list()
  var total = 0, minutes = 0
  for word in words.replace("-", " ").words() {
    match word {
      "past" => minutes = replace(edit total, 0)
      "to" => minutes = -replace(edit total, 0)
      "quarter" => total += 15
      "half" => total += 30
      "minute" | "minutes" | "o'clock" => {}
      else => total += 1 + (numbers.find(word) else panic("{word} is a number"))
    }
  }

  (total * 60 + minutes).floor_mod(720)
}

test "every time on the clock face is heard as that time" {
  for shown in 0..720 { expect heard(spoken(shown)) == shown }
}

test "each day has its name" {
  monday = time.Date.parse("2027-01-11") else panic("that's a date")
  var names = List<Text>()
  for days in 0..7 {
    names.push(day_name(weekday((monday.day_number() + days) * 1440)))
  }

  expect names.join(" ") == "Monday Tuesday Wednesday Thursday Friday Saturday Sunday"
}

test "every time of day is written as it's read" {
  for minutes in 0..1440 {
    expect time_text(minutes).size == 5 and parse_time(time_text(minutes)) == minutes
  }
}

test "dates, times and weekdays agree with the calendar" (at: Minute) {
  expect weekday(at) == date(at).weekday()
  expect date(at).day_number() * 1440 + (parse_time(time_text(at)) else panic("it's a time")) == at
}
