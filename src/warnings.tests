import ./samples { on_both_feeds, phrase }

fn warned_among(titles: [Str], words: Str, when: Str) -> List<Text> {
  var rows = List<(Int, Str, Int, Str)>()
  for day, title in titles { rows.push((day, "17:00", 30, title)) }
  week = Week { schedule: on_both_feeds(rows), gaps: [], phrases: [phrase(:main, words, when)] }
  find(week).map(warning => warning.trim_prefix("the phrase \"{words}\" ") + "")
}

fn warned(words: Str, when: Str = "") -> List<Text> {
  warned_among(["Pip", "Moles", "Owls"], words, when)
}

test "words that need a condition are pointed out until they have one" {
  (words, word, when) = each(
    (`{next} is back tomorrow!`, "tomorrow", "next back tomorrow"),
    ("Last one before bedtime.", "bedtime", "last before 19:00"),
    ("Morning, all!", "Morning", "morning"),
    ("Good afternoon!", "afternoon", "afternoon"),
    ("Good evening!", "evening", "evening"),
    ("More tonight!", "tonight", "from 17:00"),
    ("It's nearly six o'clock.", "clock", "from 17:55; before 18:00"),
    ("It's the weekend!", "weekend", "weekend"),
    ("See you tomorrow!", "tomorrow", "open tomorrow"),
    ("Friday's here!", "Friday", "friday"),
  )
  expect warned(words, "opening") == ["says \"{word}\", but no condition checks that"]
  expect warned(words, when).is_empty()
}

test "a blank that's about tomorrow checks that word" {
  blank = each(`{repeat time}`, `{opening time}`, `{first tomorrow}`)
  expect warned("More tomorrow: {blank}.").is_empty()
}

test "a programme that's named in plain words needs a condition, and one that's in the schedule" {
  expect warned("Here's Pip!") == ["names Pip, but no condition checks that"]
  expect warned("Here's Pip!", "next is Pip").is_empty() and warned("Pipe down!").is_empty()
  expect warned("Here's Bedtime Bear!", "next is Bedtime Bear")
    == ["needs Bedtime Bear, which isn't in the schedule"]
}

test "a condition on one programme doesn't check another whose title starts the same way" {
  expect warned_among(["Pip", "Pip and Pickle"], "Here's Pip and Pickle!", "next is Pip")
    == ["names Pip and Pickle, but no condition checks that"]
}

test "a title is checked by a condition on just that title, however the titles overlap" {
  titles: List<Str> = ["Pip", "Bear", "Pip Pip", "Pip Bear", "Bear Pip", "Pip Bear Pip", "Pippa"]
  checked = titles[each(0..titles.size)]
  other = titles[each(0..titles.size)]
  when = "next is {checked}"
  expect warned_among([checked, other], "Here's {checked}!", when).is_empty()
  expect warned_among([checked], "{checked}, {checked}, hooray!", when).is_empty()
  if other != checked {
    words = each("Here's {other}!", "It's {checked} and {other}!", "It's {other} and {checked}!")
    expect warned_among([checked, other], words, when)
      == ["names {other}, but no condition checks that"]
  }
}
