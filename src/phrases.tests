import ./samples { on, on_both_feeds, phrase }

// Returns what the phrase says on the main feed on Monday.
fn said_at(time: Str, words: Str, when: Str = "") -> Text? {
  schedule = on_both_feeds([
    (0, "17:30", 30, "Pip"),
    (0, "18:00", 20, "Mole Hill"),
    (0, "18:20", 40, "Stories"),
    (1, "06:00", 15, "Owls"),
    (1, "06:15", 30, "Pip"),
  ])
  saying = try phrase(:main, words, when).say(Situation(schedule, :main, on(0, time)))
  saying.text
}

test "each blank is filled in from the schedule" {
  expect said_at("18:00", `{previous}, {next}, { Then }!`) == "Pip, Mole Hill, Stories!"
  expect said_at("18:00", `It's {time} on {day}.`) == "It's six o'clock on Monday."
  expect said_at("18:00", `{then time}/{repeat time}`) == "twenty past six/quarter past six"
  expect said_at("18:00", `{first tomorrow} at {opening time}`) == "Owls at six o'clock"
}

test "a phrase isn't said if a blank has nothing true to go in it" {
  expect said_at("17:30", `That was {previous}.`) is none
  expect said_at("18:20", each(`Then {then}.`, `At {then time}.`, `Back at {repeat time}.`)) is none
  expect said_at("19:00", `Up next, {next}.`) is none
}

test "the end of the evening before isn't announced as tomorrow's opening" {
  schedule =
    on_both_feeds([(0, "22:30", 40, "Bears"), (0, "23:10", 20, "Owls"), (1, "07:00", 30, "Pip")])
  main = Situation(schedule, :main, on(0, "22:30"))
  later = Situation(schedule, :plus1, on(0, "23:30"))

  (words, on_main) = each((`{opening time}`, "seven o'clock"), (`{first tomorrow}`, "Pip"))
  expect phrase(:main, words).say(main) is some(saying) and saying.text == on_main
  expect phrase(:main, words).say(later) is none
  expect phrase(:main, "See you tomorrow!", "open tomorrow").say(later) is not none
}

test "each condition is true at just the gaps where it should be" {
  cases: List<(Str, Str)> = [
    ("", "17:30 18:00 18:20 19:00"),
    ("Monday; weekday; open tomorrow;", "17:30 18:00 18:20 19:00"),
    ("tuesday", ""),
    ("weekend", ""),
    ("morning", ""),
    ("afternoon", "17:30"),
    ("evening", "18:00 18:20 19:00"),
    ("from 18:00; before 19:00", "18:00 18:20"),
    ("opening", "17:30"),
    ("closing", "19:00"),
    ("back later", ""),
    ("previous", "18:00 18:20 19:00"),
    ("next", "17:30 18:00 18:20"),
    ("previous back tomorrow", "18:00"),
    ("next back tomorrow", "17:30"),
    ("last before 19:00", "18:20"),
    ("Next is Mole Hill", "18:00"),
    ("previous is Mole Hill", "18:20"),
    ("next is Mole", ""),
  ]
  for (when, expected) in cases {
    times: List<Str> = ["17:30", "18:00", "18:20", "19:00"]
    found = times.filter(time => said_at(time, "Hi!", when) is not none).join(" ")
    expect (when, found) == (when, expected)
  }
}

test "a mistyped blank or condition is refused, and never taken for plain words" {
  expect parse_words(each(`{next`, `next}`, `{next}}`)) fails PhraseError.unmatched_brace
  expect parse_words(each(`{nxt}`, `{}`, `{{next}}`)) fails PhraseError.unknown_blank(_)
  when = each("mornings", "next is", "last before bed", "from 25:00", "morning, weekend")
  expect parse_conditions(when) fails PhraseError.unknown_condition(_)
}

test "no text makes a parser panic" (text: Text) {
  _ = parse_words(text) catch _ {}
  _ = parse_conditions(text) catch _ {}
}
