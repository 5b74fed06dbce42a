import ./samples { name_of, on }

// Each argument is rows to add to a file that's otherwise valid, starting at its line 3.
fn files_with(shows: Str = "", gaps: Str = "", voices: Str = "", words: Str = "") -> Files {
  Files {
    schedule: Sheet {
      name: "s",
      text: "date,time,minutes,programme,feed\n2027-01-11,23:00,30,Pip,\n{shows}",
    },
    gaps: Sheet {
      name: "g",
      text: "date,time,seconds,voice,feed\n2027-01-11,23:00,7.5,maya,both\n{gaps}",
    },
    voices: Sheet { name: "v", text: "voice,pace\nMaya,150\n{voices}" },
    phrases: Sheet { name: "p", text: "part,words,when,priority\nMain,Hello!,weekend,2\n{words}" },
  }
}

fn week_in(files: Files) -> Week { parse(files).week }

fn week_with(shows: Str = "", gaps: Str = "", voices: Str = "", words: Str = "") -> Week {
  week_in(files_with(shows, gaps, voices, words))
}

fn mistake(shows: Str = "", gaps: Str = "", voices: Str = "", words: Str = "") -> Text {
  _ = week_with(shows, gaps, voices, words) catch e { return e.message }
  "none"
}

test "a row for both feeds is an hour later on the second, and a row for one is as written" {
  week = week_with(shows: "2027-01-11,9:00,10,Owls,main\n2027-01-11,9:00,20,Moles,+1")
  expect week.schedule.shows == [
    Show { feed: :main, start: on(0, "23:00"), end: on(0, "23:30"), title: "Pip" },
    Show { feed: :plus1, start: on(1, "00:00"), end: on(1, "00:30"), title: "Pip" },
    Show { feed: :main, start: on(0, "09:00"), end: on(0, "09:10"), title: "Owls" },
    Show { feed: :plus1, start: on(0, "09:00"), end: on(0, "09:20"), title: "Moles" },
  ]
  voice = Voice { name: "Maya", pace: 150 }
  expect week.gaps == [
    Gap { feed: :main, at: on(0, "23:00"), seconds: 7.5, voice },
    Gap { feed: :plus1, at: on(1, "00:00"), seconds: 7.5, voice },
  ]
  expect week.phrases == [samples.phrase(:main, "Hello!", "weekend", 2)]
}

expect week_with(shows: "2027-01-11,9:00,10,Owls,Plus1").schedule.shows[2].feed == :plus1

test "mistakes in the schedule" {
  expect mistake(shows: "2027-02-30,9:00,5,A,")
    == `date should be like 2027-01-11, not "2027-02-30"`
  expect mistake(shows: "2027-01-11,9am,5,A,") == `time should be like 07:30, not "9am"`
  expect mistake(shows: "2027-01-11,9:00,0,A,") == `minutes should be at least 1, not "0"`
  expect mistake(shows: "2027-01-11,9:00,7.5,A,") == `minutes should be a whole number, not "7.5"`
  expect mistake(shows: "2027-01-11,9:00,5,,") == `programme should be a title, not ""`
  expect mistake(shows: "2027-01-11,9:00,5,A,2")
    == `feed should be main, plus1, both or blank, not "2"`
  expect mistake(shows: "2027-01-12,0:29,5,A,plus1") == "A overlaps Pip at 00:00 on plus1"
  late = each("9999-12-31,23:00,5,A,", "2027-01-13,9:00,9223372036854775807,A,")
  expect mistake(shows: late) == "this runs past the year 9999"
}

test "mistakes in the gaps" {
  expect mistake(gaps: "2027-01-11,23:10,5,Maya,") == "no programme starts or ends at 23:10 on main"
  expect mistake(gaps: "2027-01-11,24:00,5,Maya,plus1") == "there's already a gap at 00:00 on plus1"
  expect mistake(gaps: "2027-01-11,23:30,5,Tom,")
    == `voice should be one of the listed voices, not "Tom"`
  seconds = each("-1", "", "1.005", "ten", "99999999999999999999")
  expect mistake(gaps: "2027-01-11,23:30,{seconds},Maya,")
    == "seconds should be like 8 or 7.25, not \"{seconds}\""
}

test "mistakes in the voices" {
  expect mistake(voices: "MAYA!,140") == "Maya is already listed"
  expect mistake(voices: "?,140") == `voice should be a name, not "?"`
  expect mistake(voices: each("Tom,0", "Tom,", "Tom,2.5")).starts_with("pace should be a whole")
}

test "mistakes in the phrases" {
  expect mistake(words: "intro,Hi,,") == `part should be hello, recap, main or goodbye, not "intro"`
  expect mistake(words: "main,...,,") == `words should be something to say, not "..."`
  expect mistake(words: `main,{nxt},,`) == `there's no blank called {nxt}`
  expect mistake(words: `main,{next,,`) == "the words have a brace without its partner"
  expect mistake(words: "main,Hi,bedtime,") == `there's no condition "bedtime"`
  expect mistake(words: "main,Hi,,-1")
    == `priority should be a whole number from 0 up, or blank, not "-1"`
}

fn pins_in(rows: [Str]) -> Pins {
  gaps = Sheet { name: "g", text: "date,time,seconds,voice,feed,say\n{rows.join("\n")}" }
  week_in(Files { ..files_with(words: `recap,"Well, that was {previous}.",,`), gaps }).pins
}

test "a pin is for each feed that its row is for, and a blank cell or no column pins nothing" {
  expect pins_in([
    "2027-01-11,23:00,5,Maya,,Hello!",
    `2027-01-11,23:30,5,Maya,main," Well,  that was {previous}."`,
    "2027-01-12,00:30,5,Maya,plus1, ",
  ]).map((place, pattern) => (place, pattern))
    == [
      ((:main, on(0, "23:00")), "Hello!"),
      ((:plus1, on(1, "00:00")), "Hello!"),
      ((:main, on(0, "23:30")), `Well, that was {previous}.`),
    ]
  expect week_with().pins.is_empty()
}

test "a pin has to be the words of one phrase, blanks and all" {
  words = each("Hello", "hello!", "Well, that was Pip.", `Hello! Well, that was {previous}.`)
  expect pins_in([
    "2027-01-11,23:00,5,Maya,,",
    "2027-01-11,23:30,5,Maya,,\"{words}\"",
  ]) fails sheets.Mistake {
    file: "g",
    line: 3,
    message: "say should be the words of one of the phrases, or blank, not \"{words}\"",
  }
}

test "a pin in a row with no gap is a mistake, and isn't skipped" {
  expect pins_in([",,,,,Hello!"]) fails sheets.Mistake { file: "g", line: 2, .. }
}

test "each ignored column's first phrase is found, as a pin would be, even in a row with no gap" {
  text = """
    notes,date,time,seconds,voice,feed, Say ,,,pin
    hello!,2027-01-11,23:00,5,Maya,,Hello!,, Hello! ,Hello
    \u{1b},2027-01-11,23:30,5,Maya,,,,Hello!,Hello! Hello!
    ,,,,,,,Hello!,,
    """
  given = parse(Files { ..files_with(words: "main,Maya,,"), gaps: Sheet { name: "g", text } })
  expect given.stray_pins == [
    Cell { file: "g", line: 2, column: 8, text: "Hello!" },
    Cell { file: "g", line: 4, column: 7, text: "Hello!" },
  ]
  expect given.week.pins.size == 2
}

fn library_sheet(rows: [Text]) -> Sheet {
  Sheet { name: "r", text: "recording,voice,words,seconds\n{rows.join("\n")}" }
}

fn made_in(rows: [Text]) -> List<Text> {
  week = week_in(Files { ..files_with(), recorded: library_sheet(rows) })
  week.library.measured.map((recording, seconds) => "{recording.voice}: {recording.text} {seconds}")
}

test "the library has the rows with seconds, in order, even for a voice that's away" {
  expect made_in([
    "{name_of("Tom", "Hi!")},Tom,Hi!,1.7",
    "{name_of("Maya", "Hi!")},Maya,Hi!,",
    "not made,so,not checked, ",
    "{name_of("Maya", "Hi!")},MAYA,Hi!,0.01",
    "{name_of("@Ade", "=Hi")},'@Ade,'=Hi,2",
    "{name_of("Maya", "'Tis time!")},Maya,'Tis time!,3",
  ]) == ["Tom: Hi! 1.70", "Maya: Hi! 0.01", "@Ade: =Hi 2.00", "Maya: 'Tis time! 3.00"]
}

test "a take's seconds have to be above 0" {
  seconds = each("0", "0.00", "-1", "1.005", "long")
  expect made_in(["{name_of("Maya", "Hi!")},Maya,Hi!,{seconds}"]) fails sheets.Mistake {
    message: "seconds should be above 0, like 3 or 2.75, or blank, not \"{seconds}\"",
    ..,
  }
}

test "a recording can't be listed twice" {
  name = name_of("Maya", "Hi!")
  expect made_in([
    "{name},Maya,Hi!,1",
    "{name},{each("Maya", "maya")},Hi!,1",
  ]) fails sheets.Mistake { file: "r", line: 3, message: "{name} is already listed" }
}

test "a recording's name has to be the one for its voice and words" {
  name = each(name_of("Tom", "Hi!"), name_of("Maya", "Hi"), "")
  expect made_in(["{name},Maya,Hi!,1"]) fails sheets.Mistake {
    message: "recording should be the name for that voice and words, not \"{name}\"",
    ..,
  }
}

fn earlier_sheet(rows: [Text]) -> Sheet {
  Sheet { name: "e", text: "feed,date,time,voice,recording,words\n{rows.join("\n")}" }
}

fn earlier_in(rows: [Text]) -> EarlierList {
  week_in(Files { ..files_with(), earlier: earlier_sheet(rows) }).earlier
}

test "an earlier list gives each gap's recording, and rows for gaps that have gone are ignored" {
  earlier = earlier_in([
    "main,2027-01-11,23:00,Tom,{name_of("Tom", "=Hi")},'=Hi",
    "plus1,2027-01-12,00:00,Maya,UNFILLED,",
    "plus1,2027-01-11,23:00,Maya,wrong,Hi!",
    "plus1,2027-01-11,23:00,Maya,UNFILLED,",
  ])
  expect earlier.played.keys() == [(:main, on(0, "23:00")), (:plus1, on(1, "00:00"))]
  expect earlier.played.values() == [Recording { voice: "Tom", text: "=Hi" }, none]
}

test "mistakes in an earlier list" {
  (row, message) = each(
    ("main,2027-01-11,23:00,Maya,UNFILLED,", "there's already a row for the gap at 23:00 on main"),
    (",2027-01-12,00:00,Maya,UNFILLED,", `feed should be main or plus1, not ""`),
    ("plus1,12/01/2027,00:00,Maya,UNFILLED,", `date should be like 2027-01-11, not "12/01/2027"`),
    (
      "plus1,2027-01-12,00:00,Maya,maya-61bea36e2702,Hi!",
      `recording should be the name for that voice and words, not "maya-61bea36e2702"`,
    ),
  )
  expect earlier_in(["main,2027-01-11,23:00,Maya,UNFILLED,", row]) fails sheets.Mistake {
    file: "e",
    line: 3,
    message,
  }
}

// The rows are for the gap on each feed, then for one that has gone, and then for none.
fn earlier_lengths(lengths: [Str; 4], name: Str = name_of("Maya", "Hi!")) -> List<Text> {
  text = """
    feed,date,time,voice,recording,words,length
    main,2027-01-11,23:00,MAYA,{name},Hi!,{lengths[0]}
    plus1,2027-01-12,00:00,Maya,{name},Hi!,{lengths[1]}
    main,2027-01-11,23:30,Maya,{name},Hi!,{lengths[2]}
    ,,,,,,{lengths[3]}
    """
  week = week_in(Files { ..files_with(), earlier: Sheet { name: "e", text } })
  week.earlier.lengths.map((recording, seconds) => "{recording.voice}: {recording.text} {seconds}")
}

test "a recording's earlier length is the longest in its rows for this week's gaps" {
  (on_main, on_later) = each(("5", "1.50"), ("1.50", "5.00"), ("", "5"), ("5", " "), ("0", "5"))
  ignored = each("", "9", "long")
  expect earlier_lengths([on_main, on_later, ignored, ignored]) == ["Maya: Hi! 5.00"]
}

test "a blank cell, a missing column or an unfilled gap gives no earlier length" {
  expect earlier_lengths(["", "", "9", ""]).is_empty()
  expect earlier_lengths(["5", "", "", ""], "UNFILLED").is_empty()

  earlier = earlier_sheet(["main,2027-01-11,23:00,Maya,{name_of("Maya", "Hi!")},Hi!"])
  expect week_in(Files { ..files_with(), earlier }).earlier.lengths.is_empty()
}

test "an earlier length has to be seconds" {
  length = each("-1", "1.005", "5 s", "99999999999999999999")
  name = each(name_of("Maya", "Hi!"), "UNFILLED")
  expect earlier_lengths(["1", length, "", ""], name) fails sheets.Mistake {
    file: "e",
    line: 3,
    message: "length should be seconds, like 3 or 2.75, or blank, not \"{length}\"",
  }
}

test "a voice keeps the spelling that its recordings are named under, and the earlier list's first" {
  recorded = library_sheet(["{name_of("MAYA", "Hi!")},MAYA,Hi!,1"])
  earlier = earlier_sheet(["main,2027-01-11,23:00,maya!,{name_of("maya!", "Hi!")},Hi!"])
  (files, name) = each(
    (Files { ..files_with(), recorded }, "MAYA"),
    (Files { ..files_with(), earlier }, "maya!"),
    (Files { ..files_with(), recorded, earlier }, "maya!"),
  )
  expect week_in(files).gaps.map(gap => gap.voice) == List.filled(2, Voice { name, pace: 150 })
}
