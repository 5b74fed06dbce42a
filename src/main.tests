// These tests run the real main on a simulated machine.
import csv
import server/scenarios {
  CommandResult, check_all_or_nothing, check_concurrent, read_file, run_command, write_file,
}
import ./samples { name_of }

// The rows of a week's files, without their headers.
data Given {
  shows: List<Text> = ["2027-01-11,07:00,10,Pip,", "2027-01-11,07:10,10,Moon Bear,"],
  gaps: List<Text>,
  pin_heading: Text? = none,          // If there's one, each gap's row has a sixth cell.
  voices: List<Text> = ["Maya,120"],  // That's two words a second.
  phrases: List<Text>,
  takes: List<Text>? = none,     // recorded.csv
  old_list: List<Text>? = none,  // old.csv, which is beside the week's folder
}

fn Given.files(self, folder: Str) -> List<(Text, Text)> {
  sixth = @pin_heading.map(heading => ",{heading}") else ""
  var files: List<(Text, Text)> = [
    ("{folder}/schedule.csv", csv_text("date,time,minutes,programme,feed", @shows)),
    ("{folder}/gaps.csv", csv_text("date,time,seconds,voice,feed{sixth}", @gaps)),
    ("{folder}/voices.csv", csv_text("voice,pace", @voices)),
    ("{folder}/phrases.csv", csv_text("part,words,when,priority", @phrases)),
  ]
  if @takes is some(rows) {
    files.push(("{folder}/recorded.csv", csv_text(library_header, rows)))
  }

  if @old_list is some(rows) { files.push(("old.csv", csv_text(playout_header, rows))) }
  files
}

const library_header = "recording,voice,words,seconds"
const playout_header = "feed,date,time,gap,voice,recording,length,words,problem"

fn csv_text(header: Str, rows: [Text]) -> Text {
  "{header}\n" + rows.map(row => "{row}\n").join("")
}

// Starts a machine that has these files, in the folder "week".
fn with_week(given: Given, scene: fn()) {
  files = given.files("week")
  scenarios.run(main, autostart: false, files: files.map(file => (file.0[..], file.1.bytes)), scene)
}

fn maya(words: Str) -> Text { name_of("Maya", words) }

// Returns a row of recorded.csv.
fn made(words: Str, seconds: Str, voice: Str = "Maya") -> Text {
  "{name_of(voice, words)},{voice},{words},{seconds}"
}

// Returns a row of a playout list, in Maya's voice. `gap` has its feed, date, time and seconds.
fn played(gap: Str, words: Str, length: Str) -> Text {
  "{gap},Maya,{maya(words)},{length},{words},"
}

// Returns the summary's line for a gap on Monday. Maya's words are none where it's unfilled.
fn changed(place: Str, before: Str?, now: Str?) -> Text {
  old_name = before.map(words => maya(words)) else "UNFILLED"
  new_name = now.map(words => maya(words)) else "UNFILLED"
  "Changed: Monday 2027-01-11 {place}, from {old_name} to {new_name}"
}

const three_shows: List<Text> = [
  "2027-01-11,07:00,10,Pip,",
  "2027-01-11,07:10,10,Moon Bear,",
  "2027-01-11,07:20,10,Pip,",
]

// Two voices, and a bedtime that falls before a different programme on each feed.
const evening = Given {
  shows: ["2027-01-11,17:45,15,Pip,", "2027-01-11,18:00,45,Moles,", "2027-01-11,18:45,15,Stories,"],
  gaps: ["2027-01-11,17:45,5,Maya,", "2027-01-11,18:00,5,Maya,", "2027-01-11,18:45,5,Tom,"],
  voices: ["Maya,150", "Tom,120"],
  phrases: [`main,Here's {next}!,,`, `main,Last one before bedtime: {next}.,last before 19:00,1`],
}

// --- Planning a week ---

test "a week becomes a playout list and scripts, with a different bedtime link on each feed"
    with scenarios {
  with_week(evening, () => {
    expect run_command("week out")
      == CommandResult { stdout: "Filled 6 of 6 gaps with 5 recordings.\n" }
    playout = read_file("out/playout.csv") else panic("it was written")
    expect playout.lines()[1..].map(row => row.split(',').list()[7]) == [
      "Here's Pip!",
      "Here's Moles!",
      "Last one before bedtime: Stories.",
      "Last one before bedtime: Pip.",
      "Here's Moles!",
      "Here's Stories!",
    ]
    expect read_file("out/script-maya.txt") is some(script) and script.contains("3 recordings")
    expect read_file("out/script-tom.txt") is some(script) and script.contains("2 recordings")
  })
}

test "an unfilled gap is reported, and the rest are still written" with scenarios {
  given = Given { ..evening, gaps: evening.gaps + ["2027-01-11,19:00,5,Tom,main"] }
  with_week(given, () => {
    stdout = """
      Filled 6 of 7 gaps with 5 recordings.
      Unfilled: Monday 2027-01-11 19:00 on main, 5.00 s: no phrase is true here

      """
    expect run_command("week") == CommandResult { exit_code: 1, stdout }
    expect run_command("week out") == CommandResult { exit_code: 1, stdout }
    expect read_file("out/playout.csv") is some(playout) and playout.count("UNFILLED") == 1
  })
}

test "a recording rests for three hours, or as many as are asked for" with scenarios {
  (second, options, recordings) = each(
    ("09:59", "", "2 recordings"),
    ("10:00", "", "1 recording"),
    ("10:59", "--rest 4", "2 recordings"),
    ("11:00", "--rest 4", "1 recording"),
    ("07:01", "--rest 0", "1 recording"),
  )
  given = Given {
    shows: ["2027-01-11,07:00,1,Pip,main", "2027-01-11,{second},1,Pip,main"],
    gaps: ["2027-01-11,07:00,1,Maya,main", "2027-01-11,{second},1,Maya,main"],
    voices: ["Maya,150"],
    phrases: ["main,Hello!,,", "main,Hooray!,,"],
  }

  with_week(given, () => {
    expect run_command("week {options}".trim())
      == CommandResult { stdout: "Filled 2 of 2 gaps with {recordings}.\n" }
  })
}

test "--rest 4 gives a programme another line when it's back after three hours" with scenarios {
  given = Given {
    shows: ["2027-01-11,07:00,10,Pip,", "2027-01-11,10:00,10,Pip,"],
    gaps: ["2027-01-11,07:00,6,Maya,main", "2027-01-11,10:00,6,Maya,main"],
    phrases: [`main,Here's {next}!,,`, `main,Now it's time for {next}.,,`],
  }

  with_week(given, () => {
    expect run_command("week --rest 4")
      == CommandResult { stdout: "Filled 2 of 2 gaps with 2 recordings.\n" }
  })
}

test "a straight and a curly apostrophe make two programmes" with scenarios {
  given = Given {
    shows: ["2027-01-11,07:00,10,Owl's Song,", "2027-01-12,07:00,10,Owl’s Song,"],
    gaps: ["2027-01-11,07:00,6,Maya,", "2027-01-12,07:00,6,Maya,"],
    phrases: [`main,Here's {next}!,,`, "goodbye,It's back tomorrow.,next back tomorrow,"],
  }

  with_week(given, () => {
    expect run_command("week") == CommandResult {
      stdout: "Filled 4 of 4 gaps with 2 recordings.\n",
      stderr: "between-shows: warning: the phrase \"It's back tomorrow.\" is true at no gap\n",
    }
  })
}

// --- What's true at the start and end of a day ---

const just_starting = "main,We're just starting for today!,opening,1"

test "a channel that's on round the clock isn't said to be starting on its first day"
    with scenarios {
  given = Given {
    shows: ["2027-01-11,00:00,1440,Pip,", "2027-01-12,00:00,1440,Pip,"],
    gaps: ["2027-01-11,00:00,6,Maya,", "2027-01-12,00:00,6,Maya,"],
    phrases: [just_starting, `main,Here's {next}!,,`],
  }

  with_week(given, () => {
    expect run_command("week out").exit_code == 0
    expect read_file("out/playout.csv") is some(playout)
      and csv.rows(playout, ',')[1..].map(row => row[7]) == List.filled(4, "Here's Pip!")
  })
}

test "a feed opens from 04:00 on the first date, and at any time on a later one" with scenarios {
  given = Given {
    shows: ["2027-01-11,03:00,10,Pip,", "2027-01-12,00:00,10,Pip,"],
    gaps: ["2027-01-11,03:00,6,Maya,", "2027-01-12,00:00,6,Maya,"],
    phrases: [just_starting],
  }

  with_week(given, () => {
    stdout = """
      Filled 3 of 4 gaps with 1 recording.
      Unfilled: Monday 2027-01-11 03:00 on main, 6.00 s: no phrase is true here

      """
    expect run_command("week") == CommandResult { exit_code: 1, stdout }
  })
}

test "the sign-off in README.md says good night just after midnight" with scenarios {
  given = Given {
    shows: ["2027-01-11,23:00,30,Pip,", "2027-01-12,07:00,10,Pip,"],
    gaps: ["2027-01-12,00:30,9,Maya,plus1"],
    phrases: [
      "main,That's all for now.,back later,",
      "goodbye,Have a lovely day!,back later; morning,",
      `goodbye,"Night night, sleep tight.",back later; before 04:00,1`,
    ],
  }

  with_week(given, () => {
    expect run_command("week out").exit_code == 0
    expect read_file("out/playout.csv") is some(playout)
      and csv.rows(playout, ',')[1][7] == "That's all for now. Night night, sleep tight."
  })
}

test "a bedtime phrase is true at just one gap on each feed" with scenarios {
  given = Given {
    shows: evening.shows.map(row => row.replace("Moles", "Moon Bear")),
    gaps: ["2027-01-11,17:45,6,Maya,", "2027-01-11,18:45,6,Maya,"],
    phrases: [`main,Last one before bedtime: {next}.,last before 19:00,`],
  }

  with_week(given, () => {
    stdout = """
      Filled 2 of 4 gaps with 2 recordings.
      Unfilled: Monday 2027-01-11 17:45 on main, 6.00 s: no phrase is true here
      Unfilled: Monday 2027-01-11 19:45 on plus1, 6.00 s: no phrase is true here

      """
    expect run_command("week") == CommandResult { exit_code: 1, stdout }
  })
}

test "a feed that goes off air after midnight isn't closing" with scenarios {
  given = Given {
    shows: ["2027-01-11,23:00,30,Pip,", "2027-01-12,07:00,10,Pip,"],
    gaps: ["2027-01-11,23:30,6,Maya,"],
    phrases: ["main,That's all for today.,closing,"],
  }

  with_week(given, () => {
    stdout = """
      Filled 1 of 2 gaps with 1 recording.
      Unfilled: Tuesday 2027-01-12 00:30 on plus1, 6.00 s: no phrase is true here

      """
    expect run_command("week") == CommandResult { exit_code: 1, stdout }
  })
}

// --- Reading the files, and mistakes in them ---

test "gaps are read as a spreadsheet saves them, and CBBC 777 is four words" with scenarios {
  given = Given {
    shows: ["2027-01-11,07:00,10,CBBC 777,"],
    gaps: [],
    phrases: [`main,Here's {next}!,,`],
  }

  with_week(given, () => {
    saved = """
      \u{feff}Voice;Seconds;Notes;Feed;Date;Time
      MAYA;2.5;;main;2027-01-11;7:00
      ;;;;;
      maya;2.49;tight, sorry;+1;2027-01-11;08:00:00

      """
    write_file("week/gaps.csv", saved.replace("\n", "\r\n"))
    stdout = """
      Filled 1 of 2 gaps with 1 recording.
      Unfilled: Monday 2027-01-11 08:00 on plus1, 2.49 s: the shortest true phrase needs 2.50 s

      """
    expect run_command("week") == CommandResult { exit_code: 1, stdout }
  })
}

test "after a mistake in the input, nothing is written" with scenarios {
  with_week(evening, () => {
    expect run_command("week out --rest -1").exit_code == 2
    expect run_command("nowhere out") == CommandResult {
      exit_code: 2,
      stderr: "between-shows: nowhere/schedule.csv: no such file or folder\n",
    }

    write_file("week/voices.csv", "voice,pace\nMaya,150\n")
    expect run_command("week out") == CommandResult {
      exit_code: 2,
      stderr: "between-shows: gaps.csv, line 4: voice should be one of the listed voices, not \"Tom\"\n",
    }

    expect read_file("out/playout.csv") is none
  })
}

test "a programme that overlaps another on just the later feed is a mistake" with scenarios {
  given = Given {
    shows: [
      "2027-01-11,07:00,10,Pip,",
      "2027-01-11,07:10,10,Moon Bear,",
      "2027-01-11,08:19,5,Stories,plus1",
    ],
    gaps: ["2027-01-11,07:10,6,Maya,"],
    phrases: [`main,Here's {next}!,,`],
  }

  with_week(given, () => {
    expect run_command("week") == CommandResult {
      exit_code: 2,
      stderr: "between-shows: schedule.csv, line 4: Stories overlaps Moon Bear at 08:10 on plus1\n",
    }
  })
}

test "a misplaced quote near the top is reported as it is lower down, and not blamed on the header"
    with scenarios {
  morning = `hello,"Good morning, everyone! Happy {day}!",opening; morning,1`
  wakey = `hello,"Wakey wakey, sleepyheads! It's {time}.",opening; morning,1`

  // A cell with no closing quote runs on to the next quote, which is a line further down.
  (slipped, further, problem) = each(
    (morning.replace(`,"`, `, "`), 0, "an unquoted cell contains a quote"),
    (morning.replace(`",`, ","), 1, "there's text after a cell's closing quote"),
  )
  (rows, line): (List<Text>, Int) = each(([slipped, wakey], 2), ([wakey, slipped, wakey], 3))
  given = Given { gaps: ["2027-01-11,07:10,6,Maya,"], phrases: rows + [wakey, wakey] }
  with_week(given, () => {
    expect run_command("week") == CommandResult {
      exit_code: 2,
      stderr: "between-shows: phrases.csv, line {line + further}: {problem}\n",
    }
  })
}

test "a library that can't be read is a mistake, and isn't taken for a missing one" with scenarios {
  (path, problem) = each(
    ("week/recorded.csv", "recorded.csv, line 1: there's no column called recording"),
    ("week/recorded.csv/notes.txt", "week/recorded.csv: it's a folder"),
  )
  with_week(evening, () => {
    write_file(path, "")
    expect run_command("week out")
      == CommandResult { exit_code: 2, stderr: "between-shows: {problem}\n" }
  })
}

test "a made recording with the name of other words is a mistake" with scenarios {
  wrong_name = maya("Here's Pip!")
  given = Given {
    gaps: ["2027-01-11,07:10,6,Maya,"],
    phrases: [`main,Here's {next}!,,`],
    takes: ["{wrong_name},Maya,Here's Moon Bear!,1.2"],
  }

  with_week(given, () => {
    expect run_command("week") == CommandResult {
      exit_code: 2,
      stderr: "between-shows: recorded.csv, line 2: recording should be the name for that voice "
        + "and words, not \"{wrong_name}\"\n",
    }
  })
}

test "an earlier list that can't be read is a mistake, and nothing is written" with scenarios {
  (file, problem) = each(
    ("old.csv", "old.csv: no such file or folder"),
    ("week/gaps.csv", "week/gaps.csv, line 1: there's no column called recording"),
  )
  with_week(evening, () => {
    expect run_command("week out --keep {file}")
      == CommandResult { exit_code: 2, stderr: "between-shows: {problem}\n" }
    expect read_file("out/playout.csv") is none
  })
}

test "a pin with its blanks filled in is a mistake" with scenarios {
  given = Given {
    gaps: ["2027-01-11,07:00,6,Maya,,", "2027-01-11,07:10,6,Maya,,Here's Moon Bear!"],
    pin_heading: "say",
    phrases: [`main,Here's {next}!,,`],
  }

  with_week(given, () => {
    expect run_command("week") == CommandResult {
      exit_code: 2,
      stderr: "between-shows: gaps.csv, line 3: say should be the words of one of the phrases, "
        + "or blank, not \"Here's Moon Bear!\"\n",
    }
  })
}

// --- Warnings ---

test "a doubtful phrase gets a warning, and the week is still planned" with scenarios {
  given = Given { ..evening, phrases: ["main,Back tomorrow!,,"] }
  with_week(given, () => {
    expect run_command("week") == CommandResult {
      stdout: "Filled 6 of 6 gaps with 2 recordings.\n",
      stderr: "between-shows: warning: the phrase \"Back tomorrow!\" says \"tomorrow\", "
        + "but no condition checks that\n",
    }
  })
}

test "a phrase that's true at no gap gets a warning, and changes nothing" with scenarios {
  when = each("saturday; sunday", "from 22:00; before 02:00", "last before 7:00")
  given = Given {
    gaps: ["2027-01-11,07:10,6,Maya,"],
    phrases: [`main,Here's {next}!,,`, "hello,Hooray!,{when},"],
  }

  with_week(given, () => {
    expect run_command("week") == CommandResult {
      stdout: "Filled 2 of 2 gaps with 1 recording.\n",
      stderr: "between-shows: warning: the phrase \"Hooray!\" is true at no gap\n",
    }
  })
}

test "pins under another heading, or none, get a warning and change nothing" with scenarios {
  heading = each("says", "")
  given = Given {
    gaps: [`2027-01-11,07:10,6,Maya,,Here's {next}!`],
    pin_heading: heading,
    phrases: [`main,Here's {next}!,,`],
  }

  with_week(given, () => {
    expect run_command("week") == CommandResult {
      stdout: "Filled 2 of 2 gaps with 1 recording.\n",
      stderr: `between-shows: warning: gaps.csv, line 2: "Here's {next}!" is a phrase, `
        + "but its column isn't called say\n",
    }
  })
}

// --- Saving the folder ---

test "earlier scripts are never overwritten" with scenarios {
  morning = Given { gaps: ["2027-01-11,07:10,6,Maya,"], phrases: [`main,Here's {next}!,,`] }
  (given, script) = each((evening, "script-tom.txt"), (morning, "script-maya.txt"))
  with_week(given, () => {
    write_file("out/{script}", "recorded on Friday\n")
    expect run_command("week out") == CommandResult {
      exit_code: 3,
      stderr: "between-shows: can't create the folder out: it already exists\n",
    }

    expect read_file("out/{script}") == "recorded on Friday\n"
    for name in ["playout.csv", "recorded.csv", "script-maya.txt", "script-tom.txt"] {
      expect name == script or read_file("out/{name}") is none
    }
  })
}

test "whatever fails, all of the files are written or none" with scenarios {
  with_week(evening, () => check_all_or_nothing("week out"))
}

test "if two runs write to one folder at once, it gets the files of just one" with scenarios {
  other = Given {
    ..evening,
    gaps: evening.gaps.map(row => row.replace("Tom", "Ade")),
    voices: ["Maya,150", "Ade,120"],
    phrases: ["main,Hello!,,"],
  }

  with_week(evening, () => {
    for (path, text) in other.files("other") { write_file(path, text) }

    check_concurrent("week out", "other out")
  })
}

// --- The library ---

test "even an empty library is counted in the summary" with scenarios {
  given = Given { ..evening, takes: [] }
  with_week(given, () => {
    expect run_command("week") == CommandResult {
      stdout: "Filled 6 of 6 gaps with 5 recordings.\nAlready made: 0. To record: 5.\n",
    }
  })
}

test "a made recording is played on the feed where it's true, and the other is scripted"
    with scenarios {
  given = Given {
    gaps: ["2027-01-11,07:10,6,Maya,"],
    phrases: [`hello,It's {time}.,,`, `main,Here's {next}!,,`],
    takes: [
      made("It's ten past seven. Here's Moon Bear!", "3.6"),
      made("Here's Moon Bear!", "1.7", voice: "Tom"),
      made("Here's Moon Bear!", ""),
    ],
  }

  with_week(given, () => {
    expect run_command("week out") == CommandResult {
      stdout: "Filled 2 of 2 gaps with 2 recordings.\nAlready made: 1. To record: 1.\n",
    }
  })
}

test "an unfilled gap needs the longer of the estimate and the measured length" with scenarios {
  given = Given {
    gaps: [
      "2027-01-11,07:00,0.9,Maya,main",
      "2027-01-11,07:10,2.8,Maya,main",
      "2027-01-11,08:10,2.79,Maya,plus1",
    ],
    phrases: [`main,Here's {next}!,,`],
    takes: [made("Here's Pip!", "0.8"), made("Here's Moon Bear!", "2.8")],
  }

  with_week(given, () => {
    stdout = """
      Filled 1 of 3 gaps with 1 recording.
      Already made: 1. To record: 0.
      Unfilled: Monday 2027-01-11 07:00 on main, 0.90 s: the shortest true phrase needs 1.00 s
      Unfilled: Monday 2027-01-11 08:10 on plus1, 2.79 s: the shortest true phrase needs 2.80 s

      """
    expect run_command("week") == CommandResult { exit_code: 1, stdout }
  })
}

test "a made recording still has its rest" with scenarios {
  given = Given {
    shows: three_shows,
    gaps: ["2027-01-11,07:00,3,Maya,main", "2027-01-11,07:20,3,Maya,main"],
    phrases: [`main,Here's {next}!,,`, "main,Now it's Pip!,next is Pip,"],
    takes: [made("Here's Pip!", "1.6")],
  }

  with_week(given, () => {
    expect run_command("week") == CommandResult {
      stdout: "Filled 2 of 2 gaps with 2 recordings.\nAlready made: 1. To record: 1.\n",
    }
  })
}

test "the library that's written can be filled in and used, and then nothing is left to record"
    with scenarios {
  words = each(`Here's {next}!`, "=Hi; -Hi", "'=Hi", "'Tis Zoë!", `"""Ready"", @home"`)
  given = Given { gaps: ["2027-01-11,07:00,3,Maya,"], phrases: ["main,{words},,"] }
  with_week(given, () => {
    totals = "Filled 2 of 2 gaps with 1 recording.\n"
    expect run_command("week out") == CommandResult { stdout: totals }

    blank = read_file("out/recorded.csv") else panic("it was written")
    filled = blank.replace(",\n", ",2.5\r\n").replace(",\"\"\n", ",2.5\r\n")
    write_file("week/recorded.csv", filled)
    expect run_command("week next")
      == CommandResult { stdout: "{totals}Already made: 1. To record: 0.\n" }
    expect read_file("next/script-maya.txt") is none
    expect read_file("next/recorded.csv") is some(next)
      and csv.rows(next, ',') == csv.rows(filled.replace("2.5", "2.50"), ',')
  })
}

// --- Planning again with --keep ---

test "only the untrue link changes, and planning once more changes nothing" with scenarios {
  given = Given {
    shows: three_shows,
    gaps: [
      "2027-01-11,07:00,3,Maya,main",
      "2027-01-11,07:10,3,Maya,main",
      "2027-01-11,07:20,3,Maya,main",
    ],
    phrases: [`main,Here's {next}!,,`, "main,Now it's Pip!,next is Pip,"],
    old_list: [
      played("main,2027-01-11,07:00,3.00", "Now it's Pip!", "1.50"),
      played("main,2027-01-11,07:10,3.00", "Here's Tiny Diggers!", "1.50"),
      played("main,2027-01-11,07:20,3.00", "Now it's Pip!", "1.50"),
      played("main,2027-01-11,07:30,3.00", "Here's Captain Sock!", "1.50"),
    ],
  }

  with_week(given, () => {
    totals = "Filled 3 of 3 gaps with 2 recordings.\n"
    change = changed("07:10 on main", "Here's Tiny Diggers!", "Here's Moon Bear!")
    expect run_command("week out --keep old.csv") == CommandResult { stdout: "{totals}{change}\n" }
    expect run_command("week --keep out/playout.csv") == CommandResult { stdout: totals }
  })
}

test "changes come before unfilled gaps, and a new gap or one that's still unfilled has none"
    with scenarios {
  given = Given {
    gaps: ["2027-01-11,07:00,3,Maya,main", "2027-01-11,07:10,1,Maya,"],
    phrases: [`main,Here's {next}!,,`],
    old_list: [
      played("plus1,2027-01-11,08:10,3.00", "Here's Moon Bear!", "1.50"),
      "main,2027-01-11,07:10,1.00,Maya,UNFILLED,,,the shortest true phrase needs 1.50 s",
    ],
  }

  with_week(given, () => {
    stdout = """
      Filled 1 of 3 gaps with 1 recording.
      {changed("08:10 on plus1", "Here's Moon Bear!", none)}
      Unfilled: Monday 2027-01-11 07:10 on main, 1.00 s: the shortest true phrase needs 1.50 s
      Unfilled: Monday 2027-01-11 08:10 on plus1, 1.00 s: the shortest true phrase needs 1.50 s

      """
    expect run_command("week --keep old.csv") == CommandResult { exit_code: 1, stdout }
  })
}

test "a gap that was unfilled takes the longest made recording that suits it" with scenarios {
  given = Given {
    gaps: ["2027-01-11,07:10,7,Maya,main"],
    phrases: ["hello,Hello!,,", `main,Here's {next}!,,`, "goodbye,Enjoy!,,"],
    takes: [
      made("Here's Moon Bear!", "1.5"),
      made("Enjoy! Here's Moon Bear!", "4"),
      made("Hello! Here's Moon Bear! Enjoy!", "2.6"),
      made("Hello! Enjoy!", "3.5"),
      made("Hello! Here's Moon Bear!", "2.1"),
    ],
    old_list: ["main,2027-01-11,07:10,7.00,Maya,UNFILLED,,,no phrase is true here"],
  }

  with_week(given, () => {
    stdout = """
      Filled 1 of 1 gap with 1 recording.
      Already made: 1. To record: 0.
      {changed("07:10 on main", none, "Hello! Here's Moon Bear! Enjoy!")}

      """
    expect run_command("week --keep old.csv") == CommandResult { stdout }
  })
}

test "a take that ran long isn't kept, though its gap then loses the bedtime phrase"
    with scenarios {
  given = Given {
    shows: ["2027-01-11,18:30,15,Pip,", "2027-01-11,18:45,15,Moon Bear,"],
    gaps: ["2027-01-11,18:45,4,Maya,main"],
    phrases: [`main,Last one before bedtime: {next}.,last before 19:00,2`, `main,Here's {next}!,,`],
    takes: [made("Last one before bedtime: Moon Bear.", "4.2")],
    old_list: [played("main,2027-01-11,18:45,4.00", "Last one before bedtime: Moon Bear.", "3.00")],
  }

  with_week(given, () => {
    stdout = """
      Filled 1 of 1 gap with 1 recording.
      Already made: 0. To record: 1.
      {changed("18:45 on main", "Last one before bedtime: Moon Bear.", "Here's Moon Bear!")}

      """
    expect run_command("week --keep old.csv") == CommandResult { stdout }
  })
}

test "a take that's too long by the earlier list isn't kept, unless the library says that it fits"
    with scenarios {
  given = Given {
    gaps: ["2027-01-11,07:10,3,Maya,main"],
    phrases: [`main,Here's {next}!,,`, `main,Now it's time for {next}.,,`],
    old_list: [played("main,2027-01-11,07:10,6.00", "Here's Moon Bear!", "5.00")],
  }

  with_week(given, () => {
    totals = "Filled 1 of 1 gap with 1 recording.\n"
    change = changed("07:10 on main", "Here's Moon Bear!", "Now it's time for Moon Bear.")
    expect run_command("week --keep old.csv") == CommandResult { stdout: "{totals}{change}\n" }

    write_file("week/recorded.csv", csv_text(library_header, [made("Here's Moon Bear!", "2.4")]))
    expect run_command("week --keep old.csv")
      == CommandResult { stdout: "{totals}Already made: 1. To record: 0.\n" }
  })
}

test "an earlier length holds in every gap and in the new list, and its recording is still scripted"
    with scenarios {
  given = Given {
    gaps: ["2027-01-11,07:10,5,Maya,main,", `2027-01-11,08:10,4.99,Maya,plus1,Here's {next}!`],
    pin_heading: "say",
    phrases: [`main,Here's {next}!,,`],
    old_list: [played("main,2027-01-11,07:10,6.00", "Here's Moon Bear!", "5.00")],
  }

  with_week(given, () => {
    stdout = """
      Filled 1 of 2 gaps with 1 recording.
      Not pinned: Monday 2027-01-11 08:10 on plus1: it needs 5.00 s
      Unfilled: Monday 2027-01-11 08:10 on plus1, 4.99 s: the shortest true phrase needs 5.00 s

      """
    expect run_command("week out --keep old.csv") == CommandResult { exit_code: 1, stdout }
    expect run_command("week --keep out/playout.csv") == CommandResult { exit_code: 1, stdout }
    expect read_file("out/script-maya.txt") is some(script) and script.contains("Here's Moon Bear!")
    expect read_file("out/recorded.csv") is some(library)
      and csv.rows(library, ',')[1..]
        == [[maya("Here's Moon Bear!"), "Maya", "Here's Moon Bear!", ""]]
  })
}

test "the longest of a recording's earlier lengths is heeded, and a total isn't" with scenarios {
  given = Given {
    gaps: ["2027-01-11,07:10,3,Maya,main", "2027-01-11,08:10,4,Maya,plus1"],
    phrases: [`main,Here's {next}!,,`],
    old_list: [
      played("main,2027-01-11,07:10,6.00", "Here's Moon Bear!", "1.50"),
      played("plus1,2027-01-11,08:10,6.00", "Here's Moon Bear!", "4.00"),
      ",,,,,,5.50,,",
    ],
  }

  with_week(given, () => {
    stdout = """
      Filled 1 of 2 gaps with 1 recording.
      {changed("07:10 on main", "Here's Moon Bear!", none)}
      Unfilled: Monday 2027-01-11 07:10 on main, 3.00 s: the shortest true phrase needs 4.00 s

      """
    expect run_command("week --keep old.csv") == CommandResult { exit_code: 1, stdout }
  })
}

// --- Pins ---

test "a pin is scripted for the feed where it's true, and reported on the other" with scenarios {
  given = Given {
    gaps: ["2027-01-11,07:10,6,Maya,,Time for breakfast!"],
    pin_heading: "say",
    phrases: [`main,Here's {next}!,,`, "hello,Time for breakfast!,before 08:00,"],
  }

  with_week(given, () => {
    stdout = """
      Filled 2 of 2 gaps with 2 recordings.
      Not pinned: Monday 2027-01-11 08:10 on plus1: it isn't true there

      """
    expect run_command("week out") == CommandResult { stdout }
    expect read_file("out/playout.csv") is some(playout)
      and csv.rows(playout, ',')[1..].map(row => row[7])
        == ["Time for breakfast!", "Here's Moon Bear!"]
    expect read_file("out/script-maya.txt") is some(script) and script.count("breakfast") == 1
  })
}

test "a pinned link is taken from the library, though another phrase has priority" with scenarios {
  given = Given {
    gaps: [`2027-01-11,07:10,9,Maya,,Here's {next}!`],
    pin_heading: "say",
    phrases: ["hello,Hello there!,,", `main,Here's {next}!,,`, `main,Now it's time for {next}.,,2`],
    takes: [made("Here's Moon Bear!", "1.6")],
  }

  with_week(given, () => {
    expect run_command("week out") == CommandResult {
      stdout: "Filled 2 of 2 gaps with 1 recording.\nAlready made: 1. To record: 0.\n",
    }

    expect read_file("out/script-maya.txt") is none
    expect read_file("out/playout.csv") is some(playout)
      and playout.count(",{maya("Here's Moon Bear!")},1.60,Here's Moon Bear!,") == 2
  })
}

fn old_moon_bear() -> List<Text> {
  [
    played("main,2027-01-11,07:10,6.00", "Here's Moon Bear!", "1.50"),
    played("plus1,2027-01-11,08:10,6.00", "Here's Moon Bear!", "1.50"),
  ]
}

test "a pin for both feeds is filled in for each, and replaces their old recording" with scenarios {
  given = Given {
    gaps: [`2027-01-11,07:10,6,Maya,,It's {time}.`],
    pin_heading: "say",
    phrases: [`hello,It's {time}.,,`, `main,Here's {next}!,,`],
    old_list: old_moon_bear(),
  }

  with_week(given, () => {
    stdout = """
      Filled 2 of 2 gaps with 2 recordings.
      {changed("07:10 on main", "Here's Moon Bear!", "It's ten past seven.")}
      {changed("08:10 on plus1", "Here's Moon Bear!", "It's ten past eight.")}

      """
    expect run_command("week --keep old.csv") == CommandResult { stdout }
  })
}

test "a pin needs no rest, and isn't a change if the gap had those words" with scenarios {
  given = Given {
    gaps: ["2027-01-11,07:00,6,Maya,main,Enjoy!", "2027-01-11,07:10,6,Maya,main,Enjoy!"],
    pin_heading: "say",
    phrases: [`main,Here's {next}!,,`, "goodbye,Enjoy!,next,"],
    old_list: [played("main,2027-01-11,07:00,6.00", "Enjoy!", "0.50")],
  }

  with_week(given, () => {
    expect run_command("week --keep old.csv")
      == CommandResult { stdout: "Filled 2 of 2 gaps with 1 recording.\n" }
  })
}

test "a longer gap lets a pinned recording rest, though it's made" with scenarios {
  given = Given {
    gaps: ["2027-01-11,07:00,6,Maya,main,", "2027-01-11,07:10,2,Maya,main,Stay with us!"],
    pin_heading: "say",
    phrases: ["main,Stay with us!,,", "main,Here we go!,,"],
    takes: [made("Stay with us!", "1.5")],
    old_list: [
      "main,2027-01-11,07:00,0.10,Maya,UNFILLED,,,no phrase is true here",
      "main,2027-01-11,07:10,0.10,Maya,UNFILLED,,,no phrase is true here",
    ],
  }

  with_week(given, () => {
    stdout = """
      Filled 2 of 2 gaps with 2 recordings.
      Already made: 1. To record: 1.
      {changed("07:00 on main", none, "Here we go!")}
      {changed("07:10 on main", none, "Stay with us!")}

      """
    expect run_command("week --keep old.csv") == CommandResult { stdout }
  })
}

test "a pin that's too long is reported after the changes, and its gap keeps its recording"
    with scenarios {
  given = Given {
    gaps: [
      `2027-01-11,07:10,2.99,Maya,main,Now it's time for {next}.`,
      `2027-01-11,08:10,3,Maya,plus1,Now it's time for {next}.`,
    ],
    pin_heading: "say",
    phrases: [`main,Here's {next}!,,`, `main,Now it's time for {next}.,,`],
    old_list: old_moon_bear(),
  }

  with_week(given, () => {
    stdout = """
      Filled 2 of 2 gaps with 2 recordings.
      {changed("08:10 on plus1", "Here's Moon Bear!", "Now it's time for Moon Bear.")}
      Not pinned: Monday 2027-01-11 07:10 on main: it needs 3.00 s

      """
    expect run_command("week --keep old.csv") == CommandResult { stdout }
  })
}

test "dropped pins come before unfilled gaps, each with the longer of its lengths" with scenarios {
  given = Given {
    gaps: [
      `2027-01-11,07:00,0.5,Maya,main,Now it's time for {next}.`,
      `2027-01-11,07:10,3.2,Maya,,Now it's time for {next}.`,
    ],
    pin_heading: "say",
    phrases: [`main,Here's {next}!,,`, `main,Now it's time for {next}.,,`],
    takes: [made("Now it's time for Moon Bear.", "3.5")],
  }

  with_week(given, () => {
    stdout = """
      Filled 2 of 3 gaps with 1 recording.
      Already made: 0. To record: 1.
      Not pinned: Monday 2027-01-11 07:00 on main: it needs 2.50 s
      Not pinned: Monday 2027-01-11 07:10 on main: it needs 3.50 s
      Not pinned: Monday 2027-01-11 08:10 on plus1: it needs 3.50 s
      Unfilled: Monday 2027-01-11 07:00 on main, 0.50 s: the shortest true phrase needs 1.00 s

      """
    expect run_command("week") == CommandResult { exit_code: 1, stdout }
  })
}
