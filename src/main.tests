// These tests run the real main on a simulated machine.
import server/scenarios {
  CommandResult, check_all_or_nothing, check_concurrent, read_file, run_command, write_file,
}

const schedule_csv = """
  date,time,minutes,programme,feed
  2027-01-11,17:45,15,Pip,
  2027-01-11,18:00,45,Moles,
  2027-01-11,18:45,15,Stories,
  """

const gaps_csv = """
  date,time,seconds,voice,feed
  2027-01-11,17:45,5,Maya,
  2027-01-11,18:00,5,Maya,
  2027-01-11,18:45,5,Tom,
  """

const phrases_csv = `
  part,words,when,priority
  main,Here's {next}!,,
  main,Last one before bedtime: {next}.,last before 19:00,1
  `

fn with_week(scene: fn()) {
  scenarios.run(
    main,
    autostart: false,
    files: [
      ("week/schedule.csv", schedule_csv),
      ("week/gaps.csv", gaps_csv),
      ("week/voices.csv", "voice,pace\nMaya,150\nTom,120\n"),
      ("week/phrases.csv", phrases_csv),
    ],
    scene,
  )
}

test "a week becomes a playout list and scripts, with a different bedtime link on each feed"
    with scenarios {
  with_week(() => {
    expect run_command("week out")
      == CommandResult { stdout: "Filled 6 of 6 gaps with 5 recordings.\n" }
    playout = read_file("out/playout.csv") else panic("it was written")
    expect playout.lines()[1..].map(row => row.split(',').list()[7]) == [
      "Here's Pip!",
      "Here's Moles!",
      "Last one before bedtime: Stories.",
      "Last one before bedtime: Pip.",
      "Here's Moles!",
      "Here's Stories!",
    ]
    expect read_file("out/script-maya.txt") is some(script) and script.contains("3 recordings")
    expect read_file("out/script-tom.txt") is some(script) and script.contains("2 recordings")
  })
}

test "an unfilled gap is reported, and the rest are still written" with scenarios {
  with_week(() => {
    write_file("week/gaps.csv", "{gaps_csv}\n2027-01-11,19:00,5,Tom,main")
    stdout = """
      Filled 6 of 7 gaps with 5 recordings.
      Unfilled: Monday 2027-01-11 19:00 on main, 5.00 s: no phrase is true here

      """
    expect run_command("week") == CommandResult { exit_code: 1, stdout }
    expect run_command("week out") == CommandResult { exit_code: 1, stdout }
    expect read_file("out/playout.csv") is some(playout) and playout.count("UNFILLED") == 1
  })
}

test "after a mistake in the input, nothing is written" with scenarios {
  with_week(() => {
    expect run_command("week out --rest -1").exit_code == 2
    expect run_command("nowhere out") == CommandResult {
      exit_code: 2,
      stderr: "between-shows: nowhere/schedule.csv: no such file or folder\n",
    }

    write_file("week/voices.csv", "voice,pace\nMaya,150\n")
    expect run_command("week out") == CommandResult {
      exit_code: 2,
      stderr: "between-shows: gaps.csv, line 4: voice should be one of the listed voices, not \"Tom\"\n",
    }

    expect read_file("out/playout.csv") is none
  })
}

test "a doubtful phrase gets a warning, and the week is still planned" with scenarios {
  with_week(() => {
    write_file("week/phrases.csv", "part,words,when,priority\nmain,Back tomorrow!,,")
    expect run_command("week") == CommandResult {
      stdout: "Filled 6 of 6 gaps with 2 recordings.\n",
      stderr: "between-shows: warning: the phrase \"Back tomorrow!\" says \"tomorrow\", "
        + "but no condition checks that\n",
    }
  })
}

test "a recording rests for three hours, or as many as are asked for" with scenarios {
  (second, options, recordings) = each(
    ("09:59", "", "2 recordings"),
    ("10:00", "", "1 recording"),
    ("10:59", "--rest 4", "2 recordings"),
    ("11:00", "--rest 4", "1 recording"),
    ("07:01", "--rest 0", "1 recording"),
  )
  with_week(() => {
    write_file("week/phrases.csv", "part,words,when,priority\nmain,Hello!,,\nmain,Hooray!,,")
    rows = "2027-01-11,07:00,1,Pip,main\n2027-01-11,{second},1,Pip,main"
    write_file("week/schedule.csv", "date,time,minutes,programme,feed\n{rows}")
    write_file("week/gaps.csv", "date,time,seconds,voice,feed\n{rows.replace("Pip", "Maya")}")
    expect run_command("week {options}".trim())
      == CommandResult { stdout: "Filled 2 of 2 gaps with {recordings}.\n" }
  })
}

test "earlier scripts are never overwritten" with scenarios {
  with_week(() => {
    write_file("out/script-tom.txt", "recorded on Friday")
    expect run_command("week out") == CommandResult {
      exit_code: 3,
      stderr: "between-shows: can't create the folder out: it already exists\n",
    }

    expect read_file("out/script-tom.txt") == "recorded on Friday"
    expect read_file("out/playout.csv") is none
  })
}

test "whatever fails, all of the files are written or none" with scenarios {
  with_week(() => check_all_or_nothing("week out"))
}

test "if two runs write to one folder at once, it gets the files of just one" with scenarios {
  with_week(() => {
    write_file("other/schedule.csv", schedule_csv)
    write_file("other/gaps.csv", gaps_csv.replace("Tom", "Ade"))
    write_file("other/voices.csv", "voice,pace\nMaya,150\nAde,120\n")
    write_file("other/phrases.csv", "part,words,when,priority\nmain,Hello!,,")
    check_concurrent("week out", "other out")
  })
}

test "a library that can't be read is a mistake, and isn't taken for a missing one" with scenarios {
  (path, problem) = each(
    ("week/recorded.csv", "recorded.csv, line 1: there's no column called recording"),
    ("week/recorded.csv/notes.txt", "week/recorded.csv: it's a folder"),
  )
  with_week(() => {
    write_file(path, "")
    expect run_command("week out")
      == CommandResult { exit_code: 2, stderr: "between-shows: {problem}\n" }
  })
}
