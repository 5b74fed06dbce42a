import csv
import ./planner
import ./samples { evenings, gap_at, made, name_of, phrase }
import ./timing { Gap }

fn documents_for(gaps: [Gap], library: Library = Library.absent()) -> List<Document> {
  phrases = [phrase(:main, `Up next, {next}.`)]
  week = Week { schedule: evenings(), gaps, phrases, library }
  documents(planner.plan(week, 3h), week)
}

test "the playout list has every gap, and each voice's script has its recordings once" {
  written = documents_for([
    gap_at(0, "18:30", 4.5, :plus1),
    gap_at(0, "17:30", 10),
    gap_at(0, "19:00", 10, voice: "Ade"),
    gap_at(0, "18:00", 2, :plus1),
    gap_at(0, "18:00", 10, voice: "Tom"),
    gap_at(1, "17:00", 10),
  ])
  moles = name_of("Maya", "Up next, Moles.")
  pip = name_of("Maya", "Up next, Pip.")
  expect written.map(document => document.name)
    == ["playout.csv", "recorded.csv", "script-maya.txt", "script-tom.txt"]
  expect written[0].text == """
    feed,date,time,gap,voice,recording,length,words,problem
    main,2027-01-11,17:30,10.00,Maya,{moles},3.00,"Up next, Moles.",
    main,2027-01-11,18:00,10.00,Tom,{name_of("Tom", "Up next, Pip.")},3.00,"Up next, Pip.",
    main,2027-01-11,19:00,10.00,Ade,UNFILLED,,,no phrase is true here
    main,2027-01-12,17:00,10.00,Maya,{pip},3.00,"Up next, Pip.",
    plus1,2027-01-11,18:00,2.00,Maya,UNFILLED,,,the shortest true phrase needs 3.00 s
    plus1,2027-01-11,18:30,4.50,Maya,{moles},3.00,"Up next, Moles.",

    """
  expect written[2].text == """
    Recording script for Maya
    2 recordings, at 60 words a minute

    1. {moles}
       About 3.00 s, and no more than 4.50 s. 2 plays, from Monday 2027-01-11 17:30 on main.

           Up next, Moles.

    2. {pip}
       About 3.00 s, and no more than 10.00 s. 1 play, from Tuesday 2027-01-12 17:00 on main.

           Up next, Pip.

    """
}

test "scripts leave out what's made, and the playout list has its measured length" {
  gaps = [gap_at(0, "17:00", 10), gap_at(0, "17:30", 10)]
  written = documents_for(gaps, made([("Up next, Pip.", 2.5)]))
  expect csv.rows(written[0].text, ',').map(row => row[6]) == ["length", "2.50", "3.00"]
  expect written[2].text == """
    Recording script for Maya
    1 recording, at 60 words a minute

    1. {name_of("Maya", "Up next, Moles.")}
       About 3.00 s, and no more than 10.00 s. 1 play, from Monday 2027-01-11 17:30 on main.

           Up next, Moles.

    """
}

test "a voice with nothing to record gets no script" {
  gaps = [gap_at(0, "17:00", 10), gap_at(0, "18:00", 10, voice: "Tom")]
  expect documents_for(gaps, made([("Up next, Pip.", 2.5)])).map(document => document.name)
    == ["playout.csv", "recorded.csv", "script-tom.txt"]
}

test "the next library has every made row in order, and then what's scripted, as the scripts have it" {
  gaps = [
    gap_at(0, "17:30", 10),
    gap_at(0, "18:00", 10, voice: "Tom"),
    gap_at(0, "18:00", 10, :plus1),
    gap_at(0, "18:30", 10, voice: "Ade"),
    gap_at(1, "17:00", 10, voice: "Ade"),
  ]
  library = made([("Up next, Pip.", 2.5), ("Never played.", 12)], voice: "Ade")
  expect documents_for(gaps, library)[1].text == """
    \u{feff}recording,voice,words,seconds
    {name_of("Ade", "Up next, Pip.")},Ade,"Up next, Pip.",2.50
    {name_of("Ade", "Never played.")},Ade,Never played.,12.00
    {name_of("Maya", "Up next, Moles.")},Maya,"Up next, Moles.",
    {name_of("Maya", "Up next, Pip.")},Maya,"Up next, Pip.",
    {name_of("Tom", "Up next, Pip.")},Tom,"Up next, Pip.",
    {name_of("Ade", "Up next, Moles.")},Ade,"Up next, Moles.",

    """
}

test "words that a spreadsheet would run as a formula are marked in the list, but not in the script" {
  phrases = [phrase(:main, "=SUM(A1)")]
  week = Week { schedule: evenings(), gaps: [gap_at(0, "17:00", 10)], phrases }
  written = documents(planner.plan(week, 3h), week)
  expect csv.rows(written[0].text, ',')[1][7] == "'=SUM(A1)"
  expect csv.rows(written[1].text, ',')[1][2] == "'=SUM(A1)"
  expect written[2].text.ends_with(" =SUM(A1)\n")
}
