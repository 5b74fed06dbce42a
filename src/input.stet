// Turns the producer's files into a week to plan.
import csv
import time
import ./clock { Minute }
import ./library { Library }
import ./phrases { Part, Phrase }
import ./recordings { Recording }
import ./schedule { Feed, Schedule, Show }
import ./sheets { Cell, Row, Sheet }
import ./timing { Gap, Pace, Seconds, Voice }
import ./week { EarlierList, Pins, Week }

pub data Files {
  schedule: Sheet,
  gaps: Sheet,
  voices: Sheet,
  phrases: Sheet,
  recorded: Sheet? = none,
  earlier: Sheet? = none,
}

pub data Input {
  week: Week,
  // Cells of gaps.csv that look like pins, but are in other columns. They only get a warning.
  stray_pins: List<Cell>,
}

pub fn parse(files: Files) -> Input {
  shows = read_schedule(files.schedule)
  voices = read_voices(files.voices)
  (gap_rows, ignored) =
    files.gaps.rows_and_ignored(["date", "time", "seconds", "voice", "feed"], optional: ["say"])
  gaps = read_gaps(gap_rows, shows, voices)
  book = read_phrases(files.phrases)
  pins = read_pins(gap_rows, book)
  library = read_library(files.recorded, voices)
  earlier = read_earlier(files.earlier, gaps, voices)
  named = library.measured.keys() + earlier.played.values().filter_map(recording => recording)
  week = Week {
    schedule: shows,
    gaps: spelled_as_in(named, gaps),
    phrases: book,
    library,
    earlier,
    pins,
  }

  Input { week, stray_pins: find_stray_pins(ignored, book) }
}

// Spells each gap's voice as the last of its recordings does. Their names depend on the spelling,
// so otherwise they'd all be recorded again if voices.csv changed Maya to MAYA.
fn spelled_as_in(named: [Recording], gaps: [Gap]) -> List<Gap> {
  var spellings = Map<Text, Text>()
  for recording in named { spellings[timing.slug(recording.voice)] = recording.voice }

  gaps.map(gap => {
    name = spellings.get(timing.slug(gap.voice.name)) else gap.voice.name
    Gap { ..gap, voice: Voice { ..gap.voice, name } }
  })
}

// Returns when the row is on air, on each of its feeds. A row for one feed gives the time on that
// feed. A row for both gives the time on the main feed.
fn air_times(row: Row) -> List<(Feed, Minute)> {
  at = listed_time(row)
  match row.cell("feed").lower_ascii() {
    "" | "both" => [
      (:main, on_calendar(at, row)),
      (:plus1, on_calendar(at + Feed.plus1.delay, row)),
    ]
    "main" => [(:main, on_calendar(at, row))]
    "plus1" | "+1" => [(:plus1, on_calendar(at, row))]
    else => fail row.expected("feed", "main, plus1, both or blank")
  }
}

fn listed_time(row: Row) -> Int {
  date = time.Date.parse(row.cell("date")) else fail row.expected("date", "like 2027-01-11")
  minutes = clock.parse_time(row.cell("time")) else fail row.expected("time", "like 07:30")
  date.day_number() * clock.day + minutes
}

fn on_calendar(at: i128, row: Row) -> Minute {
  Minute.of(at) else fail row.mistake("this runs past the year 9999")
}

fn read_schedule(sheet: Sheet) -> Schedule {
  var shows = Schedule.new()
  for row in sheet.rows(["date", "time", "minutes", "programme", "feed"]) {
    title = row.cell("programme")
    if timing.count_words(title) == 0 { fail row.expected("programme", "a title") }
    some(minutes) = row.cell("minutes").to_int() else fail row.expected("minutes", "a whole number")
    if minutes < 1 { fail row.expected("minutes", "at least 1") }

    for (feed, start) in air_times(row) {
      end = on_calendar(i128(start) + minutes, row)
      shows.add(Show { feed, start, end, title }) catch clash {
        other = "{clash.earlier.title} at {clock.time_text(clash.earlier.start)}"
        fail row.mistake("{title} overlaps {other} on {feed.name}")
      }
    }
  }

  shows
}

// Returns the voices by their slugs, so that no two share a script's file.
fn read_voices(sheet: Sheet) -> Map<Text, Voice> {
  var voices = Map<Text, Voice>()
  for row in sheet.rows(["voice", "pace"]) {
    pace = Pace.of(row.cell("pace").to_int() else fail bad_pace(row)) else fail bad_pace(row)
    voice = Voice { name: row.cell("voice"), pace }
    slug = timing.slug(voice.name)
    if slug.is_empty() { fail row.expected("voice", "a name") }
    if voices.get(slug) is some(other) { fail row.mistake("{other.name} is already listed") }
    voices[slug] = voice
  }

  voices
}

fn bad_pace(row: Row) -> sheets.Mistake {
  row.expected("pace", "a whole number of words a minute, such as 150")
}

fn read_gaps(rows: [Row], shows: Schedule, voices: Map<Text, Voice>) -> List<Gap> {
  var gaps = List<Gap>(), taken = Set<(Feed, Minute)>()
  for row in rows {
    seconds =
      timing.parse_seconds(row.cell("seconds")) else fail row.expected("seconds", "like 8 or 7.25")
    voice = voices.get(timing.slug(row.cell("voice")))
      else fail row.expected("voice", "one of the listed voices")

    for (feed, at) in air_times(row) {
      place = "at {clock.time_text(at)} on {feed.name}"
      if not shows.has_junction(feed, at) {
        fail row.mistake("no programme starts or ends {place}")
      }

      if not taken.add((feed, at)) { fail row.mistake("there's already a gap {place}") }
      gaps.push(Gap { feed, at, seconds, voice })
    }
  }

  gaps
}

fn read_phrases(sheet: Sheet) -> List<Phrase> {
  var found = List<Phrase>()
  for row in sheet.rows(["part", "words", "when", "priority"]) {
    found.push(read_phrase(row) catch phrases.PhraseError(e) { fail row.mistake("{e}") })
  }

  found
}

fn read_phrase(row: Row) -> Phrase {
  part = Part.from_name(row.cell("part").lower_ascii())
    else fail row.expected("part", "hello, recap, main or goodbye")
  pattern = row.cell("words")
  if timing.count_words(pattern) == 0 { fail row.expected("words", "something to say") }

  Phrase {
    part,
    pattern,
    pieces: phrases.parse_words(pattern),
    conditions: phrases.parse_conditions(row.cell("when")),
    priority: parse_priority(row.cell("priority"))
      else fail row.expected("priority", "a whole number from 0 up, or blank"),
  }
}

fn parse_priority(text: Str) -> Size? {
  if text.is_empty() { 0 } else { Size.of(try text.to_int()) }
}

fn is_phrase(words: Str, book: [Phrase]) -> Bool { book.any(phrase => phrase.pattern == words) }

fn read_pins(gap_rows: [Row], book: [Phrase]) -> Pins {
  var pins: Pins = Map()
  for row in gap_rows {
    pattern = row.cell("say")
    if pattern.is_empty() { continue }
    if not is_phrase(pattern, book) {
      fail row.expected("say", "the words of one of the phrases, or blank")
    }

    for place in air_times(row) { pins[place] = pattern }
  }

  pins
}

// Returns the first cell in each column that has a phrase's words.
fn find_stray_pins(ignored: [Cell], book: [Phrase]) -> List<Cell> {
  var found = List<Cell>(), columns = Set<Size>()
  for cell in ignored {
    if is_phrase(cell.text, book) and columns.add(cell.column) { found.push(cell) }
  }

  found
}

fn read_library(file: Sheet?, voices: Map<Text, Voice>) -> Library {
  sheet = file else return Library.absent()
  var measured = Map<Recording, Seconds>()
  for row in sheet.rows(["recording", "voice", "words", "seconds"]) {
    if row.cell("seconds").is_empty() { continue }
    seconds = timing.parse_seconds(row.cell("seconds")) else fail bad_length(row)
    if seconds == 0 { fail bad_length(row) }

    recording = read_recording(row, voices)
    if measured.has(recording) { fail row.mistake("{recording.name()} is already listed") }
    measured[recording] = seconds
  }

  Library.of(measured)
}

fn bad_length(row: Row) -> sheets.Mistake {
  row.expected("seconds", "above 0, like 3 or 2.75, or blank")
}

fn read_earlier(file: Sheet?, gaps: [Gap], voices: Map<Text, Voice>) -> EarlierList {
  sheet = file else return EarlierList {}
  places = Set.of(gaps.map(gap => (gap.feed, gap.at)))
  columns: [Str] = ["feed", "date", "time", "voice", "recording", "words"]
  var earlier = EarlierList {}
  for row in sheet.rows(columns, optional: ["length"]) {
    // A length alone, such as a spreadsheet's total, isn't for any gap.
    if columns.all(column => row.cell(column).is_empty()) { continue }
    feed =
      Feed.from_name(row.cell("feed").lower_ascii()) else fail row.expected("feed", "main or plus1")
    at = on_calendar(listed_time(row), row)
    if not places.has((feed, at)) { continue }
    if earlier.played.has((feed, at)) {
      fail row.mistake("there's already a row for the gap at {clock.time_text(at)} on {feed.name}")
    }

    is_filled = row.cell("recording") != "UNFILLED"
    played: Recording? = if is_filled { read_recording(row, voices) } else { none }
    earlier.played[(feed, at)] = played
    if read_earlier_length(row) is some(length) and played is some(recording) {
      edit longest = earlier.lengths.get_or_insert(recording, length)
      longest = max(longest, length)
    }
  }

  earlier
}

fn read_earlier_length(row: Row) -> Seconds? {
  if row.cell("length").is_empty() { return none }
  timing.parse_seconds(row.cell("length"))
    else fail row.expected("length", "seconds, like 3 or 2.75, or blank")
}

// A name depends on how its voice is spelled, which can be as in voices.csv or as in the row.
fn read_recording(row: Row, voices: Map<Text, Voice>) -> Recording {
  voice = csv.unescape_formula(row.cell("voice"))
  text = csv.unescape_formula(row.cell("words"))
  spellings: List<Text> = [voices.get(timing.slug(voice))?.name else voice, voice]
  spellings
      .map(spelling => Recording { voice: spelling, text })
      .first_where(recording => recording.name() == row.cell("recording"))
    else fail row.expected("recording", "the name for that voice and words")
}
