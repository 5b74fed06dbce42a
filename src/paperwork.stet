// Writes the playout list, the next library, and a recording script for each voice.
import csv
import ./clock
import ./library { Library }
import ./links { Link, Needed, Unfilled, is_needed_for, needed_for, played_in }
import ./planner
import ./recordings { Recording }
import ./timing { Gap, Seconds, Voice }
import ./week { Week }

pub data Document { name: Text, text: Text }

spec fn Document.is_script_for(self, voice: Voice, links: [Link]) -> Bool {
  opaque
  @name == "script-{timing.slug(voice.name)}.txt" and any to_record: List<Take> {
    are_takes_for(to_record, voice, links) and is_script_of(@text, voice, to_record)
  }
}

// The links whose recordings aren't made.
spec fn still_to_record(links: [Link], library: Library) -> [Link] {
  links.filter(link => played_in(link) is some(recording) and not library.is_made(recording))
}

pub fn documents(links: [Link], week: Week) -> List<Document> {
  claim result.size >= 2
    and result[0].name == "playout.csv"
    and is_playout_list(result[0].text, links, week)

  claim result[1].name == "recorded.csv" and any blank: List<Recording> {
    are_played_in(blank, still_to_record(links, week.library))
      and is_library_of(result[1].text, week.library, blank)
  }

  claim are_scripts_for(result[2..], still_to_record(links, week.library))

  unmade =
    links.filter(link => played_in(link) is some(recording) and not week.library.is_made(recording))
  needed = needed_for(unmade)
  known = week.library.measured.keys() + needed.keys()
  if Set.of(known.map(recording => recording.name())).size != known.size {
    panic("two recordings' names have the same hash")
  }

  var written: List<Document> = [
    Document { name: "playout.csv", text: playout_list(links, week) },
    Document { name: "recorded.csv", text: next_library(week.library, scripted(unmade, needed)) },
  ]
  written.append(scripts(unmade, needed))
  written
}

// Every voice that's played in these links has its script, and there's no other document.
spec fn are_scripts_for(written: [Document], links: [Link]) -> Bool {
  has_all = every link in links {
    if link.outcome is :filled(_) {
      any document in written { document.is_script_for(link.gap.voice, links) }
    }
  }

  has_all and every document in written {
    any link in links {
      link.outcome is :filled(_) and document.is_script_for(link.gap.voice, links)
    }
  }
}

fn scripts(links: [Link], needed: Needed) -> List<Document> {
  proved require is_needed_for(needed, links)
  claim are_scripts_for(result, links)

  var written = List<Document>()
  for voice in voices_in(links) { written.push(script_for(voice, needed, proof_only(links))) }

  written
}

fn voices_in(links: [Link]) -> List<Voice> {
  claim every voice: Voice {
    result.has(voice) == links.any(link => link.outcome is :filled(_) and link.gap.voice == voice)
  }

  var voices = List<Voice>()
  for link in links {
    if link.outcome is :filled(_) { voices.push_unique(link.gap.voice) }
  }

  voices
}

fn script_for(voice: Voice, needed: Needed, links: ProofOnly<List<Link>>) -> Document {
  proved require is_needed_for(needed, links)
  claim result.is_script_for(voice, links)

  Document {
    name: "script-{timing.slug(voice.name)}.txt",
    text: script(voice, takes(voice, needed, links)),
  }
}

// Returns the lines to show the producer: the totals, and then each changed gap, each dropped pin
// and each unfilled gap.
pub fn summary(links: [Link], week: Week) -> List<Text> {
  // The producer is told of every pin that's dropped.
  claim every link in links {
    if not_pinned(week, link.gap) is some(line) { result.has(line) }
  }

  needed = needed_for(links)
  filled = links.count(link => link.outcome is :filled(_))
  gap_count = links.size.with_noun("gap", "gaps")
  recording_count = needed.size.with_noun("recording", "recordings")
  var lines: List<Text> = ["Filled {filled.with_commas()} of {gap_count} with {recording_count}."]
  if week.library.is_supplied {
    made = needed.count((recording, _) => week.library.is_made(recording))
    lines.push(
      "Already made: {made.with_commas()}. To record: {(needed.size - made).with_commas()}."
    )
  }

  for link in links {
    before = week.earlier.played.get((link.gap.feed, link.gap.at)) else continue
    now = played_in(link)
    if now != before {
      lines.push("Changed: {when_and_where(link.gap)}, from {label(before)} to {label(now)}")
    }
  }

  lines.append(links.filter_map(link => not_pinned(week, link.gap)))

  for link in links {
    if link.outcome is :unfilled(why) {
      lines.push("Unfilled: {when_and_where(link.gap)}, {link.gap.seconds} s: {explain(why)}")
    }
  }

  lines
}

// Returns the summary's line for this gap, if its pin is dropped.
fn not_pinned(week: Week, gap: Gap) -> Text? {
  claim (result is not none) == (week.pins.has((gap.feed, gap.at)) and not week.is_pinned(gap))
  claim if result is some(line) { line.starts_with("Not pinned: {when_and_where(gap)}: ") }

  why = match planner.pin_at(week, gap) {
    :absent | :held(_) => return none
    :untrue => "it isn't true there"
    :too_long(length) => "it needs {length} s"
  }

  "Not pinned: {when_and_where(gap)}: " + why
}

fn label(recording: Recording?) -> Text { recording?.name() else "UNFILLED" }

// Returns text such as "Monday 2027-01-11 07:00 on main".
fn when_and_where(gap: Gap) -> Text {
  day = clock.day_name(clock.weekday(gap.at))
  "{day} {clock.date(gap.at)} {clock.time_text(gap.at)} on {gap.feed.name}"
}

fn explain(why: Unfilled) -> Text {
  match why {
    :nothing_true => "no phrase is true here"
    :too_short(needed) => "the shortest true phrase needs {needed} s"
  }
}

// A made recording's length is as it was measured. Any other's is its estimate, or what the earlier
// list gives if that's longer.
spec fn length_to_list(recording: Recording, voice: Voice, week: Week) -> Seconds {
  estimate = voice.length(recording.text)
  week.library.measured.get(recording)
    else max(estimate, week.earlier.lengths.get(recording) else estimate)
}

// A row gives its gap, and either the recording that's played there or the word UNFILLED.
spec fn is_row_for(row: [Text], link: Link, week: Week) -> Bool {
  gap = link.gap
  row.size == 9
    and row[0] == gap.feed.name
    and row[1] == "{clock.date(gap.at)}"
    and row[2] == clock.time_text(gap.at)
    and row[3] == "{gap.seconds}"
    and row[4] == gap.voice.name
    and if played_in(link) is some(recording) {
      row[5] == recording.name()
        and row[6] == "{length_to_list(recording, gap.voice, week)}"
        and row[7] == recording.text
        and row[8] == ""
    } else {
      row[5] == "UNFILLED" and row[7] == "" and row[8] != ""
    }
}

// Returns whether a CSV reader finds a header in this text, and then a row for each link, in order.
spec fn is_playout_list(text: Str, links: [Link], week: Week) -> Bool {
  any table: List<List<Text>> {
    csv.is_written_table(text, table, ',', true)
      and table.size == links.size + 1
      and every index, link in links { is_row_for(table[index + 1], link, week) }
  }
}

fn playout_list(links: [Link], week: Week) -> Text {
  claim is_playout_list(result, links, week)

  var table: List<List<Text>> = [
    ["feed", "date", "time", "gap", "voice", "recording", "length", "words", "problem"],
  ]
  for done, link in links {
    invariant table.size == done + 1 and every row in table { row.size == 9 }
    invariant every index in 0..done { is_row_for(table[index + 1], links[index], week) }

    table.push(playout_row(link, week))
  }

  as_csv(table)
}

fn as_csv(table: [List<Text>]) -> Text {
  proved require every row in table { row.size > 0 }
  claim csv.is_written_table(result, table, ',', true)

  var sheet = csv.Writer.for_people(',', line_ending: :lf)
  for done, row in table {
    // The text so far reads back as the rows so far, and the library's lemma adds one more.
    invariant csv.is_written_table(sheet.pending_text(), table[..done], ',', true)

    spec before = sheet
    sheet.write_row(row)
    proof csv.written_table_grows(sheet.pending_text(), before.pending_text(), table, done, sheet)
  }

  sheet.take_text()
}

fn playout_row(link: Link, week: Week) -> List<Text> {
  claim is_row_for(result, link, week)

  gap = link.gap
  gap_cells: List<Text> = [
    gap.feed.name,
    "{clock.date(gap.at)}",
    clock.time_text(gap.at),
    "{gap.seconds}",
    gap.voice.name,
  ]
  gap_cells + outcome_cells(link, week)
}

fn outcome_cells(link: Link, week: Week) -> List<Text> {
  if link.outcome is :unfilled(why) { return ["UNFILLED", "", "", explain(why)] }
  recording = played_in(link) else panic("the gap is filled")
  length =
    week.library.measured.get(recording) else week.room_needed(link.gap.voice, recording.text)
  [recording.name(), "{length}", recording.text, ""]
}

// Returns whether these are all the recordings that are played, and no others.
spec fn are_played_in(listed: [Recording], links: [Link]) -> Bool {
  every recording: Recording {
    listed.has(recording) == links.any(link => played_in(link) == recording)
  }
}

// Returns the recordings in the order of the scripts, so that their lengths are easy to fill in.
fn scripted(links: [Link], needed: Needed) -> List<Recording> {
  proved require is_needed_for(needed, links)
  claim are_played_in(result, links)

  var found = List<Recording>()
  voices = voices_in(links)
  for done, voice in voices {
    invariant every recording in found { links.any(link => played_in(link) == recording) }
    invariant every link in links {
      if played_in(link) is some(recording) and voices[..done].has(link.gap.voice) {
        found.has(recording)
      }
    }

    found.append(takes(voice, needed, proof_only(links)).map(each => each.recording))
  }

  found
}

spec fn is_library_row(row: [Text], recording: Recording, seconds: Str) -> Bool {
  row.size == 4
    and row[0] == recording.name()
    and row[1] == recording.voice
    and row[2] == recording.text
    and row[3] == seconds
}

// After a byte-order mark and a header, a CSV reader finds each made recording with its seconds, in
// order, and then each of `blank` with none.
spec fn is_library_of(text: Str, library: Library, blank: [Recording]) -> Bool {
  made = library.measured.entry_list()
  text.starts_with(byte_order_mark) and any table: List<List<Text>> {
    csv.is_written_table(text.bytes[byte_order_mark.size..], table, ',', true)
      and table.size == 1 + made.size + blank.size
      and (every index, entry in made {
        is_library_row(table[1 + index], entry.key, "{entry.value}")
      })
      and every index, recording in blank {
        is_library_row(table[1 + made.size + index], recording, "")
      }
  }
}

// Without this, Excel would garble a name such as Zoë.
const byte_order_mark = "\u{feff}"

fn next_library(library: Library, blank: [Recording]) -> Text {
  claim is_library_of(result, library, blank)

  header: List<List<Text>> = [["recording", "voice", "words", "seconds"]]
  made = library.measured.entry_list().map(entry => library_row(entry.key, "{entry.value}"))
  byte_order_mark + as_csv(header + made + blank.map(recording => library_row(recording, "")))
}

fn library_row(recording: Recording, seconds: Str) -> List<Text> {
  claim is_library_row(result, recording, seconds)

  [recording.name(), recording.voice, recording.text, seconds]
}

data Take { recording: Recording, first: Gap, tightest: Gap, plays: Size }

// Its recording is played, and the announcer is allowed the time of the shortest gap that it's in.
spec fn Take.is_right(self, links: [Link]) -> Bool {
  @plays == links.count(link => played_in(link) == @recording)
    and (any link in links { played_in(link) == @recording and link.gap == @tightest })
    and every link in links {
      if played_in(link) == @recording { @tightest.seconds <= link.gap.seconds }
    }
}

// Returns whether these are just the recordings that are played in this voice, once each.
spec fn are_takes_for(to_record: [Take], voice: Voice, links: [Link]) -> Bool {
  (every each in to_record { each.recording.voice == voice.name and each.is_right(links) })
    and every link in links {
      if played_in(link) is some(recording) and recording.voice == voice.name {
        to_record.count(each => each.recording == recording) == 1
      }
    }
}

// Returns this voice's recordings, in the order that they're needed.
fn takes(voice: Voice, needed: Needed, links: ProofOnly<List<Link>>) -> List<Take> {
  proved require is_needed_for(needed, links)
  claim are_takes_for(result, voice, links)

  var found = List<Take>()
  for recording, gaps in needed {
    invariant every each in found { each.recording.voice == voice.name and each.is_right(links) }
    invariant every other: Recording {
      is_done = needed.has(other) and not _rest.has(other) and other.voice == voice.name
      found.count(each => each.recording == other) == if is_done { 1 } else { 0 }
    }

    if recording.voice != voice.name { continue }
    first = gaps.min_by(gap => gap.at) else panic("every recording is played")
    tightest = gaps.min_by(gap => gap.seconds) else panic("every recording is played")
    found.push(Take { recording, first, tightest, plays: gaps.size })
  }

  found.sorted_by(each => each.first.at)
}

// An entry puts the recording's words under its name, with the time that they have to fit.
spec fn is_entry_for(entry: Str, number: Int, each: Take) -> Bool {
  entry.starts_with("\n{number}. {each.recording.name()}\n")
    and entry.contains(" no more than {each.tightest.seconds} s.")
    and entry.ends_with("\n\n       {each.recording.text}\n")
}

fn script_entry(number: Int, each: Take) -> Text {
  claim is_entry_for(result, number, each)

  words = each.recording.text
  name = "\n{number}. {each.recording.name()}\n"
  length = "   About {each.first.voice.length(words)} s, and"
  limit = " no more than {each.tightest.seconds} s."
  plays = " {each.plays.with_noun("play", "plays")}, from {when_and_where(each.first)}."
  name + length + limit + plays + "\n\n       {words}\n"
}

fn script_heading(voice: Voice, to_record: [Take]) -> Text {
  count = to_record.size.with_noun("recording", "recordings")
  "Recording script for {voice.name}\n{count}, at {voice.pace} words a minute\n"
}

// A script has a heading, an entry for each take, and nothing else.
spec fn is_script_of(text: Str, voice: Voice, to_record: [Take]) -> Bool {
  any entries: List<Text> {
    text.bytes == script_heading(voice, to_record).bytes + entries.join("").bytes
      and entries.size == to_record.size
      and every index, each in to_record { is_entry_for(entries[index], index + 1, each) }
  }
}

fn script(voice: Voice, to_record: [Take]) -> Text {
  claim is_script_of(result, voice, to_record)

  var entries = List<Text>()
  for done, each in to_record {
    invariant entries.size == done
    invariant every index in 0..done { is_entry_for(entries[index], index + 1, to_record[index]) }

    entries.push(script_entry(done + 1, each))
  }

  script_heading(voice, to_record) + entries.join("")
}
