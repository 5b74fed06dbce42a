// Writes the playout list, and a recording script for each voice.
import csv
import ./clock
import ./planner { Link, Unfilled }
import ./recordings { Recording }
import ./timing { Gap, Voice }

pub data Document { name: Text, text: Text }

pub fn documents(links: [Link]) -> List<Document> {
  needed = recordings.needed_for(links)
  if Set.of(needed.map((recording, _) => recording.name())).size != needed.size {
    panic("two recordings' names have the same hash")
  }

  var written: List<Document> = [Document { name: "playout.csv", text: playout_list(links) }]
  for voice, _ in needed.keys().group_by(recording => recording.voice) {
    written.push(Document {
      name: "script-{timing.slug(voice.name)}.txt",
      text: script(voice, needed),
    })
  }

  written
}

// Returns the lines to show the producer: the totals, and then each unfilled gap.
pub fn summary(links: [Link]) -> List<Text> {
  needed = recordings.needed_for(links)
  filled = links.count(link => link.outcome is :filled(_))
  gap_count = links.size.with_noun("gap", "gaps")
  recording_count = needed.size.with_noun("recording", "recordings")
  var lines: List<Text> = ["Filled {filled.with_commas()} of {gap_count} with {recording_count}."]
  for link in links {
    if link.outcome is :unfilled(why) {
      lines.push("Unfilled: {when_and_where(link.gap)}, {link.gap.seconds} s: {explain(why)}")
    }
  }

  lines
}

// Returns text such as "Monday 2027-01-11 07:00 on main".
fn when_and_where(gap: Gap) -> Text {
  day = clock.day_name(clock.weekday(gap.at))
  "{day} {clock.date(gap.at)} {clock.time_text(gap.at)} on {gap.feed.name}"
}

fn explain(why: Unfilled) -> Text {
  match why {
    :nothing_true => "no phrase is true here"
    :too_short(needed) => "the shortest true phrase needs {needed} s"
  }
}

fn playout_list(links: [Link]) -> Text {
  var sheet = csv.Writer.for_people(',', line_ending: :lf)
  sheet.write_row([
    "feed", "date", "time", "gap", "voice", "recording", "length", "words", "problem",
  ])
  for link in links {
    gap = link.gap
    sheet.write_cell(gap.feed.name)
    sheet.write_cell("{clock.date(gap.at)}")
    sheet.write_cell(clock.time_text(gap.at))
    sheet.write_cell("{gap.seconds}")
    sheet.write_cell(gap.voice.name)
    for cell in outcome_cells(link) { sheet.write_cell(cell) }
    sheet.end_row()
  }

  sheet.take_text()
}

fn outcome_cells(link: Link) -> List<Text> {
  if link.outcome is :unfilled(why) { return ["UNFILLED", "", "", explain(why)] }
  recording = recordings.played_in(link) else panic("the gap is filled")
  [recording.name(), "{recording.voice.length(recording.text)}", recording.text, ""]
}

data Take { recording: Recording, first: Gap, tightest: Gap, plays: Size }

// Returns this voice's recordings, in the order that they're needed.
fn takes(voice: Voice, needed: Map<Recording, List<Gap>>) -> List<Take> {
  var found = List<Take>()
  for recording, gaps in needed {
    if recording.voice != voice { continue }
    first = gaps.min_by(gap => gap.at) else panic("every recording is played")
    tightest = gaps.min_by(gap => gap.seconds) else panic("every recording is played")
    found.push(Take { recording, first, tightest, plays: gaps.size })
  }

  found.sorted_by(each => each.first.at)
}

fn script(voice: Voice, needed: Map<Recording, List<Gap>>) -> Text {
  to_record = takes(voice, needed)
  count = to_record.size.with_noun("recording", "recordings")
  var text = "Recording script for {voice.name}\n{count}, at {voice.pace} words a minute\n"
  for index, each in to_record {
    words = each.recording.text
    plays = each.plays.with_noun("play", "plays")
    text.add("\n{index + 1}. {each.recording.name()}\n")
    text.add("   About {voice.length(words)} s, and no more than {each.tightest.seconds} s.")
    text.add(" {plays}, from {when_and_where(each.first)}.\n\n")
    text.add("       {words}\n")
  }

  text
}
