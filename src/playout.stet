// Writes the playout list, which has a row for every gap.
import csv
import ./clock
import ./document { as_csv }
import ./links { Link, played_in }
import ./recordings { Recording }
import ./timing { Seconds, Voice }
import ./week { Week }

// A made recording's length is as it was measured. Any other's is its estimate, or what the earlier
// list gives if that's longer.
spec fn length_to_list(recording: Recording, voice: Voice, week: Week) -> Seconds {
  estimate = voice.estimate(recording.text)
  week.library.measured.get(recording)
    else max(estimate, week.earlier.lengths.get(recording) else estimate)
}

// A row gives its gap, and either the recording that's played there or the word UNFILLED.
spec fn is_row_for(row: [Text], link: Link, week: Week) -> Bool {
  gap = link.gap
  row.size == 9
    and row[0] == gap.feed.name
    and row[1] == "{clock.date(gap.at)}"
    and row[2] == clock.time_text(gap.at)
    and row[3] == "{gap.seconds}"
    and row[4] == gap.voice.name
    and if played_in(link) is some(recording) {
      row[5] == recording.name()
        and row[6] == "{length_to_list(recording, gap.voice, week)}"
        and row[7] == recording.text
        and row[8] == ""
    } else {
      row[5] == "UNFILLED" and row[7] == "" and row[8] != ""
    }
}

// Returns whether a CSV reader finds a header in this text, and then a row for each link, in order.
pub spec fn is_playout_list(text: Str, links: [Link], week: Week) -> Bool {
  any table: List<List<Text>> {
    csv.is_written_table(text, table, ',', true)
      and table.size == links.size + 1
      and every index, link in links { is_row_for(table[index + 1], link, week) }
  }
}

pub fn playout_list(links: [Link], week: Week) -> Text {
  claim is_playout_list(result, links, week)

  var table: List<List<Text>> = [
    ["feed", "date", "time", "gap", "voice", "recording", "length", "words", "problem"],
  ]
  for done, link in links {
    invariant table.size == done + 1 and every row in table { row.size == 9 }
    invariant every index in 0..done { is_row_for(table[index + 1], links[index], week) }

    table.push(playout_row(link, week))
  }

  as_csv(table)
}

fn playout_row(link: Link, week: Week) -> List<Text> {
  claim is_row_for(result, link, week)

  gap = link.gap
  gap_cells: List<Text> = [
    gap.feed.name,
    "{clock.date(gap.at)}",
    clock.time_text(gap.at),
    "{gap.seconds}",
    gap.voice.name,
  ]
  gap_cells + outcome_cells(link, week)
}

fn outcome_cells(link: Link, week: Week) -> List<Text> {
  if link.outcome is :unfilled(why) { return ["UNFILLED", "", "", why.reason()] }
  recording = played_in(link) else panic("the gap is filled")
  length =
    week.library.measured.get(recording) else week.seconds_needed(link.gap.voice, recording.text)
  [recording.name(), "{length}", recording.text, ""]
}
