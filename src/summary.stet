// Tells the producer how the plan came out.
import ./links { Link, needed_for, played_in }
import ./planner
import ./recordings { Recording }
import ./timing { Gap }
import ./week { Week }

// Returns the lines to show the producer: the totals, and then each changed gap, each dropped pin
// and each unfilled gap.
pub fn lines(links: [Link], week: Week) -> List<Text> {
  // The producer is told of every pin that's dropped.
  claim every link in links {
    if not_pinned(week, link.gap) is some(line) { result.has(line) }
  }

  needed = needed_for(links)
  filled = links.count(link => link.outcome is :filled(_))
  gap_count = links.size.with_noun("gap", "gaps")
  recording_count = needed.size.with_noun("recording", "recordings")
  var found: List<Text> = ["Filled {filled.with_commas()} of {gap_count} with {recording_count}."]
  if week.library.is_supplied {
    made = needed.count((recording, _) => week.library.is_made(recording))
    found.push(
      "Already made: {made.with_commas()}. To record: {(needed.size - made).with_commas()}."
    )
  }

  for link in links {
    before = week.earlier.played.get((link.gap.feed, link.gap.at)) else continue
    now = played_in(link)
    if now != before {
      found.push("Changed: {link.gap.when_and_where()}, from {label(before)} to {label(now)}")
    }
  }

  found.append(links.filter_map(link => not_pinned(week, link.gap)))

  for link in links {
    if link.outcome is :unfilled(why) {
      found.push("Unfilled: {link.gap.when_and_where()}, {link.gap.seconds} s: {why.reason()}")
    }
  }

  found
}

// Returns the summary's line for this gap, if its pin is dropped.
fn not_pinned(week: Week, gap: Gap) -> Text? {
  claim (result is not none) == (week.pins.has((gap.feed, gap.at)) and not week.is_pinned(gap))
  claim if result is some(line) { line.starts_with("Not pinned: {gap.when_and_where()}: ") }

  why = match planner.pin_at(week, gap) {
    :absent | :held(_) => return none
    :untrue => "it isn't true there"
    :too_long(length) => "it needs {length} s"
  }

  "Not pinned: {gap.when_and_where()}: " + why
}

fn label(recording: Recording?) -> Text { recording?.name() else "UNFILLED" }
