// Remembers the lines that have been planned so far.
import ./clock { Minute }
import ./lines { Line }
import ./phrases { Saying }
import ./schedule { Feed }
import ./timing { Gap }

// The text of each saying in a line.
type Wording = List<Text>

// The times at which something is heard on one feed, in order. Gaps aren't planned in the order
// that they're played, so there can be airings on both sides of one.
type Airings { times: List<Minute> = [] }

fn Airings.add(edit self, at: Minute) {
  @times.insert(@times.partition_point(time => time < at), at)
}

fn Airings.nearest(self, at: Minute) -> Duration {
  after = @times.partition_point(time => time < at)
  neighbors = @times[max(after - 1, 0)..min(after + 1, @times.size)]
  neighbors.map(time => 1m * (time - at).abs()).min() else unheard
}

// Further than any two dates are apart.
const unheard = 24h * 366 * 10_000

pub type History {
  // For a voice and the text of a saying, the recordings that include it.
  recordings: Map<(Text, Text), List<Wording>> = Map(),
  // For a feed, a voice and the text of a line.
  line_airings: Map<(Feed, Text, Text), Airings> = Map(),
  // For a feed and the pattern of a phrase.
  phrase_airings: Map<(Feed, Text), Airings> = Map(),
}

pub fn History.new() -> History { History {} }

pub fn History.add(edit self, gap: Gap, line: Line) {
  wording = line.sayings.map(saying => saying.text)
  for text in wording {
    @recordings.get_or_insert((gap.voice.name, text), []).push_unique(wording)
  }

  @line_airings.get_or_insert((gap.feed, gap.voice.name, line.text()), Airings {}).add(gap.at)
  for saying in line.sayings {
    @phrase_airings.get_or_insert((gap.feed, saying.pattern), Airings {}).add(gap.at)
  }
}

// Returns how far this gap is from the nearest playing of that recording on its feed.
pub fn History.line_distance(self, gap: Gap, line: Line) -> Duration {
  airings = @line_airings.get((gap.feed, gap.voice.name, line.text())) else return unheard
  airings.nearest(gap.at)
}

// Returns how far this gap is from the nearest use of that phrase on its feed, by any voice.
pub fn History.phrase_distance(self, gap: Gap, saying: Saying) -> Duration {
  airings = @phrase_airings.get((gap.feed, saying.pattern)) else return unheard
  airings.nearest(gap.at)
}

// Returns the recordings in this gap's voice that are drafts for it, and that include a lead.
// Each is put together again from the gap's own offers, so all of its words are true there.
pub fn History.reusable(self, gap: Gap, offers: [Saying]) -> List<Line> {
  claim every line in result { line.is_draft_for(gap, offers) and line.has_lead(offers) }

  var found = List<Line>()
  for lead in offers {
    if lead.rank() != offers[0].rank() { break }
    for wording in @recordings.get((gap.voice.name, lead.text)) else continue {
      if lines.with_wording(wording, lead, gap, offers) is some(line) { found.push(line) }
    }
  }

  found
}
