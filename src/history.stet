// Remembers the lines that have been planned so far.
import ./lines { Line }
import ./phrases { Saying }
import ./timing { Gap }

// The text of each saying in a line.
type Wording = List<Text>

pub type History {
  // For a voice and the text of a saying, the recordings that include it.
  recordings: Map<(Text, Text), List<Wording>> = Map(),
}

pub fn History.new() -> History { History {} }

pub fn History.add(edit self, gap: Gap, line: Line) {
  wording = line.sayings.map(saying => saying.text)
  for text in wording {
    @recordings.get_or_insert((gap.voice.name, text), []).push_unique(wording)
  }
}

// Returns the recordings in this gap's voice that could be played in it, and that include a lead.
// Each is put together again from the gap's own offers, so all of its words are true there.
pub fn History.reusable(self, gap: Gap, offers: [Saying]) -> List<Line> {
  claim every line in result { line.suits(gap, offers) }

  var found = List<Line>()
  for lead in offers {
    invariant every line in found { line.suits(gap, offers) }

    if lead.rank() != offers[0].rank() { break }
    for wording in @recordings.get((gap.voice.name, lead.text)) else continue {
      invariant every line in found { line.suits(gap, offers) }

      if lines.with_wording(wording, gap, offers) is some(line) { found.push(line) }
    }
  }

  found
}
