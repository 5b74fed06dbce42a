// Puts together a line for one gap, from the phrases that are true there.
import ./phrases { Saying }
import ./timing { Gap }

// The sayings are in the order that they're spoken.
pub data Line { sayings: List<Saying> }

pub fn Line.text(self) -> Text { @sayings.map(saying => saying.text).join(" ") }

pub fn Line.of(saying: Saying) -> Line { Line { sayings: [saying] } }

// Returns none if the line already has that part, or those words.
fn Line.joined_by(self, saying: Saying) -> Line? {
  if @sayings.any(other => other.part == saying.part or other.text == saying.text) { return none }
  Line { sayings: (@sayings + [saying]).sorted_by(each => Int(each.part)) }
}

// Returns whether the line says something, says only what's on offer, and fits.
pub spec fn Line.suits(self, gap: Gap, offers: [Saying]) -> Bool {
  @sayings.size > 0 and @sayings.all(saying => offers.has(saying)) and gap.has_room_for(@text())
}

// Returns the line that has these words, if they're all on offer and it fits.
pub fn with_wording(wording: [Text], gap: Gap, offers: [Saying]) -> Line? {
  claim if result is some(line) { line.suits(gap, offers) }

  var line = Line { sayings: [] }
  for text in wording {
    line.sayings.push(try offers.first_where(offer => offer.text == text))
  }

  if line.sayings.size > 0 and gap.has_room_for(line.text()) { line } else { none }
}

// Says the first of the offers, and as many more as fit. They have to be in order of preference.
pub fn compose(gap: Gap, offers: [Saying]) -> Line {
  proved require offers.size > 0 and gap.has_room_for(Line.of(offers[0]).text())
  claim result.suits(gap, offers)

  var line = Line.of(offers[0])
  for saying in offers {
    invariant line.suits(gap, offers)

    if line.joined_by(saying) is some(longer) and gap.has_room_for(longer.text()) { line = longer }
  }

  line
}
