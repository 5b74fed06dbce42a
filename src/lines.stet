// Puts together a line for one gap, from the phrases that are true there. It knows only whether the
// gap has room for an estimate, and leaves it to the planner to ask whether a line fits.
import ./phrases { Part, Saying }
import ./timing { Gap }

// The sayings are in the order that they're spoken.
pub type Line { pub readonly sayings: List<Saying> }
  // It has at most one phrase of each part, in order, whether it's new or reused.
  claim every later in 0..@sayings.size {
    every earlier in 0..later { Int(@sayings[earlier].part) < Int(@sayings[later].part) }
  }

pub fn Line.text(self) -> Text {
  // Nothing is said but the sayings, and none is left out.
  claim if @sayings.size > 0 {
    result.bytes + " " == @sayings.flat_map(saying => saying.text.bytes + " ")
  }

  @sayings.map(saying => saying.text).join(" ")
}

pub fn Line.of(saying: Saying) -> Line {
  claim result.sayings == [saying] and result.text() == saying.text

  Line { sayings: [saying] }
}

// Returns none if the line already has that part, or those words.
fn Line.joined_by(self, saying: Saying) -> Line? {
  if @sayings.any(other => other.part == saying.part or other.text == saying.text) { return none }
  Line { sayings: (@sayings + [saying]).sorted_by(each => Int(each.part)) }
}

// A draft says something, says only what's on offer, and has an estimate that the gap has room for.
pub spec fn Line.is_draft_for(self, gap: Gap, offers: [Saying]) -> Bool {
  @sayings.size > 0 and @sayings.all(saying => offers.has(saying)) and gap.has_room_for(@text())
}

// The offers have to be in order of preference, so that the first is a lead.
pub spec fn Line.has_lead(self, offers: [Saying]) -> Bool {
  offers.size > 0 and any saying in @sayings { saying.rank() == offers[0].rank() }
}

// Returns a line that has these words and this lead, if the offers make such a draft. Phrases of
// different parts can have the same words, so each takes the first part that it can.
pub fn with_wording(wording: [Text], lead: Saying, gap: Gap, offers: [Saying]) -> Line? {
  claim if result is some(line) { line.is_draft_for(gap, offers) and line.sayings.has(lead) }

  var sayings = List<Saying>()
  for part in Part.all {
    text = wording.get(sayings.size) else break
    saying = offers.first_where(offer => {
      offer.part == part and offer.text == text and (text != lead.text or offer == lead)
    }) else continue

    sayings.push(saying)
  }

  if sayings.size < wording.size or not sayings.has(lead) { return none }
  line = Line { sayings }
  if gap.has_room_for(line.text()) { line } else { none }
}

// Adds as many of the offers from `first` on as there's room for, and backs off until the line is
// wanted. A line has at most four sayings, which is as deep as this goes.
fn extend(
  line: Line,
  gap: Gap,
  offers: [Saying],
  first: Size,
  is_wanted: fn(Line) -> Bool,
) -> Line? {
  proved require line.is_draft_for(gap, offers) and line.has_lead(offers)
  claim if result is some(found) {
    found.is_draft_for(gap, offers) and found.has_lead(offers) and is_wanted(found)
  }

  for index in first..offers.size {
    longer = line.joined_by(offers[index]) else continue
    if not gap.has_room_for(longer.text()) { continue }
    if extend(longer, gap, offers, index + 1, is_wanted) is some(found) { return found }
  }

  if is_wanted(line) { line } else { none }
}

// Keeps the first of the offers that have the same part and words. The rest could only make the
// same lines again.
fn without_copies(offers: [Saying]) -> List<Saying> {
  claim every saying in result { offers.has(saying) }
  claim result.first() == offers.first()

  var kept = List<Saying>(), seen = Set<(Part, Text)>()
  for done, offer in offers {
    invariant if done == 0 {
      kept.is_empty() and seen.is_empty()
    } else {
      kept.first() == offers[0]
    }

    if seen.add((offer.part, offer.text)) { kept.push(offer) }
  }

  kept
}

// Returns the best draft that includes a lead and is wanted, or none if there's no such draft. The
// offers have to be in order of preference, with the leads first.
pub fn compose(gap: Gap, offers: [Saying], is_wanted: fn(Line) -> Bool) -> Line? {
  proved require every offer in offers { gap.has_room_for(Line.of(offer).text()) }
  claim if result is some(line) {
    line.is_draft_for(gap, offers) and line.has_lead(offers) and is_wanted(line)
  }

  distinct = without_copies(offers)
  for index, lead in distinct {
    if lead.rank() != offers[0].rank() { break }
    if extend(Line.of(lead), gap, distinct, index + 1, is_wanted) is some(line) { return line }
  }

  none
}

// Returns this line, and each one that goes on from it and passes `is_start` after every phrase.
fn continuations(line: Line, offers: [Saying], is_start: fn(Str) -> Bool) -> List<Line> {
  proved require line.sayings.all(saying => offers.has(saying))
  claim every each in result { each.sayings.all(saying => offers.has(saying)) }

  var found: List<Line> = [line]
  for offer in offers {
    if line.sayings.any(said => Int(said.part) >= Int(offer.part) or said.text == offer.text) {
      continue
    }

    longer = Line { sayings: (copy line.sayings) + [offer] }
    if is_start(longer.text()) { found.append(continuations(longer, offers, is_start)) }
  }

  found
}

// Returns the drafts that have a lead, of those whose words pass `is_start` after every phrase.
// That finds some known words however they divide into phrases, without trying every line. The
// offers have to be in order of preference.
pub fn search(gap: Gap, offers: [Saying], is_start: fn(Str) -> Bool) -> List<Line> {
  claim every line in result { line.is_draft_for(gap, offers) and line.has_lead(offers) }

  continuations(Line { sayings: [] }, without_copies(offers), is_start).filter(line => {
    line.sayings.any(saying => saying.rank() == offers[0].rank()) and gap.has_room_for(line.text())
  })
}
