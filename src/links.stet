// What a plan has in each gap, the rule that it has to meet, and the recordings that it needs.
import ./lines { Line }
import ./phrases { Saying }
import ./recordings { Recording }
import ./timing { Gap, Seconds }
import ./week { Week }

pub type Unfilled = nothing_true | too_short(needed: Seconds)

pub fn Unfilled.reason(self) -> Text {
  match self {
    :nothing_true => "no phrase is true here"
    :too_short(needed) => "the shortest true phrase needs {needed} s"
  }
}

pub type Outcome = filled(Line) | unfilled(Unfilled)

pub data Link { gap: Gap, outcome: Outcome }

// This doesn't use `rank`, so that a slip there can't change the rule too.
pub spec fn outranks(saying: Saying, other: Saying) -> Bool {
  saying.priority > other.priority
    or (saying.priority == other.priority and saying.part == :main and other.part != :main)
}

// A line is made of phrases that are true at its gap, and fits it. Unless the gap is pinned, no
// true phrase that would fit outranks all of them. A gap is unfilled only if no true phrase would
// fit.
pub spec fn Link.is_right(self, week: Week) -> Bool {
  opaque
  match @outcome {
    :filled(line) => line.is_draft_for(@gap, week.true_sayings(@gap))
      and week.fits(@gap, line.text())
      and (week.is_pinned(@gap) or any lead in line.sayings {
        every other in week.true_sayings(@gap) {
          if week.fits(@gap, Line.of(other).text()) { not outranks(other, lead) }
        }
      })
    :unfilled(_) => every saying in week.true_sayings(@gap) {
      not week.fits(@gap, Line.of(saying).text())
    }
  }
}

pub fn played_in(link: Link) -> Recording? {
  claim match link.outcome {
    :filled(line) => result is some(recording)
      and recording.voice == link.gap.voice.name
      and recording.text == line.text()
    :unfilled(_) => result is none
  }

  :filled(line) = link.outcome else return none
  Recording { voice: link.gap.voice.name, text: line.text() }
}

pub type Needed = Map<Recording, List<Gap>>

pub spec fn is_needed_for(needed: Needed, links: [Link]) -> Bool {
  is_all_recorded = every link in links {
    if played_in(link) is some(recording) {
      needed.get(recording) is some(gaps) and gaps.has(link.gap)
    }
  }

  is_all_played = every recording, gaps in needed {
    0 < gaps.size == links.count(link => played_in(link) == recording) and every gap in gaps {
      links.any(link => played_in(link) == recording and link.gap == gap)
    }
  }

  is_all_recorded and is_all_played
}

// Returns each recording once, with the gaps that it's played in.
pub fn needed_for(links: [Link]) -> Needed {
  claim is_needed_for(result, links)

  var needed = Map<Recording, List<Gap>>()
  for done, link in links {
    invariant is_needed_for(needed, links[..done])

    if played_in(link) is some(recording) { needed.get_or_insert(recording, []).push(link.gap) }
  }

  needed
}
