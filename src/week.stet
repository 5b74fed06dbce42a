// All that a plan is made from, and what it makes true at each gap.
import ./clock { Minute }
import ./facts { Situation }
import ./library { Library }
import ./lines { Line }
import ./phrases { Phrase, Saying }
import ./recordings { Recording }
import ./schedule { Feed, Schedule }
import ./timing { Gap }

pub data Week {
  schedule: Schedule,
  gaps: List<Gap>,
  phrases: List<Phrase>,
  library: Library = Library.absent(),
  earlier: Earlier = Map(),
  pins: Pins = Map(),
}

// What an earlier playout list had in each gap, which is none if it was unfilled.
pub type Earlier = Map<(Feed, Minute), Recording?>

// The pattern of the phrase that the producer wants in a gap.
pub type Pins = Map<(Feed, Minute), Text>

pub fn Week.true_sayings(self, gap: Gap) -> List<Saying> {
  // Each is one of the producer's phrases that's true there, with the truth in its blanks.
  claim every saying in result {
    any phrase in @phrases {
      phrase.is_true(@schedule.shows, gap.feed, gap.at)
        and saying.is_filled_from(phrase, @schedule.shows, gap.feed, gap.at)
    }
  }

  // No phrase that's true is missed.
  claim every phrase in @phrases {
    if phrase.is_true(@schedule.shows, gap.feed, gap.at) {
      any saying in result {
        saying.is_filled_from(phrase, @schedule.shows, gap.feed, gap.at)
      }
    }
  }

  situation = Situation(@schedule, gap.feed, gap.at)
  @phrases.filter_map(phrase => phrase.say(situation))
}

pub spec fn Week.is_pin_for(self, gap: Gap, saying: Saying) -> Bool {
  @pins.get((gap.feed, gap.at)) is some(pattern) and saying.pattern == pattern
}

// Returns whether the gap is pinned to a phrase that's true there, and fits.
pub spec fn Week.is_pinned(self, gap: Gap) -> Bool {
  any saying in @true_sayings(gap) { @is_pin_for(gap, saying) and @library.fits(gap, saying.text) }
}

// Returns whether the line is the gap's pinned phrase, and nothing else.
pub spec fn Week.is_just_pin(self, gap: Gap, line: Line) -> Bool {
  line.sayings.size == 1 and @is_pin_for(gap, line.sayings[0])
}
