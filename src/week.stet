// All that a plan is made from, and what's true and fits at each gap.
import ./clock { Minute }
import ./facts { Situation }
import ./library { Library }
import ./lines { Line }
import ./phrases { Phrase, Saying }
import ./recordings { Recording }
import ./schedule { Feed, Schedule }
import ./timing { Gap, Seconds, Voice }

pub data Week {
  schedule: Schedule,
  gaps: List<Gap>,
  phrases: List<Phrase>,
  library: Library = Library.absent(),
  earlier: EarlierList = EarlierList {},
  pins: Pins = Map(),
}

// The playout list that --keep names, without its rows for gaps that have gone.
pub data EarlierList {
  // What each gap had, which is none if it was unfilled.
  played: Map<(Feed, Minute), Recording?> = Map(),
  // The longest length that it gives each recording, which may or may not have been measured.
  lengths: Map<Recording, Seconds> = Map(),
}

// The pattern of the phrase that the producer wants in a gap.
pub type Pins = Map<(Feed, Minute), Text>

pub fn Week.true_sayings(self, gap: Gap) -> List<Saying> {
  // Each is one of the producer's phrases that's true there, with the truth in its blanks.
  claim every saying in result {
    any phrase in @phrases {
      phrase.is_true(@schedule.shows, gap.feed, gap.at)
        and saying.is_filled_from(phrase, @schedule.shows, gap.feed, gap.at)
    }
  }

  // No phrase that's true is missed.
  claim every phrase in @phrases {
    if phrase.is_true(@schedule.shows, gap.feed, gap.at) {
      any saying in result {
        saying.is_filled_from(phrase, @schedule.shows, gap.feed, gap.at)
      }
    }
  }

  situation = Situation(@schedule, gap.feed, gap.at)
  @phrases.filter_map(phrase => phrase.say(situation))
}

// Returns the shortest gap that these words could be played in. The earlier list's length is heeded
// only for a recording that isn't made.
pub fn Week.seconds_needed(self, voice: Voice, text: Str) -> Seconds {
  estimate = voice.estimate(text)
  recording = Recording { voice: voice.name, text }
  heeded =
    @library.measured.get(recording) else @earlier.lengths.get(recording) else return estimate
  max(estimate, heeded)
}

pub fn Week.fits(self, gap: Gap, text: Str) -> Bool {
  // The estimate fits, and so does any take of those words in that voice. If there's none, so does
  // any length that the earlier list gives them.
  spec measured_fits = every recording, seconds in @library.measured {
    if recording.voice == gap.voice.name and recording.text == text { seconds <= gap.seconds }
  }

  spec earlier_fits = every recording, seconds in @earlier.lengths {
    if recording.voice == gap.voice.name and recording.text == text {
      @library.is_made(recording) or seconds <= gap.seconds
    }
  }

  claim result == (gap.has_room_for(text) and measured_fits and earlier_fits)

  @seconds_needed(gap.voice, text) <= gap.seconds
}

pub spec fn Week.is_pin_for(self, gap: Gap, saying: Saying) -> Bool {
  @pins.get((gap.feed, gap.at)) is some(pattern) and saying.pattern == pattern
}

// Returns whether the gap is pinned to a phrase that's true there, and fits.
pub spec fn Week.is_pinned(self, gap: Gap) -> Bool {
  any saying in @true_sayings(gap) { @is_pin_for(gap, saying) and @fits(gap, saying.text) }
}

// Returns whether the line is the gap's pinned phrase, and nothing else.
pub spec fn Week.is_just_pin(self, gap: Gap, line: Line) -> Bool {
  line.sayings.size == 1 and @is_pin_for(gap, line.sayings[0])
}
