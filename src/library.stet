// The recordings that have been made already, and what's known of how long recordings are.
import ./recordings { Recording }
import ./timing { Gap, Seconds, Voice }

pub type Library {
  // An empty library isn't the same as none, since the summary reports on it.
  pub readonly is_supplied: Bool = false,
  // The measured length of each recording, in the producer's order.
  pub readonly lengths: Map<Recording, Seconds> = Map(),
  // Their voices and words, sorted.
  index: List<(Text, Text)> = [],
  // The longest length that the earlier playout list gives each recording. That doesn't make it a
  // made one, and counts only if it isn't.
  pub listed: Map<Recording, Seconds> = Map(),
}

pub fn Library.absent() -> Library { Library {} }

pub fn Library.of(take lengths: Map<Recording, Seconds>) -> Library {
  index = lengths.map((recording, _) => (recording.voice, recording.text)).sorted()
  Library { is_supplied: true, lengths, index }
}

// Returns none if the recording isn't made.
pub fn Library.measured(self, voice: Voice, text: Str) -> Seconds? {
  @lengths.get(Recording { voice: voice.name, text })
}

// Returns whether any recording in this voice starts with these words.
pub fn Library.has_start(self, voice: Voice, start: Str) -> Bool {
  at = @index.partition_point(((name, text)) => (name[..], text[..]) < (voice.name[..], start))
  @index.get(at) is some((name, text)) and name == voice.name and text.starts_with(start)
}

// Returns the shortest gap that these words could be played in.
pub fn Library.room_needed(self, voice: Voice, text: Str) -> Seconds {
  estimate = voice.length(text)
  recording = Recording { voice: voice.name, text }
  heeded = @lengths.get(recording) else @listed.get(recording) else return estimate
  max(estimate, heeded)
}

pub fn Library.fits(self, gap: Gap, text: Str) -> Bool {
  // The estimate fits, and so does any take of those words in that voice. If there's none, so does
  // any length that the earlier list gives them.
  spec takes_fit = every recording, seconds in @lengths {
    if recording.voice == gap.voice.name and recording.text == text { seconds <= gap.seconds }
  }

  spec listed_fit = every recording, seconds in @listed {
    if recording.voice == gap.voice.name and recording.text == text {
      @lengths.has(recording) or seconds <= gap.seconds
    }
  }

  claim result == (gap.has_room_for(text) and takes_fit and listed_fit)

  @room_needed(gap.voice, text) <= gap.seconds
}
