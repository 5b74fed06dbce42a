// The recordings that have been made already, and what's known of how long recordings are.
import ./recordings { Recording }
import ./timing { Gap, Seconds, Voice }

pub type Library {
  // An empty library isn't the same as none, since the summary reports on it.
  pub readonly is_supplied: Bool = false,
  // The measured length of each recording, in the producer's order.
  pub readonly lengths: Map<Recording, Seconds> = Map(),
  // Their voices and words, sorted.
  index: List<(Text, Text)> = [],
  // The longest length that the earlier playout list gives each recording. That doesn't make it a
  // made one, and counts only if it isn't.
  pub listed: Map<Recording, Seconds> = Map(),
}

pub fn Library.absent() -> Library { Library {} }

pub fn Library.of(take lengths: Map<Recording, Seconds>) -> Library {
  index = lengths.map((recording, _) => (recording.voice, recording.text)).sorted()
  Library { is_supplied: true, lengths, index }
}

// Returns none if the recording isn't made.
pub fn Library.measured(self, voice: Voice, text: Str) -> Seconds? {
  @lengths.get(Recording { voice: voice.name, text })
}

// Returns whether any recording in this voice starts with these words.
pub fn Library.has_start(self, voice: Voice, start: Str) -> Bool {
  at = @index.partition_point(((name, text)) => (name[..], text[..]) < (voice.name[..], start))
  @index.get(at) is some((name, text)) and name == voice.name and text.starts_with(start)
}

// Returns the shortest gap that these words could be played in.
pub fn Library.room_needed(self, voice: Voice, text: Str) -> Seconds {
  estimate = voice.length(text)
  max(estimate, @measured(voice, text) else return estimate)
}

pub fn Library.fits(self, gap: Gap, text: Str) -> Bool {
  // The estimate fits, and so does any take of those words in that voice.
  claim result
    == (gap.has_room_for(text) and every recording, seconds in @lengths {
      if recording.voice == gap.voice.name and recording.text == text { seconds <= gap.seconds }
    })

  @room_needed(gap.voice, text) <= gap.seconds
}
