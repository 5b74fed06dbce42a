// The recordings that have been made already.
import ./recordings { Recording }
import ./timing { Seconds, Voice }

pub type Library {
  // An empty library isn't the same as none, since the summary reports on it.
  pub readonly is_supplied: Bool = false,
  // The measured length of each recording, in the producer's order.
  pub readonly measured: Map<Recording, Seconds> = Map(),
  // Their voices and words, sorted.
  index: List<(Text, Text)> = [],
}

pub fn Library.absent() -> Library { Library {} }

pub fn Library.of(take measured: Map<Recording, Seconds>) -> Library {
  index = measured.map((recording, _) => (recording.voice, recording.text)).sorted()
  Library { is_supplied: true, measured, index }
}

pub fn Library.is_made(self, recording: Recording) -> Bool {
  // Claims call this too, so a slip here mustn't be able to change what they mean.
  claim result == @measured.has(recording)

  @measured.has(recording)
}

// Returns whether any recording in this voice starts with these words.
pub fn Library.has_start(self, voice: Voice, start: Str) -> Bool {
  at = @index.partition_point(((name, text)) => (name[..], text[..]) < (voice.name[..], start))
  @index.get(at) is some((name, text)) and name == voice.name and text.starts_with(start)
}
