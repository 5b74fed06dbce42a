// The recordings that have been made already.
import ./recordings { Recording }
import ./timing { Seconds }

pub type Library {
  // An empty library isn't the same as none, since the summary reports on it.
  pub readonly is_supplied: Bool = false,
  // The measured length of each recording, in the producer's order.
  pub readonly lengths: Map<Recording, Seconds> = Map(),
}

pub fn Library.absent() -> Library { Library {} }

pub fn Library.of(take lengths: Map<Recording, Seconds>) -> Library {
  Library { is_supplied: true, lengths }
}
