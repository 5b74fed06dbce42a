// The recordings that a plan needs.
import codec
import sha256
import ./planner { Link }
import ./timing { Gap, Voice }

pub data Recording { voice: Voice, text: Text }

// The name depends only on who says what. So if the week is planned again after some of it has been
// recorded, a name in the new playout list can't call up an old recording of other words.
pub fn Recording.name(self) -> Text {
  digest = sha256.sha256("{@voice.name}\n{@text}")
  "{timing.slug(@voice.name)}-{codec.hex(digest[..6])}"
}

pub fn played_in(link: Link) -> Recording? {
  claim match link.outcome {
    :filled(line) => result is some(recording)
      and recording.voice == link.gap.voice
      and recording.text == line.text()
    :unfilled(_) => result is none
  }

  :filled(line) = link.outcome else return none
  Recording { voice: link.gap.voice, text: line.text() }
}

// Returns each recording once, with the gaps that it's played in.
pub fn needed_for(links: [Link]) -> Map<Recording, List<Gap>> {
  // Whatever is played is recorded.
  claim every link in links {
    if played_in(link) is some(recording) {
      result.get(recording) is some(gaps) and gaps.has(link.gap)
    }
  }

  // Whatever is recorded is played.
  claim every recording, _ in result { links.any(link => played_in(link) == recording) }

  var needed = Map<Recording, List<Gap>>()
  for link in links {
    if played_in(link) is some(recording) { needed.get_or_insert(recording, []).push(link.gap) }
  }

  needed
}
