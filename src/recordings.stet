// The recordings that a plan needs.
import codec
import sha256
import ./planner { Link }
import ./timing { Gap }

// `voice` is just a name, since a recording outlasts a week's paces and rota.
pub data Recording { voice: Text, text: Text }

// The name depends only on who says what. So if the week is planned again after some of it has been
// recorded, a name in the new playout list can't call up an old recording of other words.
pub fn Recording.name(self) -> Text {
  digest = sha256.sha256("{@voice}\n{@text}")
  "{timing.slug(@voice)}-{codec.hex(digest[..6])}"
}

pub fn played_in(link: Link) -> Recording? {
  claim match link.outcome {
    :filled(line) => result is some(recording)
      and recording.voice == link.gap.voice.name
      and recording.text == line.text()
    :unfilled(_) => result is none
  }

  :filled(line) = link.outcome else return none
  Recording { voice: link.gap.voice.name, text: line.text() }
}

pub type Needed = Map<Recording, List<Gap>>

pub spec fn is_needed_for(needed: Needed, links: [Link]) -> Bool {
  is_all_recorded = every link in links {
    if played_in(link) is some(recording) {
      needed.get(recording) is some(gaps) and gaps.has(link.gap)
    }
  }

  is_all_played = every recording, gaps in needed {
    0 < gaps.size == links.count(link => played_in(link) == recording) and every gap in gaps {
      links.any(link => played_in(link) == recording and link.gap == gap)
    }
  }

  is_all_recorded and is_all_played
}

// Returns each recording once, with the gaps that it's played in.
pub fn needed_for(links: [Link]) -> Needed {
  claim is_needed_for(result, links)

  var needed = Map<Recording, List<Gap>>()
  for done, link in links {
    invariant is_needed_for(needed, links[..done])

    if played_in(link) is some(recording) { needed.get_or_insert(recording, []).push(link.gap) }
  }

  needed
}
