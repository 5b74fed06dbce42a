// Gathers the files that a plan is saved as: the playout list, the next library and the scripts.
import ./document { Document }
import ./library { Library }
import ./links { Link, needed_for, played_in }
import ./next_library { is_library_of, library_text }
import ./playout { is_playout_list, playout_list }
import ./recordings { Recording }
import ./scripts { are_played_in, are_scripts_for }
import ./week { Week }

// The links whose recordings aren't made.
spec fn still_to_record(links: [Link], library: Library) -> [Link] {
  links.filter(link => played_in(link) is some(recording) and not library.is_made(recording))
}

pub fn documents(links: [Link], week: Week) -> List<Document> {
  claim result.size >= 2
    and result[0].name == "playout.csv"
    and is_playout_list(result[0].text, links, week)

  claim result[1].name == "recorded.csv" and any blank: List<Recording> {
    are_played_in(blank, still_to_record(links, week.library))
      and is_library_of(result[1].text, week.library, blank)
  }

  claim are_scripts_for(result[2..], still_to_record(links, week.library))

  unmade =
    links.filter(link => played_in(link) is some(recording) and not week.library.is_made(recording))
  needed = needed_for(unmade)
  known = week.library.measured.keys() + needed.keys()
  if Set.of(known.map(recording => recording.name())).size != known.size {
    panic("two recordings' names have the same hash")
  }

  to_record = scripts.recordings_in_order(unmade, needed)
  var written: List<Document> = [
    Document { name: "playout.csv", text: playout_list(links, week) },
    Document { name: "recorded.csv", text: library_text(week.library, to_record) },
  ]
  written.append(scripts.files_for_all_voices(unmade, needed))
  written
}
