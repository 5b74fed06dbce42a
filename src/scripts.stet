// Writes a recording script for each voice.
import ./document { Document }
import ./links { Link, Needed, is_needed_for, played_in }
import ./recordings { Recording }
import ./timing { Gap, Voice }

data Take { recording: Recording, first: Gap, tightest: Gap, plays: Size }

// Its recording is played, and the announcer is allowed the time of the shortest gap that it's in.
spec fn Take.is_right(self, links: [Link]) -> Bool {
  @plays == links.count(link => played_in(link) == @recording)
    and (any link in links { played_in(link) == @recording and link.gap == @tightest })
    and every link in links {
      if played_in(link) == @recording { @tightest.seconds <= link.gap.seconds }
    }
}

// Returns whether these are just the recordings that are played in this voice, once each.
spec fn are_takes_for(to_record: [Take], voice: Voice, links: [Link]) -> Bool {
  (every each in to_record { each.recording.voice == voice.name and each.is_right(links) })
    and every link in links {
      if played_in(link) is some(recording) and recording.voice == voice.name {
        to_record.count(each => each.recording == recording) == 1
      }
    }
}

// Returns this voice's recordings, in the order that they're needed.
fn takes(voice: Voice, needed: Needed, links: ProofOnly<List<Link>>) -> List<Take> {
  proved require is_needed_for(needed, links)
  claim are_takes_for(result, voice, links)

  var found = List<Take>()
  for recording, gaps in needed {
    invariant every each in found { each.recording.voice == voice.name and each.is_right(links) }
    invariant every other: Recording {
      is_done = needed.has(other) and not _rest.has(other) and other.voice == voice.name
      found.count(each => each.recording == other) == if is_done { 1 } else { 0 }
    }

    if recording.voice != voice.name { continue }
    first = gaps.min_by(gap => gap.at) else panic("every recording is played")
    tightest = gaps.min_by(gap => gap.seconds) else panic("every recording is played")
    found.push(Take { recording, first, tightest, plays: gaps.size })
  }

  found.sorted_by(each => each.first.at)
}

// An entry puts the recording's words under its name, with the time that they have to fit.
spec fn is_entry_for(entry: Str, number: Int, each: Take) -> Bool {
  entry.starts_with("\n{number}. {each.recording.name()}\n")
    and entry.contains(" no more than {each.tightest.seconds} s.")
    and entry.ends_with("\n\n       {each.recording.text}\n")
}

fn script_entry(number: Int, each: Take) -> Text {
  claim is_entry_for(result, number, each)

  words = each.recording.text
  name = "\n{number}. {each.recording.name()}\n"
  length = "   About {each.first.voice.estimate(words)} s, and"
  limit = " no more than {each.tightest.seconds} s."
  plays = " {each.plays.with_noun("play", "plays")}, from {each.first.when_and_where()}."
  name + length + limit + plays + "\n\n       {words}\n"
}

fn script_heading(voice: Voice, to_record: [Take]) -> Text {
  count = to_record.size.with_noun("recording", "recordings")
  "Recording script for {voice.name}\n{count}, at {voice.pace} words a minute\n"
}

// A script has a heading, an entry for each take, and nothing else.
spec fn is_script_text(text: Str, voice: Voice, to_record: [Take]) -> Bool {
  any entries: List<Text> {
    text.bytes == script_heading(voice, to_record).bytes + entries.join("").bytes
      and entries.size == to_record.size
      and every index, each in to_record { is_entry_for(entries[index], index + 1, each) }
  }
}

fn script_text(voice: Voice, to_record: [Take]) -> Text {
  claim is_script_text(result, voice, to_record)

  var entries = List<Text>()
  for done, each in to_record {
    invariant entries.size == done
    invariant every index in 0..done { is_entry_for(entries[index], index + 1, to_record[index]) }

    entries.push(script_entry(done + 1, each))
  }

  script_heading(voice, to_record) + entries.join("")
}

spec fn is_script_for(document: Document, voice: Voice, links: [Link]) -> Bool {
  opaque
  document.name == "script-{timing.slug(voice.name)}.txt" and any to_record: List<Take> {
    are_takes_for(to_record, voice, links) and is_script_text(document.text, voice, to_record)
  }
}

fn file_for_voice(voice: Voice, needed: Needed, links: ProofOnly<List<Link>>) -> Document {
  proved require is_needed_for(needed, links)
  claim is_script_for(result, voice, links)

  Document {
    name: "script-{timing.slug(voice.name)}.txt",
    text: script_text(voice, takes(voice, needed, links)),
  }
}

fn voices_in(links: [Link]) -> List<Voice> {
  claim every voice: Voice {
    result.has(voice) == links.any(link => link.outcome is :filled(_) and link.gap.voice == voice)
  }

  var voices = List<Voice>()
  for link in links {
    if link.outcome is :filled(_) { voices.push_unique(link.gap.voice) }
  }

  voices
}

// Every voice that's played in these links has its script, and there's no other document.
pub spec fn are_scripts_for(written: [Document], links: [Link]) -> Bool {
  has_all = every link in links {
    if link.outcome is :filled(_) {
      any document in written { is_script_for(document, link.gap.voice, links) }
    }
  }

  has_all and every document in written {
    any link in links {
      link.outcome is :filled(_) and is_script_for(document, link.gap.voice, links)
    }
  }
}

pub fn files_for_all_voices(links: [Link], needed: Needed) -> List<Document> {
  proved require is_needed_for(needed, links)
  claim are_scripts_for(result, links)

  var written = List<Document>()
  for voice in voices_in(links) {
    written.push(file_for_voice(voice, needed, proof_only(links)))
  }

  written
}

// Returns whether these are all the recordings that are played, and no others.
pub spec fn are_played_in(listed: [Recording], links: [Link]) -> Bool {
  every recording: Recording {
    listed.has(recording) == links.any(link => played_in(link) == recording)
  }
}

// Returns the recordings in the order of the scripts, so that their lengths are easy to fill in.
pub fn recordings_in_order(links: [Link], needed: Needed) -> List<Recording> {
  proved require is_needed_for(needed, links)
  claim are_played_in(result, links)

  var found = List<Recording>()
  voices = voices_in(links)
  for done, voice in voices {
    invariant every recording in found { links.any(link => played_in(link) == recording) }
    invariant every link in links {
      if played_in(link) is some(recording) and voices[..done].has(link.gap.voice) {
        found.has(recording)
      }
    }

    found.append(takes(voice, needed, proof_only(links)).map(each => each.recording))
  }

  found
}
