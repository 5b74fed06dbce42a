// Writes recorded.csv for the producer to fill in, and to supply with a later week.
import csv
import ./document { as_csv }
import ./library { Library }
import ./recordings { Recording }

spec fn is_library_row(row: [Text], recording: Recording, seconds: Str) -> Bool {
  row.size == 4
    and row[0] == recording.name()
    and row[1] == recording.voice
    and row[2] == recording.text
    and row[3] == seconds
}

// After a byte-order mark and a header, a CSV reader finds each made recording with its seconds, in
// order, and then each of `blank` with none.
pub spec fn is_library_of(text: Str, library: Library, blank: [Recording]) -> Bool {
  made = library.measured.entry_list()
  text.starts_with(byte_order_mark) and any table: List<List<Text>> {
    csv.is_written_table(text.bytes[byte_order_mark.size..], table, ',', true)
      and table.size == 1 + made.size + blank.size
      and (every index, entry in made {
        is_library_row(table[1 + index], entry.key, "{entry.value}")
      })
      and every index, recording in blank {
        is_library_row(table[1 + made.size + index], recording, "")
      }
  }
}

// Without this, Excel would garble a name such as Zoë.
const byte_order_mark = "\u{feff}"

pub fn library_text(library: Library, blank: [Recording]) -> Text {
  claim is_library_of(result, library, blank)

  header: List<List<Text>> = [["recording", "voice", "words", "seconds"]]
  made = library.measured.entry_list().map(entry => library_row(entry.key, "{entry.value}"))
  byte_order_mark + as_csv(header + made + blank.map(recording => library_row(recording, "")))
}

fn library_row(recording: Recording, seconds: Str) -> List<Text> {
  claim is_library_row(result, recording, seconds)

  [recording.name(), recording.voice, recording.text, seconds]
}
