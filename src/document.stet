// A file that's ready to be saved, and how a table becomes the text of one.
import csv

pub data Document { name: Text, text: Text }

pub fn as_csv(table: [List<Text>]) -> Text {
  proved require every row in table { row.size > 0 }
  claim csv.is_written_table(result, table, ',', true)

  var sheet = csv.Writer.for_people(',', line_ending: :lf)
  for done, row in table {
    // The text so far reads back as the rows so far, and the library's lemma adds one more.
    invariant csv.is_written_table(sheet.pending_text(), table[..done], ',', true)

    spec before = sheet
    sheet.write_row(row)
    proof csv.written_table_grows(sheet.pending_text(), before.pending_text(), table, done, sheet)
  }

  sheet.take_text()
}
