// Reads the rows of a producer's CSV file, and says where a mistake is.
import csv
import unicode

pub data Sheet { name: Text, text: Text }

pub data Mistake { file: Text, line: Size, message: Text }

pub Mistake is Shown {
  fn text(self) -> Text { "{@file}, line {@line}: {@message}" }
}

pub type Row { file: Text, line: Size, cells: Map<Text, Text> }

pub fn Row.mistake(self, message: Str) -> Mistake { Mistake { file: @file, line: @line, message } }

pub fn Row.cell(self, column: Str) -> Str {
  @cells.get(column) else panic("that column was asked for")
}

// Returns the mistake for a cell that doesn't hold what it should.
pub fn Row.expected(self, column: Str, what: Str) -> Mistake {
  @mistake("{column} should be {what}, not \"{@cell(column)}\"")
}

// Returns the rows that aren't blank, with single spaces between each cell's words. Each of
// `columns` is required, even if its cells may be blank: a misspelled "when" would make every
// phrase true. If one of `optional` is missing, its cells are blank.
pub fn Sheet.rows(self, columns: [Str], optional: [Str] = []) -> List<Row> {
  @parse(columns, optional) catch csv.ParseError(e) {
    fail Mistake { file: @name, line: e.line, message: "{e.kind.message()}" }
  }
}

fn Sheet.parse(self, columns: [Str], optional: [Str]) -> List<Row> {
  var reader = csv.named_reader(@text, csv.guess_separator(@text)), rows = List<Row>()
  reader.rename_columns(name => name.trim().lower_ascii())
  if columns.first_where(column => not reader.names.has(column)) is some(missing) {
    fail Mistake { file: @name, line: reader.line, message: "there's no column called {missing}" }
  }

  wanted = columns + optional
  while reader.next() {
    var row = Row { file: @name, line: reader.line, cells: Map() }
    for column in wanted {
      cell = unicode.words(reader.get(column) else "").join(" ")
      if cell.char_list().any(char => char.is_unsafe_to_print()) {
        fail row.mistake("{column} has a control character in it")
      }

      row.cells[column] = cell
    }

    if row.cells.any((_, cell) => not cell.is_empty()) { rows.push(row) }
  }

  rows
}
