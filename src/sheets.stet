// Reads the rows of a producer's CSV file, and says where a mistake is.
import csv
import unicode

pub data Sheet { name: Text, text: Text }

pub data Mistake { file: Text, line: Size, message: Text }

pub Mistake is Shown {
  fn text(self) -> Text { "{@file}, line {@line}: {@message}" }
}

pub type Row { file: Text, line: Size, cells: Map<Text, Text> }

pub fn Row.mistake(self, message: Str) -> Mistake { Mistake { file: @file, line: @line, message } }

pub fn Row.cell(self, column: Str) -> Str {
  @cells.get(column) else panic("that column was asked for")
}

// Returns the mistake for a cell that doesn't hold what it should.
pub fn Row.expected(self, column: Str, what: Str) -> Mistake {
  @mistake("{column} should be {what}, not \"{@cell(column)}\"")
}

// Returns the rows that aren't blank, with single spaces between each cell's words. Each of
// `columns` is required, even if its cells may be blank: a misspelled "when" would make every
// phrase true. If one of `optional` is missing, its cells are blank.
pub fn Sheet.rows(self, columns: [Str], optional: [Str] = []) -> List<Row> {
  @parse(columns, optional) catch csv.ParseError(e) { fail @malformed(e) }
}

// `column` is a position, since several columns can have a blank heading.
pub data Cell { file: Text, line: Size, column: Size, text: Text }

// Returns the cells that aren't blank or in one of `columns`, row by row, with single spaces
// between their words.
pub fn Sheet.other_cells(self, columns: [Str]) -> List<Cell> {
  @parse_others(columns) catch csv.ParseError(e) { fail @malformed(e) }
}

fn Sheet.malformed(self, error: csv.ParseError) -> Mistake {
  Mistake { file: @name, line: error.line, message: "{error.kind.message()}" }
}

fn single_spaced(cell: Str) -> Text { unicode.words(cell).join(" ") }

fn Sheet.reader(self) -> csv.Reader {
  var reader = csv.named_reader(@text, csv.guess_separator(@text))
  reader.rename_columns(name => name.trim().lower_ascii())
  reader
}

fn Sheet.parse(self, columns: [Str], optional: [Str]) -> List<Row> {
  var reader = @reader(), rows = List<Row>()
  if columns.first_where(column => not reader.names.has(column)) is some(missing) {
    fail Mistake { file: @name, line: reader.line, message: "there's no column called {missing}" }
  }

  wanted = columns + optional
  while reader.next() {
    var row = Row { file: @name, line: reader.line, cells: Map() }
    for column in wanted {
      cell = single_spaced(reader.get(column) else "")
      if cell.char_list().any(char => char.is_unsafe_to_print()) {
        fail row.mistake("{column} has a control character in it")
      }

      row.cells[column] = cell
    }

    if row.cells.any((_, cell) => not cell.is_empty()) { rows.push(row) }
  }

  rows
}

fn Sheet.parse_others(self, columns: [Str]) -> List<Cell> {
  var reader = @reader(), cells = List<Cell>()
  while reader.next() {
    for column, name in reader.names {
      if columns.has(name) { continue }
      text = single_spaced(reader.row[column])
      if not text.is_empty() {
        cells.push(Cell { file: @name, line: reader.line, column, text })
      }
    }
  }

  cells
}
