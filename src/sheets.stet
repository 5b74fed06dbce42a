// Reads the rows of a producer's CSV file, and says where a mistake is.
import csv
import unicode

pub data Sheet { name: Text, text: Text }

pub data Mistake { file: Text, line: Size, message: Text }

pub Mistake is Shown {
  fn text(self) -> Text { "{@file}, line {@line}: {@message}" }
}

pub type Row { file: Text, line: Size, cells: Map<Text, Text> }

pub fn Row.mistake(self, message: Str) -> Mistake { Mistake { file: @file, line: @line, message } }

pub fn Row.cell(self, column: Str) -> Str {
  @cells.get(column) else panic("that column was asked for")
}

// Returns the mistake for a cell that doesn't hold what it should.
pub fn Row.expected(self, column: Str, what: Str) -> Mistake {
  @mistake("{column} should be {what}, not \"{@cell(column)}\"")
}

// Returns the rows that aren't blank, with single spaces between each cell's words. Each of
// `columns` is required, even if its cells may be blank: a misspelled "when" would make every
// phrase true. If one of `optional` is missing, its cells are blank.
pub fn Sheet.rows(self, columns: [Str], optional: [Str] = []) -> List<Row> {
  @read(columns, optional, on_ignored: (_, _, _) => {})
}

// `column` is a position, since several columns can have a blank heading.
pub data Cell { file: Text, line: Size, column: Size, text: Text }

// Returns the same as `rows`, and the cells of the other columns that aren't blank, row by row.
pub fn Sheet.rows_and_ignored(self, columns: [Str], optional: [Str]) -> (List<Row>, List<Cell>) {
  var ignored = List<Cell>()
  rows = @read(columns, optional, on_ignored: (line, column, cell) => {
    text = single_spaced(cell)
    if not text.is_empty() { ignored.push(Cell { file: @name, line, column, text }) }
  })

  (rows, ignored)
}

// `on_ignored` gets the line, column and text of each cell that wasn't asked for.
fn Sheet.read(self, columns: [Str], optional: [Str], on_ignored: fn(Size, Size, Str)) -> List<Row> {
  {
    var reader = csv.named_reader(@text, @separator(columns)), rows = List<Row>()
    reader.rename_columns(name => column_name(name))
    if columns.first_where(column => not reader.names.has(column)) is some(missing) {
      fail Mistake { file: @name, line: reader.line, message: "there's no column called {missing}" }
    }

    wanted = columns + optional
    is_ignored = reader.names.map(name => not wanted.has(name))
    while reader.next() {
      row = @current_row(reader, wanted)
      if row.cells.any((_, cell) => not cell.is_empty()) { rows.push(row) }
      for column, cell in reader.row {
        if is_ignored[column] { on_ignored(reader.line, column, cell) }
      }
    }

    rows
  } catch csv.ParseError(e) {
    fail Mistake { file: @name, line: e.line, message: "{e.kind.message()}" }
  }
}

fn Sheet.current_row(self, reader: csv.Reader, wanted: [Str]) -> Row {
  var row = Row { file: @name, line: reader.line, cells: Map() }
  for column in wanted {
    cell = single_spaced(reader.get(column) else "")
    if cell.char_list().any(char => char.is_unsafe_to_print()) {
      fail row.mistake("{column} has a control character in it")
    }

    row.cells[column] = cell
  }

  row
}

fn single_spaced(cell: Str) -> Text { unicode.words(cell).join(" ") }

fn column_name(heading: Str) -> Text { heading.trim().lower_ascii() }

const separators: [csv.Separator; 4] = [',', ';', '\t', '|']

// Returns the separator that finds the most of these columns in the header. Other rows have no say,
// or a mistake in one could make the header look wrong.
fn Sheet.separator(self, columns: [Str]) -> csv.Separator {
  separators.max_by(separator => {
    header = first_row(@text, separator)

    // A header with a misplaced quote needs its separator too, to be reported like any other row.
    headings = header else first_row(@text.replace("\"", ""), separator) else []
    found = columns.count(column => headings.any(heading => column_name(heading) == column))

    // Of those that find as many, one that can read the header wins. Otherwise the header
    // "name";"speed" would be read by commas, and blamed for its quotes and not for what it lacks.
    (found, header is not none)
  }) else panic("there are separators")
}

// Returns none if the row is malformed.
fn first_row(text: Str, separator: csv.Separator) -> List<Text>? {
  var reader = csv.reader(text, separator)
  _ = reader.next() catch _ { return none }
  reader.row
}
