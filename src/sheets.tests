fn rows_of(text: Str) -> List<Row> { Sheet { name: "a.csv", text }.rows(["voice", "pace"]) }

fn mistake_in(text: Str) -> Text {
  _ = rows_of(text) catch e { return "{e}" }
  "none"
}

test "a file is read as a spreadsheet saves it" {
  rows = rows_of("\u{feff} Pace,notes,VOICE\r\n,,\r\n\r\n 150 ,x,\"Mary\u{a0}\n Jo\"\r\n")
  expect rows.map(row => "{row.line}: {row.cell("voice")}/{row.cell("pace")}") == ["4: Mary Jo/150"]
  expect rows_of("voice;pace\nTom;140\n")[0].cell("pace") == "140"
}

test "an optional column is read like the others, and is blank if it's missing" {
  (text, notes) = each(
    ("voice\nTom\n", ""),
    (" Notes,voice\n a  b ,Tom\n", "a b"),
    ("voice,notes\n,alone\n", "alone"),
  )
  rows = Sheet { name: "a.csv", text }.rows(["voice"], optional: ["notes"])
  expect rows.map(row => "{row.cell("notes")}") == [notes]
}

test "a mistake gives its file and line" {
  expect mistake_in("") == "a.csv, line 1: there's no column called voice"
  expect mistake_in("voice,speed\n") == "a.csv, line 1: there's no column called pace"
  expect mistake_in(`"name";"speed"`) == "a.csv, line 1: there's no column called voice"
  expect mistake_in("voice,pace\nA,1\nB\u{1b},2\n")
    == "a.csv, line 3: voice has a control character in it"
  expect mistake_in("voice,pace\nSmith, Jo,2\n").starts_with("a.csv, line 2: ")
}

type Slip = no_slip | space_before | no_opening | no_closing | text_after | short_row | long_row
type Mark = Int where 0 <= it < 4
data Drawn { slip: Slip, inside: Mark, outside: Mark }

const marks: [Str; 4] = [",", ";", "\t", "|"]

// Each row has a quoted cell and a plain one, with what could be taken for separators in them.
fn drawn_row(drawn: Drawn, separator: Str) -> Text {
  name = "Jo{marks[drawn.inside]} Smith"
  pace = "1{marks[drawn.outside]} 2".replace(separator, "")
  match drawn.slip {
    :no_slip => "\"{name}\"{separator}{pace}{separator}\n"
    :space_before => " \"{name}\"{separator}{pace}{separator}\n"
    :no_opening => "{name}\"{separator}{pace}{separator}\n"
    :no_closing => "\"{name}{separator}{pace}{separator}\n"
    :text_after => "\"{name}\" {separator}{pace}{separator}\n"
    :short_row => "{pace}\n"
    :long_row => "\"{name}\"{separator}{pace}{separator}{separator}\n"
  }
}

fn problem_in(text: Str) -> (Int, Text)? {
  _ = rows_of(text) catch e { return (e.line, e.message) }
  none
}

test "whatever is wrong with the first rows is reported as it would be lower down" (
  mark: Mark,
  is_header_quoted: Bool,
  first_rows: [Drawn; 4],
) {
  separator = marks[mark]
  quote = if is_header_quoted { "\"" } else { "" }
  header = "{quote}voice{quote}{separator}pace{separator}notes\n"
  rows = first_rows.map(drawn => drawn_row(drawn, separator)).join("")
  padding = "Tom{separator}140{separator}\n".repeat(30)
  lower_down = problem_in(header + padding + rows)
  expect problem_in(header + rows) == lower_down.map(((line, message)) => (line - 30, message))
}

test "a column is called missing just if the header lacks it, whatever the rows have" (
  mark: Mark,
  has_voice: Bool,
  has_pace: Bool,
  is_header_quoted: Bool,
  first_rows: [Drawn; 4],
) {
  separator = marks[mark]
  voice = if has_voice { "Voice" } else { "name" }
  pace = if has_pace { " pace" } else { "speed" }
  notes = if is_header_quoted { "\"notes,;|\n(optional)\"" } else { "notes" }
  rows = first_rows.map(drawn => drawn_row(drawn, separator)).join("")
  mistake = mistake_in("{notes}{separator}{voice}{separator}{pace}\n{rows}")
  if has_voice and has_pace {
    expect not mistake.contains("no column")
  } else {
    missing = if has_voice { "pace" } else { "voice" }
    expect mistake == "a.csv, line 1: there's no column called {missing}"
  }
}

test "a misplaced quote in the header is reported as it would be in a row" {
  separator = marks[each(0..4)]
  slipped = each(
    ` "voice",pace`,
    `voice, "pace"`,
    `"voice,pace`,
    `voice,"pace`,
    `voice",pace`,
    `"voice" ,pace`,
    `"voice","pace`,
  ).replace(",", separator)
  rows = "{slipped}\n" + "a{marks[each(0..4)]}b\n".repeat(3)
  some((line, message)) = problem_in(
    "voice{separator}pace\n" + "Tom{separator}140\n".repeat(30) + rows
  ) else panic("the quote is misplaced")
  expect problem_in(rows) == (line - 31, message)
}
