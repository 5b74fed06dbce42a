fn rows_of(text: Str) -> List<Row> { Sheet { name: "a.csv", text }.rows(["voice", "pace"]) }

fn mistake_in(text: Str) -> Text {
  _ = rows_of(text) catch e { return "{e}" }
  "none"
}

test "a file is read as a spreadsheet saves it" {
  rows = rows_of("\u{feff} Pace,notes,VOICE\r\n,,\r\n\r\n 150 ,x,\"Mary\u{a0}\n Jo\"\r\n")
  expect rows.map(row => "{row.line}: {row.cell("voice")}/{row.cell("pace")}") == ["4: Mary Jo/150"]
  expect rows_of("voice;pace\nTom;140\n")[0].cell("pace") == "140"
}

test "an optional column is read like the others, and is blank if it's missing" {
  (text, notes) = each(
    ("voice\nTom\n", ""),
    (" Notes,voice\n a  b ,Tom\n", "a b"),
    ("voice,notes\n,alone\n", "alone"),
  )
  rows = Sheet { name: "a.csv", text }.rows(["voice"], optional: ["notes"])
  expect rows.map(row => "{row.cell("notes")}") == [notes]
}

test "a mistake gives its file and line" {
  expect mistake_in("") == "a.csv, line 1: there's no column called voice"
  expect mistake_in("voice,speed\n") == "a.csv, line 1: there's no column called pace"
  expect mistake_in("voice,pace\nA,1\nB\u{1b},2\n")
    == "a.csv, line 3: voice has a control character in it"
  expect mistake_in("voice,pace\nSmith, Jo,2\n").starts_with("a.csv, line 2: ")
}
