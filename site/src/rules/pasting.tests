expect notes_in(" Flat \r\n\r\n\u{3000}\n電池  切れ\rDim", :lines) == ["Flat", "電池  切れ", "Dim"]
expect notes_in("Flat\nby noon\n \n\nDim\n", :paragraphs) == ["Flat\nby noon", "Dim"]
expect notes_in("Flat\n\u{200b}\n\u{feff} \u{200d}\nDim", :lines) == ["Flat", "Dim"]
expect notes_in("", :lines) == [] and notes_in("\n", :rows) == []

test "a spreadsheet's notes are in its wordiest column" {
  pasted = "2027-01-04 09:15\t\"Said \"\"no\"\",\ntwice\"\tAl\n2027-01-05 10:30\tDim\tBo\n"
  expect guess_layout(pasted) == :rows
  expect notes_in(pasted, :rows) == ["Said \"no\",\ntwice", "Dim"]
}

expect notes_in("1\t\"No\" she said\n2\tDim\n3", :rows) == ["\"No\" she said", "Dim"]
expect guess_layout("\tFlat, dim\nLoud") == :lines

test "a note is never blank, and a line is never reworded" (pasted: Text, layout: Layout) {
  for note in notes_in(pasted, layout) {
    expect not note.is_blank()
    if layout == :lines { expect pasted.contains(note) }
  }
}

fn as_guessed(pasted: Str) -> List<Text> { notes_in(pasted, guess_layout(pasted)) }

// A spreadsheet only puts quotation marks round a cell that has a line break or a tab.
test as_guessed {
  "1\t\"Flat\nby noon\"\n2\t5\" screen cracked\n" => ["Flat\nby noon", "5\" screen cracked"]
  "1\t\"It just died\"\n2\tDim\n"                 => ["\"It just died\"", "Dim"]
  "\"Flat\nby noon\"\nDim\n"                      => ["Flat\nby noon", "Dim"]
  "\tFlat by noon\n17\tDim\n"                     => ["Flat by noon", "Dim"]
  "Battery:\tflat by noon\nScreen is dim"         => ["Battery:\tflat by noon", "Screen is dim"]
  "Tanaka\t13\" screen\n"                         => ["13\" screen"]
  "Tanaka\t電池切れ\nSuzuki\t画面割れ\n"          => ["電池切れ", "画面割れ"]
}

table Piece  | text: Str {
  english    | "flat by noon"
  japanese   | "電池切れ"
  inches     | "13\" screen"
  quoted     | "\"never again\""
  line_break | "one\nthen two"
  blank_line | "one\n\nthen two"
  tab        | "left\tright"
}

type Said = List<Piece> where 1 <= it.size <= 3

fn spelled(said: Said) -> Text { said.map(piece => piece.text).join(" ") }

fn as_cell(text: Str) -> Text {
  if text.has('\n') or text.has('\t') { "\"{text.replace("\"", "\"\"")}\"" } else { text }
}

data Call { said: Said, has_name: Bool }
type Calls = List<Call> where it.size <= 6
type Columns = notes_alone | names_first | names_last

test "a spreadsheet's notes come back exactly" (calls: Calls, columns: Columns, is_windows: Bool) {
  rows = calls.map(call => {
    (cell, name) = (as_cell(spelled(call.said)), if call.has_name { "Tanaka" } else { "" })
    match columns {
      :notes_alone => "{cell}\n"
      :names_first => "{name}\t{cell}\n"
      :names_last => "{cell}\t{name}\n"
    }
  })

  pasted = rows.join("").replace("\n", if is_windows { "\r\n" } else { "\n" })
  notes = calls.map(call => spelled(call.said))
  expect notes_in(pasted, :rows) == notes and as_guessed(pasted) == notes
}

test "plain lines come back exactly, though some have tabs" (calls: Calls) {
  lines = calls.map(call => spelled(call.said).replace("\n", " ")) + ["No tab here"]
  expect as_guessed(lines.join("\n")) == lines
}

// Rows may be of different lengths, and a cell that's none is blank.
type Row = List<Piece?> where it.size <= 4
type Sheet = List<Row> where it.size <= 5

test "every column comes back exactly, under its title" (sheet: Sheet, has_titles: Bool) {
  written = sheet.map(row => row.map(cell => Text(cell?.text else "")))
  pasted = written.map(row => row.map(cell => as_cell(cell)).join("\t")).join("\n")
  rows = written.filter(row => row.any(cell => cell != ""))

  columns = columns_in(pasted, has_titles)
  expect columns.size == (rows.map(row => row.size).max() else 0)
  for at, column in columns {
    var cells = rows.map(row => Text(row.get(at) else ""))
    title = if has_titles { cells.remove(0) } else { Text("") }
    expect column.name == if title == "" { "Column {at + 1}" } else { title }
    expect column.notes() == cells.filter(cell => cell != "")
    expect column.blank_count() == cells.count(cell => cell == "")
  }
}
