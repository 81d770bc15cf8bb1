// What the form adds if it's left at the column that it starts at.
fn form_notes(pasted: Str, layout: Layout, joining: Joining? = none) -> List<Text> {
  columns = columns_in(pasted, false, joining) else []
  notes_in(pasted, layout, column: columns.get(wordiest(columns)))
}

fn answered(pasted: Str, has_titles: Bool, joining: Joining) -> List<Column> {
  columns_in(pasted, has_titles, joining) else panic("there's an answer")
}

expect notes_in(" Flat \r\n\r\n\u{3000}\n電池  切れ\rDim", :lines) == ["Flat", "電池  切れ", "Dim"]
expect notes_in("Flat\nby noon\n \n\nDim\n", :paragraphs) == ["Flat\nby noon", "Dim"]
expect notes_in("Flat\n\u{200b}\n\u{feff} \u{200d}\nDim", :lines) == ["Flat", "Dim"]
expect notes_in("", :lines) == [] and form_notes("\n", :rows) == []

test "a spreadsheet's notes are in its wordiest column" {
  pasted = "2027-01-04 09:15\t\"Said \"\"no\"\",\ntwice\"\tAl\n2027-01-05 10:30\tDim\tBo\n"
  expect guess_layout(pasted) == :rows
  expect form_notes(pasted, :rows, joining: :together) == ["Said \"no\",\ntwice", "Dim"]
}

expect form_notes("1\t\"No\" she said\n2\tDim\n3", :rows) == ["\"No\" she said", "Dim"]
expect guess_layout("\tFlat, dim\nLoud") == :lines

// Having no columns isn't the same as waiting to be told what they are.
expect columns_in(" \n", false, none) == some([]) and columns_in("\"a\nb\"", false, none) is none

test "a note is never blank, and a line is never reworded" (
  pasted: Text,
  layout: Layout,
  joining: Joining,
) {
  for note in form_notes(pasted, layout, joining: joining) {
    expect not note.is_blank()
    if layout == :lines { expect pasted.contains(note) }
  }
}

fn as_guessed(pasted: Str) -> List<Text> {
  form_notes(pasted, guess_layout(pasted), joining: :together)
}

// A spreadsheet only puts quotation marks round a cell that has a line break or a tab.
test as_guessed {
  "1\t\"Flat\nby noon\"\n2\t5\" screen cracked\n" => ["Flat\nby noon", "5\" screen cracked"]
  "1\t\"It just died\"\n2\tDim\n"                 => ["\"It just died\"", "Dim"]
  "\"Flat\nby noon\"\nDim\n"                      => ["Flat\nby noon", "Dim"]
  "\tFlat by noon\n17\tDim\n"                     => ["Flat by noon", "Dim"]
  "Battery:\tflat by noon\nScreen is dim"         => ["Battery:\tflat by noon", "Screen is dim"]
  "Tanaka\t13\" screen\n"                         => ["13\" screen"]
  "Tanaka\t電池切れ\nSuzuki\t画面割れ\n"          => ["電池切れ", "画面割れ"]
}

table Piece  | text: Str {
  english    | "flat by noon"
  japanese   | "電池切れ"
  inches     | "13\" screen"
  quoted     | "\"never again\""
  line_break | "one\nthen two"
  blank_line | "one\n\nthen two"
  tab        | "left\tright"
}

type Said = List<Piece> where 1 <= it.size <= 3

fn spelled(said: Said) -> Text { said.map(piece => piece.text).join(" ") }

fn as_cell(text: Str) -> Text {
  if text.has('\n') or text.has('\t') { "\"{text.replace("\"", "\"\"")}\"" } else { text }
}

data Call { said: Said, has_name: Bool }
type Calls = List<Call> where it.size <= 6
type Columns = notes_alone | names_first | names_last

test "a spreadsheet's notes come back exactly" (calls: Calls, columns: Columns, is_windows: Bool) {
  rows = calls.map(call => {
    (cell, name) = (as_cell(spelled(call.said)), if call.has_name { "Tanaka" } else { "" })
    match columns {
      :notes_alone => "{cell}\n"
      :names_first => "{name}\t{cell}\n"
      :names_last => "{cell}\t{name}\n"
    }
  })

  pasted = rows.join("").replace("\n", if is_windows { "\r\n" } else { "\n" })
  notes = calls.map(call => spelled(call.said))
  expect form_notes(pasted, :rows, joining: :together) == notes and as_guessed(pasted) == notes
}

test "plain lines come back exactly, though some have tabs" (calls: Calls) {
  lines = calls.map(call => spelled(call.said).replace("\n", " ")) + ["No tab here"]
  expect as_guessed(lines.join("\n")) == lines
}

// Rows may be of different lengths, and a cell that's none is blank.
type Cells = List<Piece?> where it.size <= 4
type Sheet = List<Cells> where it.size <= 5

test "every column comes back exactly, under its title" (sheet: Sheet, has_titles: Bool) {
  written = sheet.map(row => row.map(cell => Text(cell?.text else "")))
  pasted = written.map(row => row.map(cell => as_cell(cell)).join("\t")).join("\n")
  rows = written.filter(row => row.any(cell => cell != ""))

  columns = answered(pasted, has_titles, :together)
  expect columns.size == (rows.map(row => row.size).max() else 0)
  for at, column in columns {
    var cells = rows.map(row => Text(row.get(at) else ""))
    title = if has_titles { cells.remove(0) } else { Text("") }
    expect column.name == if title == "" { "Column {at + 1}" } else { title }
    expect column.notes() == cells.filter(cell => cell != "")
    expect column.blank_count() == cells.count(cell => cell == "")
  }
}

test "just the rows that have a cell of several lines are asked about" (sheet: Sheet) {
  typed = sheet.map(row => row.map(cell => as_cell(cell?.text else "")).join("\t"))
  expect joins_in(typed.join(each("\n", "\r\n"))) == typed.filter(row => row.has('\n'))
}

// What an agent may type in a cell. No two of these marks belong together.
table Stray | text: Str {
  plain     | "No sound"
  opening   | "\"Never again"
  inches    | "Cracked her 13\""
  ditto     | "\""
}

type Strays = List<Stray> where it.size <= 8

test "kept apart, each line is a row, and its stray marks are as typed" (strays: Strays) {
  said = strays.map(stray => Text(stray.text))
  pasted = said.map(text => "Aiko\t{text}\tLogged\n").join("")
  expect answered(pasted, false, :apart).map(column => column.cells)
    == if said.is_empty() {
      []
    } else {
      [said.map(_ => Text("Aiko")), copy said, said.map(_ => Text("Logged"))]
    }
}

table Key | text: Str {
  letter  | "a"
  mark    | "\""
  tab     | "\t"
  enter   | "\n"
}

test "whatever is typed, no line is lost or joined, and a needless answer alters nothing" (
  keys: List<Key>,
) {
  pasted = keys.map(key => key.text).join("")
  expect rows_in(pasted, :apart).map(row => row.typed)
    == pasted.split('\n').list().map(line => Text(line))
  if joins_in(pasted).is_empty() {
    expect columns_in(pasted, false, none) == columns_in(pasted, false, :together)
  }
}

fn cells_apart(pasted: Str) -> List<List<Text>> { filled_rows(pasted, :apart) }

// Marks within one line are read as ever, but not one that would have joined lines.
test cells_apart {
  "\"a\nb\"\t\"\"\"c\"\"\"" => [["\"a"], ["b\"", "\"c\""]]
  "\"a\n\"\tb\""            => [["\"a"], ["\"", "b\""]]
  "\"a \"\"b\"\"\nc\""      => [["\"a \"\"b\"\""], ["c\""]]
}
