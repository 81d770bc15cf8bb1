// Cuts pasted text into notes. Only the space around a note is dropped.
import unicode

pub table Layout | label: Str {
  lines          | "Each line"
  paragraphs     | "Each paragraph"
  rows           | "Each spreadsheet row"
}

// A cell with line breaks looks just like calls that have stray quotation marks, so the person says
// which it is.
pub table Joining | label: Str {
  together        | "Keep these lines together"
  apart           | "Every line is its own call"
}

// Reading rows drops all but one column, so that's only guessed if each has as many cells, as a
// spreadsheet's do.
pub fn guess_layout(pasted: Str) -> Layout {
  rows = filled_rows(pasted, :together)
  if not rows.all(row => row.size == rows[0].size) { return :lines }
  columns = columns_of(rows, false)
  as_rows = notes_in(pasted, :rows, column: columns.get(wordiest(columns)))
  if as_rows == notes_in(pasted, :lines) { :lines } else { :rows }
}

// Rows only make notes of the `column` that's chosen, so they make none until there is one.
pub fn notes_in(pasted: Str, layout: Layout, column: read Column? = none) -> List<Text> {
  match layout {
    :lines => notes_among(with_plain_line_breaks(pasted).lines().map(line => Text(line)))
    :paragraphs => notes_among(paragraphs(with_plain_line_breaks(pasted)))
    :rows => column?.notes() else []
  }
}

fn notes_among(pieces: [Text]) -> List<Text> {
  pieces.filter(piece => not piece.is_blank()).map(piece => Text(unicode.trim(piece)))
}

fn with_plain_line_breaks(text: Str) -> Text { text.replace("\r\n", "\n").replace("\r", "\n") }

fn paragraphs(text: Str) -> List<Text> {
  var found: List<Text> = [""]
  for line in text.lines() {
    if line.is_blank() { found.push("") } else { found[found.size - 1].add("{line}\n") }
  }

  found
}

// It has a cell for each row but that of the titles.
pub data Column { name: Text, cells: List<Text> }

pub fn Column.notes(self) -> List<Text> {
  // No row goes missing without the form saying so.
  claim result.size + @blank_count() == @cells.size

  notes_among(@cells)
}

pub fn Column.blank_count(self) -> Int { @cells.count(cell => cell.is_blank()) }

// The start of its text, to know it by.
pub fn Column.sample(self) -> Text {
  var notes = @notes()
  notes.truncate(3)
  notes.join(" · ")
}

// Each run of lines that quotation marks would make one row of, as it was typed.
pub fn joins_in(pasted: Str) -> List<Text> {
  rows_in(with_plain_line_breaks(pasted), :together)
    .filter(row => row.typed.has('\n'))
    .map(row => row.typed)
}

// The columns of the pasted rows, or none if that needs an answer about joined lines first.
pub fn columns_in(pasted: Str, has_titles: Bool, joining: Joining?) -> List<Column>? {
  // No cell has more than one line, unless the person has said that they belong together.
  claim if result is some(columns) and joining != Joining.together {
    every column in columns {
      every cell in column.cells { not cell.has('\n') }
    }
  }

  // Nor are lines parted unasked. Until there's an answer, there's nothing to add.
  claim (result is none) == (joining is none and not joins_in(pasted).is_empty())

  if joining is none and not joins_in(pasted).is_empty() { return none }
  columns_of(filled_rows(pasted, joining else :apart), has_titles)
}

fn columns_of(take rows: List<List<Text>>, has_titles: Bool) -> List<Column> {
  width = rows.map(row => row.size).max() else 0
  titles: List<Text> = if has_titles and not rows.is_empty() { rows.remove(0) } else { [] }
  List.filled_by(width, at => {
    title = unicode.trim(titles.get(at) else "")
    Column {
      name: if title.is_blank() { "Column {at + 1}" } else { title },
      cells: rows.map(row => Text(row.get(at) else "")),
    }
  })
}

// The column that the form starts at. The others are likelier to be dates, names and ticket
// numbers.
pub fn wordiest(columns: [Column]) -> Int {
  best = List.filled_by(columns.size, at => Int(at)).max_by(at => {
    cells = columns[at].cells
    (cells.sum(wordiness), cells.sum(cell => cell.size))
  })

  best else 0
}

// A wide letter, such as a kanji, says more than a Latin one.
fn wordiness(cell: Text) -> Int {
  cell.chars.list().filter(c => unicode.is_letter(c)).sum(c => unicode.char_width(c))
}

const cell_ends = ascii_set("\t\n")

// The cells of each row that isn't blank all the way across.
fn filled_rows(pasted: Str, joining: Joining) -> List<List<Text>> {
  claim joining == :together or every cells in result {
    every cell in cells { not cell.has('\n') }
  }

  rows_in(with_plain_line_breaks(pasted), joining)
    .map(row => row.cells)
    .filter(cells => not cells.all(cell => cell.is_blank()))
}

data Row { typed: Text, cells: List<Text> }

// What a spreadsheet copies isn't CSV, since most cells' quotation marks are left as they are.
fn rows_in(text: Str, joining: Joining) -> List<Row> {
  claim joining == :together or every row in result {
    every cell in row.cells { not cell.has('\n') }
  }

  var rows = List<Row>(), cells = List<Text>(), row_start = 0, at = 0, plain_until = 0
  while at <= text.size {
    rest = text[at..]
    var quoted = if at < plain_until { none } else { quoted_cell(rest) }
    if joining == :apart and quoted is some((joined, length)) and joined.has('\n') {
      // All of it stays as typed, so its closing mark can't open another cell.
      plain_until = at + length
      quoted = none
    }

    (cell, size) = quoted else plain_cell(rest)
    cells.push(cell)
    if not rest[size..].starts_with("\t") {
      rows.push(Row { typed: text[row_start..at + size], cells })
      cells = []
      row_start = at + size + 1
    }

    at += size + 1
  }

  rows
}

// These two return the cell at the start of `text`, and how many bytes it takes up there.
fn plain_cell(text: Str) -> (Text, Size) {
  size = text.bytes.find_in(cell_ends) else text.size
  (Text(text[..size]), size)
}

// Marks round a cell that had no need of them are the note's own.
fn quoted_cell(text: Str) -> (Text, Size)? {
  if not text.starts_with("\"") { return none }
  var end = 1
  loop {
    end += 1 + try text[end..].find('"')
    if not text[end..].starts_with("\"") { break }
    end += 1
  }

  inside = text[1..end - 1]
  is_whole_cell = end == text.size or cell_ends.has(text[end])
  needs_marks = inside.has('\n') or inside.has('\t') or inside.has('"')
  if is_whole_cell and needs_marks { (inside.replace("\"\"", "\""), end) } else { none }
}
