// Cuts pasted text into notes. Only the space around a note is dropped.
import unicode

pub table Layout | label: Str {
  lines          | "Each line"
  paragraphs     | "Each paragraph"
  rows           | "Each spreadsheet row"
}

// Reading rows drops all but one column, so that's only guessed if each has as many cells, as a
// spreadsheet's do.
pub fn guess_layout(pasted: Str) -> Layout {
  rows = rows_in(with_plain_line_breaks(pasted))
  is_table = rows.all(row => row.size == rows[0].size)
  if is_table and notes_in(pasted, :rows) != notes_in(pasted, :lines) { :rows } else { :lines }
}

// Of rows, this takes the column that the form starts at.
pub fn notes_in(pasted: Str, layout: Layout) -> List<Text> {
  text = with_plain_line_breaks(pasted)
  notes_among(match layout {
    :lines => text.lines().map(line => Text(line))
    :paragraphs => paragraphs(text)
    :rows => {
      columns = columns_in(pasted, false)
      if wordiest(columns) is some(at) { columns[at].cells } else { [] }
    }
  })
}

fn notes_among(pieces: [Text]) -> List<Text> {
  pieces.filter(piece => not piece.is_blank()).map(piece => Text(unicode.trim(piece)))
}

fn with_plain_line_breaks(text: Str) -> Text { text.replace("\r\n", "\n").replace("\r", "\n") }

fn paragraphs(text: Str) -> List<Text> {
  var found: List<Text> = [""]
  for line in text.lines() {
    if line.is_blank() { found.push("") } else { found[found.size - 1].add("{line}\n") }
  }

  found
}

// It has a cell for each row but that of the titles.
pub data Column { name: Text, cells: List<Text> }

pub fn Column.notes(self) -> List<Text> {
  // No row goes missing without the form saying so.
  claim result.size + @blank_count() == @cells.size

  notes_among(@cells)
}

pub fn Column.blank_count(self) -> Int { @cells.count(cell => cell.is_blank()) }

// The start of its text, to know it by.
pub fn Column.sample(self) -> Text {
  var notes = @notes()
  notes.truncate(3)
  notes.join(" · ")
}

pub fn columns_in(pasted: Str, has_titles: Bool) -> List<Column> {
  // Nobody has said that any lines belong together, so no cell has more than one.
  claim every column in result {
    every cell in column.cells { not cell.has('\n') }
  }

  var rows = rows_in(with_plain_line_breaks(pasted))
  width = rows.map(row => row.size).max() else 0
  titles: List<Text> = if has_titles and not rows.is_empty() { rows.remove(0) } else { [] }
  List.filled_by(width, at => {
    title = unicode.trim(titles.get(at) else "")
    Column {
      name: if title.is_blank() { "Column {at + 1}" } else { title },
      cells: rows.map(row => Text(row.get(at) else "")),
    }
  })
}

// The other columns are likelier to be dates, names and ticket numbers.
pub fn wordiest(columns: [Column]) -> Int? {
  List.filled_by(columns.size, at => Int(at)).max_by(at => {
    cells = columns[at].cells
    (cells.sum(wordiness), cells.sum(cell => cell.size))
  })
}

// A wide letter, such as a kanji, says more than a Latin one.
fn wordiness(cell: Text) -> Int {
  cell.chars.list().filter(c => unicode.is_letter(c)).sum(c => unicode.char_width(c))
}

const cell_ends = ascii_set("\t\n")

// What a spreadsheet copies isn't CSV, since most cells' quotation marks are left as they are.
fn rows_in(text: Str) -> List<List<Text>> {
  var rows: List<List<Text>> = [[]], at = 0
  while at <= text.size {
    rest = text[at..]
    (cell, size) = quoted_cell(rest) else plain_cell(rest)
    rows[rows.size - 1].push(cell)
    if rest[size..].starts_with("\n") { rows.push([]) }
    at += size + 1
  }

  rows.filter(row => not row.all(cell => cell.is_blank()))
}

// These two return the cell at the start of `text`, and how many bytes it takes up there.
fn plain_cell(text: Str) -> (Text, Size) {
  size = text.bytes.find_in(cell_ends) else text.size
  (Text(text[..size]), size)
}

// Marks round a cell that had no need of them are the note's own.
fn quoted_cell(text: Str) -> (Text, Size)? {
  if not text.starts_with("\"") { return none }
  var end = 1
  loop {
    end += 1 + try text[end..].find('"')
    if not text[end..].starts_with("\"") { break }
    end += 1
  }

  inside = text[1..end - 1]
  is_whole_cell = end == text.size or cell_ends.has(text[end])
  needs_marks = inside.has('\n') or inside.has('\t') or inside.has('"')
  if is_whole_cell and needs_marks { (inside.replace("\"\"", "\""), end) } else { none }
}
