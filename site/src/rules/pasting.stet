// Cuts pasted text into notes. Only the space around a note is dropped.
import csv
import unicode

pub table Layout | label: Str {
  lines          | "Each line"
  paragraphs     | "Each paragraph"
  rows           | "Each spreadsheet row"
}

// A spreadsheet puts a tab between the cells of every row.
pub fn guess_layout(pasted: Str) -> Layout {
  first = pasted.lines().first_where(line => not is_empty(line)) else return :lines
  if first.trim().has('\t') { :rows } else { :lines }
}

pub fn notes_in(pasted: Str, layout: Layout) -> List<Text> {
  text = pasted.replace("\r\n", "\n").replace("\r", "\n")
  pieces = match layout {
    :lines => text.lines().map(line => Text(line))
    :paragraphs => paragraphs(text)
    :rows => wordiest_column(text)
  }

  pieces.filter(piece => not is_empty(piece)).map(piece => Text(unicode.trim(piece)))
}

fn is_empty(text: Str) -> Bool { unicode.trim(text).is_empty() }

fn paragraphs(text: Str) -> List<Text> {
  var found: List<Text> = [""]
  for line in text.lines() {
    if is_empty(line) { found.push("") } else { found[found.size - 1].add("{line}\n") }
  }

  found
}

// The other columns are taken to be dates, names and ticket numbers.
fn wordiest_column(text: Str) -> List<Text> {
  // Text with stray quotation marks didn't come from a spreadsheet, so there they're just text.
  rows = csv.rows(text, '\t') catch _ {
    text.lines().map(line => line.split('\t').list().map(cell => Text(cell)))
  }

  width = rows.map(row => row.size).max() else 0
  columns = List.filled_by(width, i => rows.map(row => Text(row.get(i) else "")))
  columns.max_by(cells => cells.sum(letter_count)) else []
}

fn letter_count(cell: Text) -> Int { cell.chars.list().count(c => unicode.is_letter(c)) }
