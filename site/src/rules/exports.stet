// The report as plain text, which needs no escaping that would alter a quotation, and the notes as
// a spreadsheet.
import csv
import ./counts { sorted_count }
import ./outline { Outline }
import ./report { Line, percent }
import ./themes { Theme }

pub fn summary(outline: Outline) -> Text {
  total = outline.notes.size.with_noun("note", "notes")
  sorted = sorted_count(outline)
  if sorted == outline.notes.size { return "{total}, all sorted." }
  "{sorted} of {total} sorted. The counts and shares leave out the rest."
}

// Such as "6 notes (Battery 2, Connection 4)".
fn spread(outline: Outline, theme: Theme) -> Text {
  size = theme.notes().size.with_noun("note", "notes")
  strands = theme.strands.map(it => "{outline.tree.title(it.top)} {it.notes.size}")
  if strands.is_empty() { size } else { "{size} ({strands.join(", ")})" }
}

pub fn as_text(title: Str, outline: Outline, lines: [Line], themes: [Theme]) -> Text {
  var text = "{title}\n{summary(outline)}\n"
  whole = sorted_count(outline)
  for line in lines {
    indent = "    ".repeat(line.depth)
    if line.depth == 0 { text.add("\n") }
    text.add("{indent}{line.number} {line.title}: {line.count} ({percent(line.count, whole)})\n")
    for quote in line.quotes { text.add("{indent}    “{quote}”\n") }
  }

  if not themes.is_empty() {
    text.add("\nAcross the branches, and already counted above\n")
  }

  for theme in themes { text.add("    {theme.phrase}: {spread(outline, theme)}\n") }
  text
}

// The mark at the start tells Excel that it's UTF-8.
pub fn as_csv(outline: Outline) -> Text {
  var sheet = csv.Writer.for_people(',', [:words, :words])
  sheet.write_row(["Note", "Heading"])
  for _, note in outline.notes {
    sheet.write_row([note.text, note.home.map(home => outline.tree.path(home)) else ""])
  }

  "\u{feff}{sheet.take_text()}"
}
