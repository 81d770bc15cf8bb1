// The report as plain text, which needs no escaping that would alter a quotation, and the notes as
// a spreadsheet.
import csv
import ./comparison { Change, Comparison }
import ./counts { sorted_count }
import ./outline { Outline }
import ./report { Line, percent }
import ./themes { Theme }

pub fn summary(outline: Outline) -> Text {
  total = outline.notes.size.with_noun("note", "notes")
  sorted = sorted_count(outline)
  if sorted == outline.notes.size { return "{total}, all sorted." }
  "{sorted} of {total} sorted. The counts and shares leave out the rest."
}

fn opening(title: Str, outline: Outline, comparison: Comparison?) -> Text {
  claim result == match comparison {
    some(figures) => "{title}\n{summary(outline)}\n{figures.summary()}\n"
    none => "{title}\n{summary(outline)}\n"
  }

  "{title}\n{summary(outline)}\n{comparison.map(it => "{it.summary()}\n") else ""}"
}

// What follows a count of this month's, such as ", last month 3, up 1".
fn compared(last: Int?, now: Int) -> Text {
  count = last else return ", new heading"
  ", last month {count}, {Change.between(count, now).label()}"
}

fn line_ending(line: Line, comparison: Comparison?) -> Text {
  claim if comparison is none { result == "" }

  figures = comparison else return ""
  compared(figures.branches.get(line.heading), line.count)
}

// Such as "6 notes (Battery 2, Connection 4)".
fn spread(outline: Outline, theme: Theme) -> Text {
  size = theme.notes().size.with_noun("note", "notes")
  strands = theme.strands.map(it => "{outline.tree.title(it.top)} {it.notes.size}")
  if strands.is_empty() { size } else { "{size} ({strands.join(", ")})" }
}

// A line's title and count, and beneath them each of its quotations, byte for byte.
spec fn spelled(line: Line, share: Str, ending: Str) -> [u8] {
  indent = "    ".repeat(line.depth)
  gap = if line.depth == 0 { "\n" } else { "" }
  "{gap}{indent}{line.number} {line.title}: {line.count} ({share}){ending}\n".bytes
    + line.quotes.flat_map(quote => "{indent}    “{quote}”\n".bytes)
}

// One heading's part of the text.
fn entry(line: Line, whole: Int, ending: Str) -> Text {
  claim result == spelled(line, percent(line.count, whole), ending)
  claim every quote in line.quotes { result.contains(quote) }

  var text = ""
  indent = "    ".repeat(line.depth)
  if line.depth == 0 { text.add("\n") }
  share = percent(line.count, whole)
  text.add("{indent}{line.number} {line.title}: {line.count} ({share}){ending}\n")
  for quote in line.quotes {
    proof is_kept_between("{text}{indent}    “".bytes, quote.bytes, "”\n".bytes)
    text.add("{indent}    “{quote}”\n")
  }

  text
}

fn theme_list(outline: Outline, themes: [Theme], comparison: Comparison?) -> Text {
  if themes.is_empty() { return "" }
  var text = "\nAcross the branches, and already counted above\n"
  for theme in themes {
    ending = comparison.map(it => compared(it.themes[theme.phrase], theme.notes().size)) else ""
    text.add("    {theme.phrase}: {spread(outline, theme)}{ending}\n")
  }

  text
}

pub fn as_text(
  title: Str,
  outline: Outline,
  lines: [Line],
  themes: [Theme],
  comparison: Comparison?,
) -> Text {
  // So with no comparison, it's just what it would be with no last month.
  claim never uses Outline.last_month

  // It has every line in order, and nothing else between the summary and the themes.
  claim result
    == opening(title, outline, comparison).bytes
      + lines
        .map(line => entry(line, sorted_count(outline), line_ending(line, comparison)))
        .flat_map(text => text.bytes)
      + theme_list(outline, themes, comparison).bytes

  // Whatever the layout, what a customer said can be found in it word for word.
  claim every line in lines {
    every quote in line.quotes { result.contains(quote) }
  }

  whole = sorted_count(outline)
  entries = lines.map(line => entry(line, whole, line_ending(line, comparison)))
  var text = opening(title, outline, comparison)
  for i, next in entries {
    invariant every at in 0..i {
      every quote in lines[at].quotes { text.contains(quote) }
    }

    text.add(next)
  }

  // Adding the themes loses no quotation.
  proof is_kept_between([], text.bytes, theme_list(outline, themes, comparison).bytes)
  text + theme_list(outline, themes, comparison)
}

// Adding text on either side loses nothing that could be found in the middle.
proof fn is_kept_between(before: [u8], middle: [u8], after: [u8]) {
  claim (before + middle + after).contains(middle)
  claim every part: Text {
    if middle.contains(part) { (before + middle + after).contains(part) }
  }
}

// The mark at the start tells Excel that it's UTF-8.
pub fn as_csv(outline: Outline) -> Text {
  claim never uses Outline.last_month

  var sheet = csv.Writer.for_people(',', [:words, :words])
  sheet.write_row(["Note", "Heading"])
  for _, note in outline.notes {
    sheet.write_row([note.text, note.home.map(home => outline.tree.path(home)) else ""])
  }

  "\u{feff}{sheet.take_text()}"
}
