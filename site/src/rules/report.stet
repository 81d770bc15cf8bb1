// The counted outline, with its quotations. The page and every export are drawn from these lines.
import json { Json }
import ./corpus { Corpus }
import ./counts { branch_size, is_in_branch }
import ./outline { Note, Outline }
import ./quotes
import ./tree { HeadingId }

pub type QuoteCount = Int where 0 <= it <= 5

pub data Options {
  quotes_each: QuoteCount = 2,
  is_largest_first: Bool = true,
  has_subheadings: Bool = true,
}

pub Options is Json

// `number` is such as "2.1". `own` is how many of the notes are under none of the lines below it.
pub data Line {
  key heading: HeadingId,
  number: Text,
  title: Text,
  depth: Int,
  count: Int,
  own: Int,
  quotes: List<Text>,
}

spec fn is_faithful(outline: Outline, line: Line) -> Bool {
  line.title == outline.tree.title(line.heading)
    and line.count == branch_size(outline, line.heading)
    and every quote in line.quotes {
      any note in outline.notes.values() {
        note.text == quote and is_in_branch(outline.tree, note, line.heading)
      }
    }
}

pub fn lines(outline: Outline, corpus: Corpus, options: Options) -> List<Line> {
  // Each count is that of its branch, and each quotation is the exact text of a note in it.
  claim every line in result { is_faithful(outline, line) }

  numbered(outline, options, none, "")
    .map(((id, number)) => line_for(outline, corpus, options, id, number))
}

// The headings below a place, in the order that they're reported.
fn numbered(
  outline: Outline,
  options: Options,
  place: HeadingId?,
  prefix: Str,
) -> List<(HeadingId, Text)> {
  var children = outline.tree.children(place), found = List<(HeadingId, Text)>()
  if options.is_largest_first { children.sort_by(id => -counts.count(outline, id)) }
  for i, id in children {
    number = "{prefix}{i + 1}"
    found.push((id, number))
    if options.has_subheadings { found.append(numbered(outline, options, id, "{number}.")) }
  }

  found
}

fn line_for(
  outline: Outline,
  corpus: Corpus,
  options: Options,
  heading: HeadingId,
  number: Str,
) -> Line {
  claim is_faithful(outline, result)

  own = own_notes(outline, heading, options.has_subheadings)
  Line {
    heading,
    number,
    title: outline.tree.title(heading),
    depth: outline.tree.depth(heading),
    count: counts.count(outline, heading),
    own: own.size,
    quotes: quotes.choose(corpus, own, options.quotes_each),
  }
}

// A note is quoted on the lowest line that it's under, so none is quoted twice.
fn own_notes(outline: Outline, heading: HeadingId, has_subheadings: Bool) -> List<Note> {
  claim every note in result {
    outline.notes.values().has(note) and is_in_branch(outline.tree, note, heading)
  }

  outline.notes.values().filter(note => {
    note.home is some(home)
      and if has_subheadings { home == heading } else { outline.tree.is_within(home, heading) }
  })
}

// A share in whole percent, rounded to the nearest. Some notes are never called 0%, nor most 100%.
pub fn percent(part: Int, whole: Int) -> Text {
  if part == 0 { return "0%" }
  rounded = (200 * part + whole) / (2 * whole)
  if rounded == 0 { return "<1%" }
  if rounded == 100 and part < whole { ">99%" } else { "{rounded}%" }
}
