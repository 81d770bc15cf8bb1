// The counted outline, with its quotations. The page and every export are drawn from these lines.
import json { Json }
import ./contacts
import ./corpus { Corpus }
import ./counts { branch_size }
import ./outline { Note, Outline }
import ./quotes
import ./tree { HeadingId, Tree, is_below, is_in_branch, is_listed_once, is_under, one_branch_has }

pub type QuoteCount = Int where 0 <= it <= 5

pub data Options {
  quotes_each: QuoteCount = 2,
  is_largest_first: Bool = true,
  has_subheadings: Bool = true,
  is_comparing: Bool = true,
  hides_contacts: Bool = true,
}

pub Options is Json

// `number` is such as "2.1". `own` is how many of the notes are under none of the lines below it.
pub data Line {
  key heading: HeadingId,
  number: Text,
  title: Text,
  depth: Int,
  count: Int,
  own: Int,
  quotes: List<Text>,
}

spec fn is_faithful(outline: Outline, line: Line) -> Bool {
  line.title == outline.tree.title(line.heading)
    and line.depth == outline.tree.depth(line.heading)
    and line.count == branch_size(outline, line.heading)
    and every quote in line.quotes {
      any note in outline.notes.values() {
        note.text == quote and is_in_branch(outline.tree, note.home, line.heading)
      }
    }
}

// Whether a note is in a heading's branch, and under none of the lines below that heading's.
spec fn is_own(tree: Tree, note: Note, heading: HeadingId, has_subheadings: Bool) -> Bool {
  if has_subheadings { note.home == heading } else { is_in_branch(tree, note.home, heading) }
}

// A line accounts for the notes that no line below it does, and quotes as many of them as it may.
spec fn is_complete(outline: Outline, options: Options, line: Line) -> Bool {
  directly_under = outline.notes.values().count(note => note.home == line.heading)
  line.own == (if options.has_subheadings { directly_under } else { line.count })
    and line.quotes.size <= options.quotes_each
    and (line.own > 0 or line.quotes.is_empty())
    and (line.quotes.size == options.quotes_each or every note in outline.notes.values() {
      if is_own(outline.tree, note, line.heading, options.has_subheadings) {
        line.quotes.has(note.text) or (options.hides_contacts and contacts.has_details(note.text))
      }
    })
}

spec fn shows_contacts(line: Line) -> Bool {
  any quote in line.quotes { contacts.has_details(quote) }
}

// Whether a heading is below `place`, and at a level that the report shows.
spec fn is_reported(tree: Tree, has_subheadings: Bool, place: HeadingId?, id: HeadingId) -> Bool {
  tree.has(id)
    and if has_subheadings { is_below(tree, id, place) } else { tree.parent(id) == place }
}

pub fn lines(outline: Outline, corpus: Corpus, options: Options) -> List<Line> {
  // Each count is that of its branch, and each quotation is the exact text of a note in it.
  claim every line in result { is_faithful(outline, line) }
  claim every line in result { is_complete(outline, options, line) }
  claim every line in result { not (options.hides_contacts and shows_contacts(line)) }
  claim never uses Outline.last_month

  // No heading is left out, or reported twice.
  claim every id: HeadingId {
    result.count(line => line.heading == id)
      == Int(is_reported(outline.tree, options.has_subheadings, none, id))
  }

  numbered(outline, options.is_largest_first, options.has_subheadings, none, "")
    .map(((id, number)) => line_for(outline, corpus, options, id, number))
}

// Keeping contact details out alters nothing in the lines but their quotations.
pub proof fn only_quotes_differ(outline: Outline, corpus: Corpus, options: Options) {
  claim if lines(outline, corpus, Options { ..options, hides_contacts: true }) returns ticked {
    if lines(outline, corpus, Options { ..options, hides_contacts: false }) returns unticked {
      ticked.size == unticked.size
        and every i, line in ticked { line == Line { ..unticked[i], quotes: line.quotes } }
    }
  }
}

// The headings below a place, in the order that they're reported.
fn numbered(
  outline: Outline,
  is_largest_first: Bool,
  has_subheadings: Bool,
  place: HeadingId?,
  prefix: Str,
) -> List<(HeadingId, Text)> {
  claim every id: HeadingId {
    result.count(entry => entry.0 == id)
      == Int(is_reported(outline.tree, has_subheadings, place, id))
  }

  var children = outline.tree.children(place), found = List<(HeadingId, Text)>()
  if is_largest_first { children.sort_by(id => -counts.count(outline, id)) }
  for i, id in children {
    invariant every inner: HeadingId {
      found.count(entry => entry.0 == inner) == children[..i].count(child => if has_subheadings {
        is_under(outline.tree, inner, child)
      } else {
        inner == child
      })
    }

    number = "{prefix}{i + 1}"
    found.push((id, number))
    if has_subheadings {
      found.append(numbered(outline, is_largest_first, has_subheadings, id, "{number}."))
    }
  }

  prove every inner: HeadingId {
    found.count(entry => entry.0 == inner)
      == Int(is_reported(outline.tree, has_subheadings, place, inner))
  } by {
    one_branch_has(outline.tree, inner, place)
    is_listed_once(outline.tree, inner, place)
  }

  found
}

fn line_for(
  outline: Outline,
  corpus: Corpus,
  options: Options,
  heading: HeadingId,
  number: Str,
) -> Line {
  claim result.heading == heading
  claim is_faithful(outline, result) and is_complete(outline, options, result)
  claim not (options.hides_contacts and shows_contacts(result))

  own = own_notes(outline, heading, options.has_subheadings)
  Line {
    heading,
    number,
    title: outline.tree.title(heading),
    depth: outline.tree.depth(heading),
    count: counts.count(outline, heading),
    own: own.size,
    quotes: quotes.choose(corpus, own, options.quotes_each, options.hides_contacts),
  }
}

// A note is quoted on the lowest line that it's under, so none is quoted twice.
fn own_notes(outline: Outline, heading: HeadingId, has_subheadings: Bool) -> List<Note> {
  claim every note in result {
    outline.notes.values().has(note) and is_in_branch(outline.tree, note.home, heading)
  }

  claim result.size
    == if has_subheadings {
      outline.notes.values().count(note => note.home == heading)
    } else {
      branch_size(outline, heading)
    }

  outline.notes.values().filter(note => {
    if has_subheadings { note.home == heading } else { outline.tree.holds(heading, note.home) }
  })
}

// A share in whole percent, rounded to the nearest. Some notes are never called 0%, nor most 100%.
pub fn percent(part: Int, whole: Int) -> Text {
  if part == 0 { return "0%" }
  rounded = (200 * part + whole) / (2 * whole)
  if rounded == 0 { return "<1%" }
  if rounded == 100 and part < whole { ">99%" } else { "{rounded}%" }
}
