import ./corpus { Corpus }
import ./outline { Outline }
import ./tree { HeadingId, Title }

pub fn add_heading(edit outline: Outline, title: Title, parent: HeadingId? = none) -> HeadingId {
  outline.add_heading(title, parent) else panic("the parent is there")
}

// Adds headings that are each inside the one before, and returns the innermost.
pub fn add_chain(edit outline: Outline, levels: Int) -> HeadingId? {
  var innermost: HeadingId? = none
  for _ in 0..levels {
    innermost = add_heading(edit outline, "Other", parent: innermost)
  }

  innermost
}

pub fn corpus_of(outline: Outline) -> Corpus { Corpus(outline.notes.map((_, note) => note.text)) }

// Adds notes, and places them by hand.
pub fn file_under(edit outline: Outline, heading: HeadingId, texts: [Text]) {
  for text in texts { outline.place([outline.add_note(text)], heading) }
}

// All that a person can see of an outline.
pub fn contents(outline: Outline) -> (List<Text>, List<(Text, Text?, Bool)>) {
  tree = outline.tree
  (
    (tree.below(none) + tree.headings.keys().sorted()).map(id => tree.path(id)),
    outline.notes.map(
      (_, note) => (note.text, note.home.map(id => tree.path(id)), note.is_starred)
    ),
  )
}
