// What each heading has to learn from. Only names and placed notes teach, and no suggestion does.
import ./outline { Note, Outline }
import ./tree { HeadingId, Tree }

// All that a heading learns from: its name, those of the branches that it's in, and the notes that
// a person has put directly under it, last month or this.
pub data Lesson { heading: HeadingId, name: Text, branch_names: List<Text>, texts: List<Text> }

pub fn lessons(outline: Outline) -> List<Lesson> {
  claim result.map(lesson => lesson.heading) == outline.tree.headings.keys()
  claim every lesson in result {
    lesson.name == name_to_learn(outline.tree, lesson.heading)
      and lesson.branch_names == branch_names(outline.tree, lesson.heading)
      and lesson.texts
        == outline.last_month().values().filter(it => it.home == lesson.heading).map(it => it.text)
          + outline.notes.values()
            .filter(note => note.home == lesson.heading)
            .map(note => note.text)
  }

  last_month = outline.last_month().values()
  outline.tree.headings.keys().map(heading => Lesson {
    heading,
    name: name_to_learn(outline.tree, heading),
    branch_names: branch_names(outline.tree, heading),
    texts: last_month.filter(note => note.home == heading).map(note => note.text)
      + outline.notes.values().filter(note => note.home == heading).map(note => note.text),
  })
}

// The texts of last month that still teach. One under no heading doesn't even say what's rare.
pub fn last_month_examples(outline: Outline) -> List<Text> {
  claim every text: Text {
    result.has(text)
      == any note in outline.last_month().values() { note.text == text and note.home is not none }
  }

  outline.last_month().values().filter(note => note.home is not none).map(note => note.text)
}

// Whatever is still to sort, and wherever it might go, the same placed notes teach the same.
pub proof fn only_placed_notes_teach(a: Outline, b: Outline) {
  require identical(a.tree, b.tree) and placed_notes(a) == placed_notes(b)
  require a.last_month().values() == b.last_month().values()
  claim if lessons(a) returns first {
    if lessons(b) returns second { first == second }
  }

  prove every heading: HeadingId {
    a.notes.values().filter(note => note.home == heading)
      == b.notes.values().filter(note => note.home == heading)
  } by {
    // In each outline, a heading's notes can be found from the placed ones alone.
    is_placed_if_under(a.notes.values(), heading)
    is_placed_if_under(b.notes.values(), heading)
  }
}

// Whatever was left unsorted when a month closed, what's kept to learn from is the same.
pub proof fn dropped_notes_teach_nothing(a: Outline, b: Outline) {
  require identical(a.tree, b.tree) and placed_notes(a) == placed_notes(b)
  require a.last_month().values() == b.last_month().values()
  claim if closed(a) returns first {
    if closed(b) returns second {
      first.notes.is_empty() and first.last_month().values() == second.last_month().values()
    }
  }
}

fn closed(take outline: Outline) -> Outline {
  outline.close_month()
  outline
}

proof fn is_placed_if_under(notes: [Note], heading: HeadingId) {
  claim notes.filter(note => note.home is not none).filter(note => note.home == heading)
    == notes.filter(note => note.home == heading)
}

spec fn placed_notes(outline: Outline) -> [Note] {
  outline.notes.values().filter(note => note.home is not none)
}

fn is_parent(tree: Tree, heading: HeadingId) -> Bool { not tree.children(heading).is_empty() }

fn name_to_learn(tree: Tree, heading: HeadingId) -> Text {
  if is_parent(tree, heading) { "" } else { tree.title(heading) }
}

// A parent's title counts alike for it and for all that's below it. So it draws a note into the
// branch, without competing with the children or choosing between them.
fn branch_names(tree: Tree, heading: HeadingId) -> List<Text> {
  tree.lineage(heading).filter(id => is_parent(tree, id)).map(id => tree.title(id))
}
