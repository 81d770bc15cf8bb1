// Each note is counted once under every heading above it.
import ./contacts
import ./outline { Note, NoteId, Outline }
import ./tree { HeadingId, Tree, is_below, is_under, one_branch_has }

// Whether a note is under a heading, directly or further down.
pub spec fn is_in_branch(tree: Tree, note: Note, heading: HeadingId) -> Bool {
  note.home is some(home) and is_under(tree, home, heading)
}

pub spec fn branch_size(outline: Outline, heading: HeadingId) -> Int {
  outline.notes.values().count(note => is_in_branch(outline.tree, note, heading))
}

pub fn count(outline: Outline, heading: HeadingId) -> Int {
  claim result == branch_size(outline, heading)

  outline.notes.count(
    (_, note) => note.home is some(home) and outline.tree.is_within(home, heading)
  )
}

pub fn notes_in_branch(outline: Outline, heading: HeadingId) -> List<NoteId> {
  claim every id: NoteId {
    result.has(id)
      == (outline.notes.get(id) is some(note) and is_in_branch(outline.tree, note, heading))
  }

  claim result.size == branch_size(outline, heading)

  outline.notes.keys()
    .filter(id => outline.home(id) is some(home) and outline.tree.is_within(home, heading))
}

// Last month's notes in a heading's branch, as the outline stands now.
pub fn last_month_in_branch(outline: Outline, heading: HeadingId) -> List<NoteId> {
  claim every id: NoteId {
    result.has(id)
      == (outline.last_month().get(id)?.home is some(home)
        and is_under(outline.tree, home, heading))
  }

  last_month = outline.last_month()
  last_month.keys()
    .filter(id => last_month[id].home is some(home) and outline.tree.is_within(home, heading))
}

// The notes that are under any heading.
pub fn sorted_count(outline: Outline) -> Int {
  claim result == outline.notes.values().count(note => note.home is not none)

  outline.notes.count((_, note) => note.home is not none)
}

// This month's sorted notes that have contact details.
pub fn contact_count(outline: Outline) -> Int {
  claim result == outline.notes.values()
    .count(note => note.home is not none and contacts.has_details(note.text))
  claim never uses Outline.last_month

  outline.notes.count((_, note) => note.home is not none and contacts.has_details(note.text))
}

// A reader who adds up the report finds no note twice, and none missing. A heading's count is its
// own notes and its children's counts, and all the notes are the unsorted and the top headings'.
pub proof fn counts_add_up(outline: Outline, place: HeadingId?) {
  spec own = outline.notes.values().count(note => note.home == place)
  spec below = outline.tree.children(place).sum(child => branch_size(outline, child))
  claim own + below
    == if place is some(heading) { branch_size(outline, heading) } else { outline.notes.size }

  tree = outline.tree
  notes = outline.notes.values()
  children = tree.children(place)
  prove every note in notes {
    children.sum(child => Int(is_in_branch(tree, note, child)))
      == Int(is_below(tree, note.home, place))
  } by {
    one_child_holds(tree, note, place)
  }

  sum_by_rows_or_columns(
    notes,
    children,
    (note, child) => Int(is_in_branch(tree, note, child)),
    note => Int(is_below(tree, note.home, place)),
    child => branch_size(outline, child),
  )
}

proof fn one_child_holds(tree: Tree, note: Note, place: HeadingId?) {
  require tree.has_place(note.home)
  claim tree.children(place).sum(child => Int(is_in_branch(tree, note, child)))
    == Int(is_below(tree, note.home, place))

  if note.home is some(home) { one_branch_has(tree, home, place) }
}
