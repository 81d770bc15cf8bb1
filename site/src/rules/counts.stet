// Each note is counted once under every heading above it.
import ./contacts
import ./outline { NoteId, Outline }
import ./tree { HeadingId, Tree, is_below, is_in_branch, one_branch_has }

pub spec fn branch_size(outline: Outline, heading: HeadingId) -> Int {
  outline.notes.values().count(note => is_in_branch(outline.tree, note.home, heading))
}

pub fn count(outline: Outline, heading: HeadingId) -> Int {
  claim result == branch_size(outline, heading)

  outline.notes.count((_, note) => outline.tree.holds(heading, note.home))
}

pub fn notes_in_branch(outline: Outline, heading: HeadingId) -> List<NoteId> {
  claim every id: NoteId {
    result.has(id) == is_in_branch(outline.tree, outline.home(id), heading)
  }

  claim result.size == branch_size(outline, heading)

  outline.notes.keys().filter(id => outline.tree.holds(heading, outline.home(id)))
}

// Last month's notes in a heading's branch, as the outline stands now.
pub fn last_month_in_branch(outline: Outline, heading: HeadingId) -> List<NoteId> {
  claim every id: NoteId {
    result.has(id) == is_in_branch(outline.tree, outline.last_month().get(id)?.home, heading)
  }

  last_month = outline.last_month()
  last_month.keys().filter(id => outline.tree.holds(heading, last_month[id].home))
}

// The notes that are under any heading.
pub fn sorted_count(outline: Outline) -> Int {
  claim result == outline.notes.values().count(note => note.home is not none)

  outline.notes.count((_, note) => note.home is not none)
}

// This month's sorted notes that have contact details.
pub fn contact_count(outline: Outline) -> Int {
  claim result == outline.notes.values()
    .count(note => note.home is not none and contacts.has_details(note.text))
  claim never uses Outline.last_month

  outline.notes.count((_, note) => note.home is not none and contacts.has_details(note.text))
}

// A reader who adds up the report finds no note twice, and none missing. A heading's count is its
// own notes and its children's counts, and all the notes are the unsorted and the top headings'.
pub proof fn counts_add_up(outline: Outline, place: HeadingId?) {
  spec own = outline.notes.values().count(note => note.home == place)
  spec below = outline.tree.children(place).sum(child => branch_size(outline, child))
  claim own + below
    == if place is some(heading) { branch_size(outline, heading) } else { outline.notes.size }

  branches_add_up(outline.tree, outline.notes.values(), note => note.home, place)
}

// The same goes for the notes of any month, since all that matters is their homes.
pub proof fn branches_add_up<T>(
  tree: Tree,
  notes: [T],
  home_of: fn(T) -> HeadingId?,
  place: HeadingId?,
) {
  require every note in notes { tree.has_place(home_of(note)) }

  spec children = tree.children(place)
  spec own = notes.count(note => home_of(note) == place)
  spec below = children.sum(child => notes.count(note => is_in_branch(tree, home_of(note), child)))
  claim own + below == match place {
    some(heading) => notes.count(note => is_in_branch(tree, home_of(note), heading))
    none => notes.size
  }

  prove every note in notes {
    children.sum(child => Int(is_in_branch(tree, home_of(note), child)))
      == Int(is_below(tree, home_of(note), place))
  } by {
    one_child_holds(tree, home_of(note), place)
  }

  sum_by_rows_or_columns(
    notes,
    children,
    (note, child) => Int(is_in_branch(tree, home_of(note), child)),
    note => Int(is_below(tree, home_of(note), place)),
    child => notes.count(note => is_in_branch(tree, home_of(note), child)),
  )
}

proof fn one_child_holds(tree: Tree, home: HeadingId?, place: HeadingId?) {
  require tree.has_place(home)
  claim tree.children(place).sum(child => Int(is_in_branch(tree, home, child)))
    == Int(is_below(tree, home, place))

  if home is some(inner) { one_branch_has(tree, inner, place) }
}
