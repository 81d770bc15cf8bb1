// The document: the headings, the notes and where a person has put each one. It has no field for a
// suggestion, so one that hasn't been accepted can't be saved, counted or learned from.
import json { Json }
import ./tree { HeadingId, Title, Tree, is_under }

pub type NoteId = distinct Int

// A note has at most one home. One that's starred is quoted ahead of the others.
pub data Note { text: Text, home: HeadingId? = none, is_starred: Bool = false }

// One of last month's notes. It only lacks a home if its top heading has since been removed.
pub data LastMonthNote { text: Text, home: HeadingId? }

// `notes` are this month's. `last_month_headings` are those that were there when last month closed.
pub type Outline {
  pub readonly tree: Tree = Tree(),
  pub readonly notes: Map<NoteId, Note> = Map(),
  last_month_notes: Map<NoteId, LastMonthNote> = Map(),
  last_month_headings: List<HeadingId> = [],
  next_id: Int = 1,
}
  // No note is ever lost under a heading that has gone.
  claim every _, note in @notes { @tree.has_place(note.home) }
  claim every id, _ in @notes { Int(id) < @next_id }
  claim every _, note in @last_month_notes { @tree.has_place(note.home) }
  // No note is in both months, and no heading that's yet to be made was there last month.
  claim every id, _ in @last_month_notes { Int(id) < @next_id and not @notes.has(id) }
  claim every id in @last_month_headings { @tree.has_used(id) }
  // A new note or heading never gets an id that has been used.
  claim every method {
    @keeps_ids_of(old self)
      and every id, _ in @notes { (old @notes).has(id) or not (old self).has_used(id) }
  }
  claim every method {
    every id, _ in @last_month_notes {
      (old @last_month_notes).has(id) or not (old self).has_used(id)
    }
  }
  claim every method {
    every id, _ in @tree.headings { (old @tree).has(id) or not (old @tree).has_used(id) }
  }
  // Nothing rewrites what a customer said.
  claim every method {
    every id, note in @notes {
      if (old @notes).get(id) is some(was) { note.text == was.text }
    }
  }
  // A placed note stays where it is. In this claim and those below, each exception is something
  // that a person asks for, and has a claim of its own that says just what it changes.
  claim every method except [place, split_off, remove_heading] {
    every id, note in @notes {
      if (old @notes).get(id) is some(was) and was.home is not none { note.home == was.home }
    }
  }
  // No note gets a home unasked.
  claim every method except [place, accept] {
    every id, note in @notes {
      if (old @notes).get(id)?.home is none { note.home is none }
    }
  }
  // No note appears, goes or is starred unasked.
  claim every method except [add_note, remove_notes, close_month] {
    every id: NoteId { @notes.has(id) == (old @notes).has(id) }
  }
  claim every method except [set_starred] {
    every id, note in @notes {
      if (old @notes).get(id) is some(was) { note.is_starred == was.is_starred }
    }
  }
  // A note would also change branches if its heading did.
  claim every method except [move_heading, remove_heading] {
    every id, heading in old @tree.headings { @tree.has(id) and @tree.parent(id) == heading.parent }
  }
  // No rearranging changes last month's total or its words, or which headings are new.
  claim every method except [close_month, forget_last_month] {
    @last_month_notes.values().map(note => note.text)
        == (old @last_month_notes).values().map(note => note.text)
      and @last_month_headings == old @last_month_headings
  }
  // Nor does a split or a suggestion move one of last month's notes.
  claim every method except [close_month, forget_last_month, place, remove_heading] {
    identical(@last_month_notes, old @last_month_notes)
  }

// Saved work and copies have these names for the two fields.
pub Outline is Json {
  last_month_notes as "kept_notes"
  last_month_headings as "old_headings"
}

pub fn Outline.new() -> Outline { Outline {} }

pub fn Outline.home(self, id: NoteId) -> HeadingId? { (try @notes.get(id)).home }

pub fn Outline.text(self, id: NoteId) -> Text { @notes.get(id)?.text else "" }

// Other modules can only read last month through this, so a `never uses` can rule it out.
pub fn Outline.last_month(self) -> read Map<NoteId, LastMonthNote> { @last_month_notes }

pub fn Outline.has_last_month(self) -> Bool { not @last_month().is_empty() }

// Whether a heading was there when last month closed.
pub fn Outline.was_there_last_month(self, id: HeadingId) -> Bool { @last_month_headings.has(id) }

// Whether an id has been given out, even to a note that has since gone.
pub fn Outline.has_used(self, id: NoteId) -> Bool { Int(id) < @next_id }

// Whether this can take the place of `earlier` while a selection, a dialog or another tab still
// holds that one's ids. None of them is free to be given out again, or belongs to another note.
pub fn Outline.keeps_ids_of(self, earlier: Outline) -> Bool {
  @next_id >= earlier.next_id
    and @tree.keeps_ids_of(earlier.tree)
    and @notes.all((id, note) => not earlier.notes.has(id) or earlier.text(id) == note.text)
    and @last_month_notes.all(
      (id, note) => (earlier.last_month_notes.get(id)?.text else note.text) == note.text
    )
}

// The notes that are directly under a heading, or with none, those that are still to sort.
pub fn Outline.notes_at(self, place: HeadingId?) -> List<NoteId> {
  claim every id: NoteId { result.has(id) == (@notes.has(id) and @home(id) == place) }

  @notes.keys().filter(id => @home(id) == place)
}

pub fn Outline.add_note(edit self, text: Str) -> ignorable NoteId {
  claim @notes.get(result) == Note { text } and not (old @notes).has(result)
  claim every id: NoteId { id == result or @notes.get(id) == (old @notes).get(id) }

  id = NoteId(@next_id)
  @next_id += 1
  @notes[id] = Note { text }
  id
}

pub fn Outline.remove_notes(edit self, ids: [NoteId]) {
  claim every id: NoteId {
    @notes.get(id) == if ids.has(id) { none } else { (old @notes).get(id) }
  }

  @notes.retain((id, _) => not ids.has(id))
}

pub fn Outline.set_starred(edit self, id: NoteId, is_starred: Bool) {
  claim every other, note in old @notes {
    @notes.get(other) == if other == id { Note { ..note, is_starred } } else { note }
  }

  if edit @notes.get(id) is some(note) { note.is_starred = is_starred }
}

// A move by hand, of notes of either month. With no heading, this month's go back to be sorted, and
// last month's stay where they are.
pub fn Outline.place(edit self, ids: [NoteId], home: HeadingId?) {
  claim every id, note in old @notes {
    @notes.get(id)
      == if ids.has(id) and @tree.has_place(home) { Note { ..note, home } } else { note }
  }

  claim every id, note in old @last_month_notes {
    @last_month_notes.get(id)
      == if ids.has(id) and home is some(heading) and @tree.has(heading) {
        LastMonthNote { ..note, home }
      } else {
        note
      }
  }

  // Moving one month's notes leaves the other month, and the headings, just as they were.
  claim identical(@tree, old @tree)
  claim if every id in ids { not (old @notes).has(id) } { identical(@notes, old @notes) }
  claim if home is none or every id in ids { not (old @last_month_notes).has(id) } {
    identical(@last_month_notes, old @last_month_notes)
  }

  if not @tree.has_place(home) { return }
  for id, edit note in @notes {
    if ids.has(id) { note.home = home }
  }

  if home is none { return }
  for id, edit note in @last_month_notes {
    if ids.has(id) { note.home = home }
  }
}

// Accepts suggested homes. They may be out of date, so it's here that a placed note is left alone.
pub fn Outline.accept(edit self, suggested: Map<NoteId, HeadingId>) {
  claim every id, note in old @notes {
    if note.home is not none { @notes.get(id) == note }
  }

  claim every id, note in old @notes {
    if note.home is none {
      @home(id)
        == if suggested.get(id) is some(home) and @tree.has(home) { some(home) } else { none }
    }
  }

  for id, edit note in @notes {
    if note.home is none and suggested.get(id) is some(home) and @tree.has(home) {
      note.home = home
    }
  }
}

pub fn Outline.add_heading(edit self, title: Title, parent: HeadingId?) -> HeadingId? {
  claim identical(@notes, old @notes)
  claim (result is none) == not (old @tree).has_place(parent)
  claim if result is some(id) {
    not (old @tree).has(id) and @tree.parent(id) == parent and @tree.title(id) == title
  }

  @tree.add(title, parent)
}

// Makes a new heading under `parent` for some of its own notes, once a person has gone over them.
pub fn Outline.split_off(edit self, parent: HeadingId, title: Title, ids: [NoteId]) {
  // No note leaves the branch that it was put in, and none but those chosen moves at all.
  claim every id, note in old @notes {
    if ids.has(id) and note.home == parent {
      @home(id) is some(home)
        and not (old @tree).has(home)
        and @tree.parent(home) == parent
        and @tree.title(home) == title
    } else {
      @notes.get(id) == note
    }
  }

  child = @tree.add(title, parent) else return
  for id, edit note in @notes {
    if ids.has(id) and note.home == parent { note.home = child }
  }
}

pub fn Outline.rename_heading(edit self, id: HeadingId, title: Title) {
  claim identical(@notes, old @notes)
  claim every other, heading in old @tree.headings {
    @tree.title(other) == if other == id { title } else { heading.title }
  }

  @tree.rename(id, title)
}

pub fn Outline.move_heading(edit self, id: HeadingId, parent: HeadingId?, before: HeadingId?) {
  spec is_possible = (old @tree).has_place(parent)
    and not (parent is some(target) and is_under(old @tree, target, id))
  claim identical(@notes, old @notes)
  claim every other, heading in old @tree.headings {
    @tree.has(other)
      and @tree.parent(other) == if other == id and is_possible { parent } else { heading.parent }
  }

  _ = @tree.move(id, parent, before)
}

// The heading's notes go up to its parent. If it was at the top, this month's go back to be sorted,
// and last month's are left under no heading.
pub fn Outline.remove_heading(edit self, removed: HeadingId) {
  claim every id, note in old @notes {
    @notes.get(id)
      == if note.home == removed {
        Note { ..note, home: (old @tree).parent(removed) }
      } else {
        note
      }
  }

  claim every id, note in old @last_month_notes {
    @last_month_notes.get(id)
      == if note.home == removed {
        LastMonthNote { ..note, home: (old @tree).parent(removed) }
      } else {
        note
      }
  }

  claim not @tree.has(removed)
  claim every id, heading in old @tree.headings {
    if id != removed {
      @tree.has(id)
        and @tree.parent(id)
          == if heading.parent == removed { (old @tree).parent(removed) } else { heading.parent }
    }
  }

  parent = @tree.parent(removed)
  for _, edit note in @notes {
    if note.home == removed { note.home = parent }
  }

  for _, edit note in @last_month_notes {
    if note.home == removed { note.home = parent }
  }

  @tree.remove(removed)
}

// The sorted notes become last month, unless there are none, and the rest are dropped.
pub fn Outline.close_month(edit self) {
  spec was_sorted = (old @notes).values().filter(note => note.home is not none)
  claim @notes.is_empty() and identical(@tree, old @tree)
  claim if was_sorted.is_empty() {
    identical(@last_month_notes, old @last_month_notes)
      and @last_month_headings == old @last_month_headings
  } else {
    @last_month_notes.values()
        == was_sorted.map(note => LastMonthNote { text: note.text, home: note.home })
      and every id: HeadingId { @was_there_last_month(id) == @tree.has(id) }
  }

  sorted = @notes.values().filter(note => note.home is not none)
  @notes = Map()
  if sorted.is_empty() { return }

  // They get new ids, so nothing that was meant for this month's notes can reach them.
  @last_month_notes =
    numbered_from(@next_id, sorted.map(it => LastMonthNote { text: it.text, home: it.home }))
  @next_id += sorted.size
  @last_month_headings = @tree.headings.keys()
}

fn numbered_from(first: Int, notes: [LastMonthNote]) -> Map<NoteId, LastMonthNote> {
  claim result.values() == notes
  claim every id, _ in result { first <= Int(id) < first + notes.size }

  var numbered = Map<NoteId, LastMonthNote>()
  for i, note in notes { numbered[NoteId(first + i)] = note }
  numbered
}

pub fn Outline.forget_last_month(edit self) {
  claim not @has_last_month()
  claim identical(@notes, old @notes) and identical(@tree, old @tree)

  @last_month_notes = Map()
  @last_month_headings = []
}

// Makes sure that no later note or heading gets an id that `other` has used.
pub fn Outline.retire_ids_of(edit self, other: Outline) {
  claim every id: NoteId { @has_used(id) or not other.has_used(id) }
  claim @tree.keeps_ids_of(other.tree)

  @next_id = max(@next_id, other.next_id)
  @tree.retire_ids_of(other.tree)
}

// The same outline, with ids that `other` has never used.
pub fn Outline.renumbered_past(self, other: Outline) -> Outline {
  claim result.notes.values().map(note => note.text) == @notes.values().map(note => note.text)
  claim result.last_month_notes.values().map(note => note.text)
    == @last_month_notes.values().map(note => note.text)
  claim result.keeps_ids_of(other)
  claim result.next_id == other.next_id + @notes.size + @last_month_notes.size
  claim result.tree.next_id == other.tree.next_id + @tree.headings.size
  claim every id, _ in result.notes { not other.has_used(id) }
  claim every id, _ in @tree.headings {
    result.was_there_last_month(@tree.id_past(id, other.tree)) == @was_there_last_month(id)
  }

  claim every id, _ in result.last_month_notes { not other.has_used(id) }
  claim every id, _ in result.tree.headings { not other.tree.has_used(id) }

  tree = @tree.renumbered_past(other.tree)
  var notes = Map<NoteId, Note>()
  for i, note in @notes.values() {
    invariant every id, _ in notes { other.next_id <= Int(id) < other.next_id + i }

    // Each note follows its heading to that heading's new id.
    invariant every _, added in notes { tree.has_place(added.home) }

    home = note.home.map(id => @tree.id_past(id, other.tree))
    notes[NoteId(other.next_id + i)] = Note { ..note, home }
  }

  last_month = @last_month_notes.values().map(note => {
    LastMonthNote { ..note, home: note.home.map(id => @tree.id_past(id, other.tree)) }
  })

  Outline {
    tree,
    notes,
    last_month_notes: numbered_from(other.next_id + @notes.size, last_month),
    last_month_headings: @last_month_headings
      .filter(id => @tree.has(id))
      .map(id => @tree.id_past(id, other.tree)),
    next_id: other.next_id + @notes.size + last_month.size,
  }
}
