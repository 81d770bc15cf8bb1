// Which heading is open, and what a person does to headings.
import unicode
import widgets/toasts
import ../rules/counts
import ../rules/outline { NoteId }
import ../rules/tree { HeadingId, Title }
import ./desk
import ./notes

// What a name is being asked for. A new heading may come with the notes that will start it.
pub type Naming = add(parent: HeadingId?, notes: List<NoteId>) | rename(HeadingId)

var last_opened: HeadingId? = none
pub var naming: Naming? = none

pub live tree = desk.outline.tree
pub live opened = if @tree.has_place(@last_opened) { @last_opened } else { none }
pub live sizes = Map.of(@tree.headings.keys(), id => (id, counts.count(desk.outline, id)))

pub fn open(id: HeadingId?) { @last_opened = id }

pub fn ask_name(naming: Naming?) { @naming = naming }

// The number of a branch's color. Top headings get them in the order that they were made, so
// rearranging the outline doesn't repaint it.
pub fn tint(id: HeadingId) -> Int {
  top = @tree.top(id)
  @tree.headings.count((other, heading) => heading.parent is none and other < top) % 8
}

// Whether a heading other than `except` has this name under `parent`.
pub fn is_taken(name: Str, parent: HeadingId?, except: HeadingId? = none) -> Bool {
  @tree.children(parent).any(id => {
    some(id) != except and unicode.name_key(@tree.title(id)) == unicode.name_key(name)
  })
}

pub fn add(title: Title, parent: HeadingId?, first_notes: [NoteId]) {
  var added: HeadingId? = none
  desk.change(work => {
    added = work.outline.add_heading(title, parent)
    if added is some(id) { work.outline.place(first_notes, id) }
  })

  notes.deselect(first_notes)
  open(added)
}

pub fn rename(id: HeadingId, title: Title) {
  desk.change(work => work.outline.rename_heading(id, title))
}

pub fn move(id: HeadingId, parent: HeadingId?, before: HeadingId?) {
  desk.change(work => work.outline.move_heading(id, parent, before))
}

pub fn remove(id: HeadingId) {
  title = @tree.title(id)
  parent = @tree.parent(id)
  held = desk.outline.notes_at(id).size
  place = if parent is some(above) { "up to {@tree.title(above)}" } else { "back to be sorted" }
  last_month_count = desk.outline.last_month().count((_, note) => note.home == id)
  last_month_place = if parent is some(above) { @tree.title(above) } else { "no heading" }
  desk.change(work => work.outline.remove_heading(id))

  var message = "Removed {title}."
  if held > 0 {
    message.add(" Its {held.with_noun("note", "notes")} went {place}.")
  }

  if last_month_count > 0 {
    message.add(
      " Last month's {last_month_count.with_noun("note", "notes")} will count under {last_month_place}."
    )
  }

  toasts.show(message)
}
