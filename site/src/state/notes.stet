// Which notes are selected, and what a person does to notes by hand. They may be of either month.
import widgets/toasts
import ../rules/outline { NoteId }
import ../rules/tree { HeadingId }
import ./desk

var ticked = List<NoteId>()

// The notes that the "Move to" dialog is open for.
pub var moving: List<NoteId>? = none

pub live selected =
  @ticked.filter(id => desk.outline.notes.has(id) or last_month_home(id) is not none)

// Whether a note is last month's.
pub fn is_last_months(id: NoteId) -> Bool { desk.outline.last_month().has(id) }

pub fn last_month_home(id: NoteId) -> HeadingId? { desk.outline.last_month().get(id)?.home }

pub fn text(id: NoteId) -> Text {
  desk.outline.last_month().get(id)?.text else desk.outline.text(id)
}

pub fn toggle(id: NoteId) {
  if @ticked.has(id) { deselect([id]) } else { @ticked.push(id) }
}

pub fn select(ids: [NoteId]) {
  @ticked = @selected + ids.filter(id => not @selected.has(id))
}

pub fn deselect(ids: [NoteId]) { @ticked.retain(id => not ids.has(id)) }

pub fn clear_selection() { @ticked = [] }

// A note that's selected brings the rest of the selection with it.
pub fn with_selection(id: NoteId) -> List<NoteId> {
  if @selected.has(id) { [id] + @selected.filter(other => other != id) } else { [id] }
}

pub fn ask_where(ids: List<NoteId>?) { @moving = ids }

pub fn place(ids: [NoteId], home: HeadingId?) {
  desk.change(work => work.outline.place(ids, home))
  deselect(ids)
}

pub fn set_starred(id: NoteId, is_starred: Bool) {
  desk.change(work => work.outline.set_starred(id, is_starred))
}

pub fn delete(ids: [NoteId]) {
  desk.change(work => work.outline.remove_notes(ids))
  deselect(ids)
  toasts.show("Deleted {ids.size.with_noun("note", "notes")}.")
}
