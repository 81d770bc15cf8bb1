// The work that's saved in the browser, with its Undo. Every change to it goes through `change`.
import json { Json }
import storage
import extra/undo { History }
import ../rules/outline { Outline }
import ../rules/report { Options }
import ./notes

// `themes` are the phrases that the report follows across the branches.
pub data Work {
  outline: Outline = Outline(),
  themes: List<Text> = [],
  title: Text = "",
  options: Options = Options {},
}

pub Work is Json

var history = History<Work>.new(max_steps: 100)

live saved = storage.slot("work", Work {}, area: :unsent, on.outside_change: start_afresh())

pub live work = @saved.value
pub live outline = @work.outline

pub live is_blank =
  @outline.notes.is_empty() and @outline.tree.headings.is_empty() and not @outline.has_last_month()

pub live is_unreadable = @saved.is_unreadable
pub live can_undo = @history.can_undo()
pub live can_redo = @history.can_redo()

// Makes one step that can be undone. `make_change` is given the newest work, which may not be what
// was drawn, so it should edit that and not put back anything that it read from the page.
pub fn change(make_change: fn(edit Work), joins_last_step: Bool = false) {
  catch_up()
  var after = copy @work
  make_change(edit after)
  if after == @work { return }
  if not joins_last_step { @history.record(@work) }
  save(after)
}

pub fn undo() {
  catch_up()
  var earlier = copy @work
  if @history.undo(edit earlier) { restore(earlier) }
}

pub fn redo() {
  catch_up()
  var later = copy @work
  if @history.redo(edit later) { restore(later) }
}

// A tab that was asleep may have missed another's changes, so call this before deciding anything
// from the work.
pub fn catch_up() { @saved.read_again() }

// Undo would erase what another tab has done, so its changes clear the history.
fn start_afresh() {
  @history.clear()
  notes.clear_selection()
}

fn restore(take version: Work) {
  version.outline.retire_ids_of(@outline)
  notes.clear_selection()
  save(version)
}

// A selection, a dialog or another tab may hold ids for any length of time.
fn save(next: Work) {
  if not next.outline.keeps_ids_of(@outline) { panic("an id always means the same thing") }
  @saved.set(next)
}
