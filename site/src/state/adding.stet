// The paste that's being made ready. The first screen's form and the dialog's share it, since
// another tab's notes can take the first screen away.
import storage
import widgets/toasts
import ../rules/pasting { Column, Joining, Layout }
import ../rules/repeats { Repeating }
import ./desk

// What the person has said about this paste, and no other. `joining` and `repeating` are their
// answers to the form's two questions.
data Choices {
  layout: Layout? = none,
  joining: Joining? = none,
  has_titles: Bool = false,
  column: Int? = none,
  repeating: Repeating? = none,
}

var choices = Choices {}
pub var shows_dialog = false

// This outlasts the form, so that closing it or reloading by mistake loses nothing.
live draft = storage.slot("pasted", Text(""), area: :tab)
live there = repeats.texts_in(desk.outline)

pub live pasted = @draft.value
pub live layout = @choices.layout else pasting.guess_layout(@pasted)
pub live joining = @choices.joining
pub live has_titles = @choices.has_titles
pub live repeating = @choices.repeating

// Only spreadsheet rows join lines, or have columns.
pub live joins = if @layout == :rows { pasting.joins_in(@pasted) } else { List<Text>() }

pub live columns = if @layout == :rows {
  pasting.columns_in(@pasted, @has_titles, @joining) else []
} else {
  List<Column>()
}

pub live column_at = @choices.column else pasting.wordiest(@columns)
live column = @columns.get(@column_at)
pub live blank_count = @column?.blank_count() else 0

pub live found = pasting.notes_in(@pasted, @layout, column: @column)
pub live repeat_count = @found.size - repeats.unmatched(@found, @there).size
pub live to_add = repeats.notes_to_add(@found, @there, @repeating)

pub fn set_dialog(is_shown: Bool) {
  @shows_dialog = is_shown
  @choices = Choices {}
}

pub fn set_pasted(text: Str) {
  @draft.set(text)

  // Other text may be another paste, so an answer only stands for the text that it was given for.
  @choices.repeating = none
  @choices.joining = none
  forget_lost_column()
  if text.is_blank() { @choices = Choices {} }
}

// While an answer is awaited there are no columns, so it's too soon to say that one has gone.
fn forget_lost_column() {
  at = @choices.column else return
  offered = pasting.columns_in(@pasted, false, @joining) else return
  if at >= offered.size { @choices.column = none }
}

pub fn set_layout(layout: Layout) { @choices.layout = layout }

pub fn set_joining(joining: Joining) {
  @choices.joining = joining
  forget_lost_column()
}

pub fn set_has_titles(has_titles: Bool) { @choices.has_titles = has_titles }

pub fn set_column(at: Int) { @choices.column = at }

pub fn set_repeating(repeating: Repeating) { @choices.repeating = repeating }

// Adds the notes that the form shows, unless another tab's changes have made that wrong.
pub fn add() {
  shown = copy (@to_add else return)
  desk.catch_up()
  if @to_add != shown {
    @shows_dialog = not desk.is_blank
    return toasts.show("Nothing was added, as another tab has changed your notes. Check again.")
  }

  if shown.is_empty() { return }
  desk.change(work => repeats.add_pasted(edit work.outline, @found, @repeating))
  set_pasted("")
  set_dialog(false)
  toasts.show("Added {shown.size.with_noun("note", "notes")}.")
}
