import unicode
import widgets/combobox
import widgets/dialog
import ../rules/finding
import ../rules/outline { NoteId }
import ../rules/tree { HeadingId, Title }
import ../state/desk
import ../state/headings
import ../state/notes

type Choice = heading(HeadingId) | new_heading(Title) | pile

// Moves notes without dragging, to a heading that's found or made by typing.
pub view MoveDialog(ids: List<NoteId>) {
  var typed = ""

  live caption = "Move {ids.size.with_noun("note", "notes")} to"
  live choices = choices_for(unicode.trim(@typed), ids)

  fn pick(choice: Choice) {
    match choice {
      :heading(id) => notes.place(ids, id)
      :new_heading(title) => headings.add(title, none, ids)
      :pile => notes.place(ids, none)
    }

    notes.ask_where(none)
  }

  <dialog.Dialog aria-label={@caption} on.close={notes.ask_where(none)}>
    <h2>{@caption}</h2>
    <combobox.Combobox
      class="finder"
      aria-label="Heading"
      placeholder="Find a heading, or name a new one"
      autofocus
      mode={:always_open}
      text={@typed}
      options={@choices}
      on.input={@typed = value}
      on.pick={pick(value)}
    >
      view row(choice) {
        match choice {
          :heading(id) => "{headings.tree.path(id)}"
          :new_heading(title) => "New heading: {title}"
          :pile => "Back to be sorted"
        }
      }
    </combobox.Combobox>
  </dialog.Dialog>
}

fn choices_for(typed: Str, ids: [NoteId]) -> List<Choice> {
  var choices = finding.headings_for(headings.tree, typed).map(id => Choice.heading(id))
  if Title.of(typed) is some(title) and not headings.is_taken(title, none) {
    choices.push(:new_heading(title))
  }

  can_unsort =
    ids.any(id => desk.outline.home(id) is not none) and not ids.any(id => notes.is_last_months(id))
  if typed == "" and can_unsort { choices.push(:pile) }
  choices
}
