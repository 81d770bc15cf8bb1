import storage
import widgets/toasts
import ../rules/pasting { Layout }
import ../rules/repeats
import ../state/desk

// This outlasts the form, so that closing it or reloading by mistake loses nothing.
live draft = storage.slot("pasted", Text(""), area: :tab)
live pasted = @draft.value

// Takes a heap of text, and shows how it will be cut up before adding it.
pub view PasteForm(on.done, children: view()) {
  var chosen: Layout? = none
  var skips_repeats = true

  live layout = @chosen else pasting.guess_layout(@pasted)
  live found = pasting.notes_in(@pasted, @layout)
  live there = desk.outline.notes.map((_, note) => note.text)
  live fresh = repeats.notes_to_add(@found, @there, :pasted_before) else []
  live adding = if @skips_repeats { @fresh } else { @found }

  fn add() {
    desk.catch_up()
    texts = @adding
    if texts.is_empty() { return }
    desk.change(work => for text in texts { work.outline.add_note(text) })
    @draft.set("")
    toasts.show("Added {texts.size.with_noun("note", "notes")}.")
    on.done()
  }

  <form on.submit={add()}>
    <textarea
      aria-label="Call notes"
      placeholder="Battery is flat by lunchtime.\nEarbuds won't pair with her phone.\nOne note on each line, in any language…"
      autofocus
      value={@pasted}
      on.input={@draft.set(value)}
    ></textarea>
    if not @found.is_empty() {
      <div class="row">
        <label class="layout">
          "A note is"
          <select value={@layout} on.change={@chosen = value}>
            for option in Layout.all { <option value={option.name}>{option.label}</option> }
          </select>
        </label>
        <p class="first muted">"The first: " <q>{@found[0]}</q></p>
      </div>
    }
    if @fresh.size < @found.size {
      <label>
        <input type="checkbox" checked={edit @skips_repeats}/>
        "Leave out the {@found.size - @fresh.size} that I already have"
      </label>
    }
    <footer>
      children()
      <button class="primary" disabled={@adding.is_empty()}>
        if @found.is_empty() {
          "Add notes"
        } else {
          "Add {@adding.size.with_noun("note", "notes")}"
        }
      </button>
    </footer>
  </form>
}
