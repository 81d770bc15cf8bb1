import icons { Icon }
import page
import ../rules/outline { NoteId }
import ../rules/words { Word }
import ../state/carrying
import ../state/desk
import ../state/notes

// A note that can be selected and dragged. Its children go under its text.
pub view Card(id: NoteId, clues: [Word] = [], tint: Int? = none, children: view()) {
  var uid = page.uuid()

  live text = notes.text(id)
  live month = if notes.is_last_months(id) { " last month's" } else { "" }
  live is_selected = notes.selected.has(id)
  live is_starred = desk.outline.notes.get(id)?.is_starred else false
  live is_held = carrying.held.has(id)

  <li
    class="slip note tint-{tint else 7}"
    class.selected={@is_selected}
    class.held={@is_held}
    on.pointerdown={carrying.press(id, event)}
    on.touchmove={if carrying.is_carrying { event.prevent_default() }}
  >
    <input
      id="tick-{@uid}"
      type="checkbox"
      aria-label="Select{@month}: {@text}"
      checked={@is_selected}
      on.change={notes.toggle(id)}
    />
    <div class="body">
      <label class="said" for="tick-{@uid}"><Marked text={@text} marked={clues}/></label>
      children()
    </div>
    if desk.outline.home(id) is not none {
      <button
        class="ghost icon small star"
        aria-label="Quote: {@text}"
        aria-pressed={@is_starred}
        data-tip="Quote this first in the report"
        on.click={notes.set_starred(id, not @is_starred)}
      >
        <Icon name={icons.star}/>
      </button>
    }
    <button
      class="ghost icon small"
      aria-label="Move{@month}: {@text}"
      data-tip="Move to…"
      on.click={notes.ask_where(notes.with_selection(id))}
    >
      <Icon name={icons.folder_input}/>
    </button>
  </li>
}

pub view Marked(text: Str, marked: [Word]) {
  for i, stretch in words.highlight(text, marked) key i {
    if stretch.is_marked { <mark>{stretch.text}</mark> } else { {stretch.text} }
  }
}

// What follows the pointer during a drag.
pub view Carried() {
  first = carrying.held.first() else return

  <div
    class="slip carried"
    aria-hidden="true"
    style.left="{carrying.pointer.x}px"
    style.top="{carrying.pointer.y}px"
  >
    <p class="said">{notes.text(first)}</p>
    if carrying.held.size > 1 {
      <span class="badge primary">"+{carrying.held.size - 1}"</span>
    }
  </div>
}

pub view SelectionBar() {
  if notes.selected.is_empty() { return }

  last_month_count = notes.selected.count(id => notes.is_last_months(id))

  <div class="selection row" role="group" aria-label="Selected notes">
    <strong>"{notes.selected.size} selected"</strong>
    if last_month_count > 0 {
      <small class="muted">"{last_month_count} from last month"</small>
    }
    <button class="primary" on.click={notes.ask_where(notes.selected)}>"Move to…"</button>
    if last_month_count == 0 {
      <button class="ghost" on.click={notes.delete(notes.selected)}>"Delete"</button>
    }
    <button class="ghost icon" aria-label="Select none" on.click={notes.clear_selection()}>
      <Icon name={icons.x}/>
    </button>
  </div>
}
