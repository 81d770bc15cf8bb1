// Dragging notes. Nothing changes until the drop, so a drag that's cut short has nothing to undo.
import browser
import extra/sortable/dragging
import ../rules/outline { NoteId }
import ../rules/tree { HeadingId }
import ./headings
import ./notes

pub type Target = heading(HeadingId) | new_heading | pile

pub var held = List<NoteId>()
pub var target: Target? = none

// Where the drag began. That takes no drop, so putting notes back changes nothing.
var origin: Element? = none

live drag = dragging.drag<NoteId>(
  on.lift: lift(value),
  on.follow: aim(),
  on.drop: put_down(),
  on.cancel: let_go(),
)

pub live pointer = @drag.pointer
pub live is_carrying = not @held.is_empty()

pub fn press(id: NoteId, event: PointerEvent) {
  if not @drag.begin(id, event.handle) { return }
  pressed = document.element_from_point(event.client_x, event.client_y)
  @origin = pressed?.closest(".pile, .waiting, .opened")
}

fn lift(id: NoteId) {
  @held = notes.with_selection(id)
  @drag.capture_in(document.body)
}

fn under_pointer() -> Element? { document.element_from_point(@pointer.x, @pointer.y) }

fn aim() { @target = target_at(under_pointer()) }

fn target_at(found: Element?) -> Target? {
  element = try found
  if @origin is some(start) and start.contains(element) { return none }
  if element.closest(".new-heading") is not none { return :new_heading }
  if element.closest(".pile") is not none {
    return if @held.any(id => notes.is_last_months(id)) { none } else { :pile }
  }

  // The whole of a row takes a drop, and so does the pane of the heading that's open.
  area = try element.closest("[role=treeitem], .opened")
  label = try area.query_selector("[data-heading]")
  :heading(HeadingId(try (try label.get_attribute("data-heading")).to_int()))
}

fn put_down() {
  aim()
  ids = @held
  match @target {
    some(:heading(id)) => notes.place(ids, id)
    some(:new_heading) => headings.ask_name(:add(none, ids))
    some(:pile) => notes.place(ids, none)
    none => {}
  }

  let_go()
}

pub fn cancel() {
  @drag.stop()
  let_go()
}

fn let_go() {
  @held = []
  @target = none
}

// Holding notes near the edge of a long outline scrolls it.
task scroll_outline {
  run while @is_carrying

  var last_frame = await Window.next_frame()
  loop {
    now = await Window.next_frame()
    if under_pointer()?.closest(".outline .scroller")?.as<HTMLElement>() is some(box) {
      @drag.scroll_near_edges(box, now - last_frame)
      aim()
    }

    last_frame = now
  }
}
