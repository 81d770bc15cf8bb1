import icons { Icon }
import extra/tree_view
import extra/tree_view/movable
import extra/viewers/trees
import ../rules/counts
import ../rules/tree { HeadingId }
import ../state/carrying { Target }
import ../state/desk
import ../state/headings
import ../state/learning
import ../state/screens

// The tree widget knows a heading by a text.
fn key_of(id: HeadingId) -> Text { "{Int(id)}" }

fn id_of(key: Str?) -> HeadingId? { HeadingId(try (try key).to_int()) }

pub view OutlinePane() {
  // Keeping the closed branches, and not the open ones, means that a new branch starts open.
  var closed = List<HeadingId>()

  live ids = headings.tree.below(none)
  live branches = @ids.filter(id => not headings.tree.children(id).is_empty())
  live content = trees.from_records(
    @ids,
    id => trees.Item { id: key_of(id), label: headings.tree.title(id) },
    id => headings.tree.parent(id).map(parent => key_of(parent)),
  )
  live rows = tree_view.tree(
    @content,
    selected: headings.opened.map(id => key_of(id)),
    open: @branches.filter(id => not @closed.has(id)).map(id => key_of(id)),
    selects_branches: true,
    on.select: open(value),
    on.open: @closed = @branches.filter(id => not value.has(key_of(id))),
  )

  fn open(chosen: Str) {
    headings.open(id_of(chosen))
    screens.show_side(:details)
  }

  fn move(step: movable.Move) {
    headings.move(id_of(step.id) else return, id_of(step.parent), id_of(step.before))
  }

  <section class="pane outline" aria-label="Outline">
    <header><h2>"Outline"</h2><Progress/></header>
    <div class="scroller">
      if @ids.is_empty() {
        <p class="empty">"No headings yet. Drag a note to the box below to start the first."</p>
      } else {
        <movable.Movable tree={@rows} label="Headings" into_leaves on.move={move(value)}>
          view text(row) {
            if id_of(row.id) is some(id) { <HeadingRow id={id}/> }
          }
        </movable.Movable>
      }
      <button
        class="plain new-heading"
        class.aimed={carrying.target == Target.new_heading}
        on.click={headings.ask_name(:add(none, []))}
      >
        <Icon name={icons.plus}/>
        if carrying.is_carrying { "Drop here to start a heading" } else { "New heading" }
      </button>
    </div>
  </section>
}

view Progress() {
  total = desk.outline.notes.size
  sorted = counts.sorted_count(desk.outline)

  <span class="count sorted">"{sorted} of {total} sorted"</span>
  <progress aria-label="Notes sorted" value={sorted} max={max(total, 1)}></progress>
}

fn waiting_count(id: HeadingId) -> Int { learning.waiting.get(id)?.size else 0 }

live widest = max(headings.sizes.map((id, size) => size + waiting_count(id)).max() else 0, 1)

view HeadingRow(id: HeadingId) {
  size = headings.sizes.get(id) else return
  waiting = waiting_count(id)

  <span
    class="heading tint-{headings.tint(id)}"
    class.top={headings.tree.depth(id) == 0}
    class.aimed={carrying.target == Target.heading(id)}
    data-heading={Int(id)}
  >
    <span class="title">{headings.tree.title(id)}</span>
    <span class="bar">
      <span class="solid" style.width="{size * 100 / @widest}%"></span>
      <span class="hatched" style.width="{waiting * 100 / @widest}%"></span>
    </span>
    <span class="size">{size}</span>
    <span class="more" data-tip="Suggested, and not counted yet">
      if waiting > 0 { "+{waiting}" }
    </span>
  </span>
}
