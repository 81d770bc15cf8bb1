import icons { Icon }
import widgets/menus
import ../rules/counts
import ../rules/outline { NoteId }
import ../rules/tree { HeadingId }
import ../state/desk
import ../state/headings
import ../state/ideas
import ../state/learning
import ../state/notes
import ./card { Card }
import ./ideas_pane { SplitIdea }
import ./suggested_card { SuggestedCard }

// One heading, with the notes in its branch.
pub view HeadingPane(id: HeadingId) {
  live held = counts.notes_in_branch(desk.outline, id)
  live last_month = counts.last_month_in_branch(desk.outline, id)
  live vocabulary = learning.learned_by(id, 8)

  <section class="pane opened tint-{headings.tint(id)}" aria-label="Open heading">
    <header>
      <h2 data-heading={Int(id)}>
        {headings.tree.path(id)} " " <span class="count">{@held.size}</span>
      </h2>
      <HeadingMenu id={id}/>
      <button class="small" aria-label="Back to ideas" on.click={headings.open(none)}>
        <Icon name={icons.lightbulb}/>"Ideas " <span class="count">{ideas.count}</span>
      </button>
    </header>
    <div class="scroller" tabindex="-1">
      if ideas.proposed_splits.first_where(it => it.heading == id) is some(split) {
        <SplitIdea split={split}/>
      }
      if not @vocabulary.is_empty() {
        <h3>"Words that set these notes apart"</h3>
        <ul class="vocabulary">
          for tally in @vocabulary key tally.phrase.key {
            <li class="tag">"{tally.phrase.label} " <small>"×{tally.uses}"</small></li>
          }
        </ul>
        if not @last_month.is_empty() {
          <small class="muted both-months">
            "These words and their counts include last month."
          </small>
        }
      }
      <LastMonth branch={id} ids={@last_month}/>
      <h3>"Placed here"</h3>
      <ul class="cards placed">
        for note in @held key note row_height 50 { <PlacedCard id={note} shown_under={id}/> }
      </ul>
      if @held.is_empty() {
        <p class="empty">"Drag notes here, and the page will learn what belongs."</p>
      }
      <Waiting ids={learning.waiting.get(id) else []}/>
    </div>
  </section>
}

view LastMonth(branch: HeadingId, ids: List<NoteId>) {
  var is_open = false

  if ids.is_empty() { return }

  <h3>
    <button class="plain fold" aria-expanded={@is_open} on.click={@is_open = not @is_open}>
      <Icon name={if @is_open { icons.chevron_down } else { icons.chevron_right }}/>
      "Last month's notes " <span class="count">{ids.size}</span>
    </button>
  </h3>
  if @is_open {
    <ul class="cards last-month">
      for id in ids key id row_height 50 { <PlacedCard id={id} shown_under={branch}/> }
    </ul>
  }
}

view PlacedCard(id: NoteId, shown_under: HeadingId) {
  home = desk.outline.home(id) else notes.last_month_home(id) else return

  <Card id={id}>
    if home != shown_under { <small class="muted">{headings.tree.title(home)}</small> }
  </Card>
}

view Waiting(ids: List<NoteId>) {
  if ids.is_empty() { return }

  <h3>
    "Suggested, and not counted yet"
    <button class="small" on.click={if event.click_count < 2 { learning.accept_all(ids) }}>
      "Accept {ids.size}"
    </button>
  </h3>
  <ul class="cards waiting">
    for id in ids key id row_height 84 { <SuggestedCard id={id}/> }
  </ul>
}

view HeadingMenu(id: HeadingId) {
  parent = headings.tree.parent(id)

  <menus.Menu class="ghost icon" aria-label="Change this heading">
    view label() { <Icon name={icons.ellipsis}/> }
    <menus.MenuItem on.click={headings.ask_name(:rename(id))}>"Rename"</menus.MenuItem>
    <menus.MenuItem on.click={headings.ask_name(:add(id, []))}>
      "Add a heading under it"
    </menus.MenuItem>
    <menus.Submenu>
      view label() { "Move under" }
      <menus.MenuItem disabled={parent is none} on.click={headings.move(id, none, none)}>
        "Nothing, at the top"
      </menus.MenuItem>
      for other in headings.tree.below(none) key other {
        if headings.tree.is_within(other, id) or parent == other { continue }
        <menus.MenuItem on.click={headings.move(id, other, none)}>
          {headings.tree.path(other)}
        </menus.MenuItem>
      }
    </menus.Submenu>
    <menus.MenuItem on.click={headings.remove(id)}>"Remove, but keep its notes"</menus.MenuItem>
  </menus.Menu>
}
