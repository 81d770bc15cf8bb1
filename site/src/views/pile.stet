import icons { Icon }
import unicode
import ../rules/suggest { Kind }
import ../rules/words
import ../state/desk
import ../state/learning
import ../state/notes
import ./suggested_card { SuggestedCard }

// The notes that are still to sort.
pub view Pile() {
  var search = ""
  var filter: Kind? = none

  live unsorted = desk.outline.notes_at(none)
  live sought = words.fold(unicode.trim(@search))
  live found =
    @unsorted.filter(id => @sought == "" or words.fold(desk.outline.text(id)).contains(@sought))
  live shown = @found.filter(id => @filter is none or @filter == learning.kind(id))
  live strong = @shown.filter(id => learning.kind(id) == :strong)

  <section class="pane pile" aria-label="To sort">
    <header>
      <h2>"To sort " <span class="count">{@unsorted.size}</span></h2>
      if not @shown.is_empty() {
        <button class="ghost small" on.click={notes.select(@shown)}>
          if @shown.size == @unsorted.size { "Select all" } else { "Select these" }
        </button>
      }
      if not @strong.is_empty() {
        <button
          class="primary small"
          on.click={if event.click_count < 2 { learning.accept_all(@strong) }}
        >
          <Icon name={icons.check_check}/>"Accept {@strong.size} strong"
        </button>
      }
    </header>
    <div class="tools">
      <input
        id="search"
        type="search"
        aria-label="Search"
        placeholder="Search"
        value={edit @search}
      />
      <div class="segmented" role="group" aria-label="Show">
        <button aria-pressed={@filter is none} on.click={@filter = none}>"All"</button>
        for kind in Kind.all {
          <button aria-pressed={@filter == kind} on.click={@filter = kind}>
            "{kind.label} "
            <span class="count">{@found.count(id => learning.kind(id) == kind)}</span>
          </button>
        }
      </div>
    </div>
    <div class="scroller" tabindex="-1">
      <ul class="cards">
        for id in @shown key id row_height 84 { <SuggestedCard id={id}/> }
      </ul>
      if desk.outline.notes.is_empty() {
        <p class="empty">"Paste this month's notes to begin."</p>
      } else if @unsorted.is_empty() {
        <p class="empty">"Every note has a home."</p>
      } else if @shown.is_empty() {
        <p class="empty">"No note to sort matches."</p>
      }
    </div>
  </section>
}
