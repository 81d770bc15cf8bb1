import ../rules/words
import ../state/desk
import ../state/notes
import ./card { Card }

// The notes that are still to sort.
pub view Pile() {
  var search = ""

  live unsorted = desk.outline.notes_at(none)
  live sought = words.fold(@search.trim())
  live shown =
    @unsorted.filter(id => @sought == "" or words.fold(desk.outline.text(id)).contains(@sought))

  <section class="pane pile" aria-label="To sort">
    <header>
      <h2>"To sort " <span class="count">{@unsorted.size}</span></h2>
      if not @shown.is_empty() {
        <button class="ghost small" on.click={notes.select(@shown)}>
          "Select {if @shown.size == @unsorted.size { "all" } else { "these" }}"
        </button>
      }
    </header>
    <div class="tools">
      <input
        id="search"
        type="search"
        aria-label="Search"
        placeholder="Search"
        value={edit @search}
      />
    </div>
    <div class="scroller">
      <ul class="cards">
        for id in @shown key id row_height 84 {
          <Card id={id}/>
        }
      </ul>
      if @unsorted.is_empty() {
        <p class="empty">"Every note has a home."</p>
      } else if @shown.is_empty() {
        <p class="empty">"No note to sort matches."</p>
      }
    </div>
  </section>
}
