import unicode
import widgets/dialog
import ../rules/outline { NoteId }
import ../rules/tree { Title }
import ../state/desk
import ../state/headings
import ../state/ideas { Split }

// A split moves notes that were placed by hand, so it's shown note by note before it's made.
pub view SplitDialog(split: Split) {
  var names = split.parts.map(part => part.name)
  var unticked = List<NoteId>()

  live parent = headings.tree.title(split.heading)
  live chosen = List
    .filled_by(split.parts.size, i => {
      (Text(unicode.trim(@names[i])), split.parts[i].notes.filter(id => not @unticked.has(id)))
    })
    .filter(part => not part.1.is_empty())
  live problem = problem_with(split, @chosen.map(part => part.0))

  fn set_ticked(id: NoteId, is_ticked: Bool) {
    if is_ticked { @unticked.retain(other => other != id) } else { @unticked.push(id) }
  }

  fn save() {
    if @problem is not none { return }
    ideas.split(split.heading, @chosen.filter_map(((name, ids)) => (try Title.of(name), copy ids)))
    ideas.review(none)
  }

  <dialog.Dialog class="roomy" aria-label="Split “{@parent}”" on.close={ideas.review(none)}>
    <h2>"Split “{@parent}”"</h2>
    <p class="muted">
      "Ticked notes move to a new heading under {@parent}. The rest stay where you put them."
    </p>
    <form on.submit={save()}>
      <div class="parts tint-{headings.tint(split.heading)}">
        for i, part in split.parts key i {
          <div class="part">
            <input class="name" aria-label="Name of part {i + 1}" value={edit @names[i]}/>
            for id in part.notes key id {
              <label>
                <input
                  type="checkbox"
                  checked={not @unticked.has(id)}
                  on.change={set_ticked(id, checked)}
                />
                <span class="said">{desk.outline.text(id)}</span>
              </label>
            }
          </div>
        }
      </div>
      if @problem is some(problem) { <p class="danger" role="alert">{problem}</p> }
      <footer>
        <button type="button" on.click={ideas.review(none)}>"Cancel"</button>
        <button class="primary" disabled={@problem is not none}>
          "Move {@chosen.sum(part => part.1.size).with_noun("note", "notes")}"
        </button>
      </footer>
    </form>
  </dialog.Dialog>
}

fn problem_with(split: Split, names: [Text]) -> Text? {
  if not headings.tree.has(split.heading) { return "This heading has been removed." }
  if names.is_empty() { return "Tick at least one note." }
  if names.any(name => name.is_blank()) { return "Each new heading needs a name." }
  is_repeated = Set.of(names.map(name => unicode.name_key(name))).size < names.size
  if is_repeated or names.any(name => headings.is_taken(name, split.heading)) {
    return "Headings that are side by side need different names."
  }

  none
}
