import unicode
import widgets/dialog
import ../rules/phrases
import ../rules/tree { Title }
import ../state/headings { Naming }
import ../state/learning
import ../state/notes

// Several notes that share a phrase name their heading. One note alone says too little.
fn first_name(naming: Naming) -> Text {
  match naming {
    :rename(id) => headings.tree.title(id)
    :add(_, ids) if ids.size > 1 =>
      phrases.as_title(learning.vocabulary(ids, 1).first()?.phrase.label else "")
    :add(_, _) => ""
  }
}

pub view NameDialog(naming: Naming) {
  var name = first_name(naming)

  live title = Title.of(unicode.trim(@name))
  live is_taken = match naming {
    :add(parent, _) => headings.is_taken(@name, parent)
    :rename(id) => headings.is_taken(@name, headings.tree.parent(id), except: id)
  }

  live caption = match naming {
    :add(some(parent), _) => "New heading under {headings.tree.title(parent)}"
    :add(none, _) => "New heading"
    :rename(_) => "Rename heading"
  }

  fn close() { headings.ask_name(none) }

  fn save() {
    chosen = @title else return
    if @is_taken { return }
    match naming {
      :add(parent, ids) => headings.add(chosen, parent, ids)
      :rename(id) => headings.rename(id, chosen)
    }

    close()
  }

  <dialog.Dialog aria-label={@caption} on.close={close()}>
    <h2>{@caption}</h2>
    <form on.submit={save()}>
      if naming is :add(_, ids) and ids.first() is some(first) {
        <p class="said">
          <q>{notes.text(first)}</q>
          if ids.size > 1 { <small class="muted">" and {ids.size - 1} more"</small> }
        </p>
      }
      <label>"Name" <input autofocus autocomplete="off" value={edit @name}/></label>
      if @is_taken {
        <p class="danger" role="alert">"A heading beside it has that name."</p>
      }
      <footer>
        <button type="button" on.click={close()}>"Cancel"</button>
        <button class="primary" disabled={@title is none or @is_taken}>"Save"</button>
      </footer>
    </form>
  </dialog.Dialog>
}
