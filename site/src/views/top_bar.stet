import icons { Icon }
import widgets/dialog
import widgets/tabs
import ../state/adding
import ../state/desk
import ../state/screens { Screen }
import ./paste_form { PasteForm }
import ./work_menu { WorkMenu }

pub view TopBar() {
  <header class="top-bar">
    <span class="name">
      <Icon name={icons.message_square_quote}/>
      <span class="wide-only">"Sorting What Customers Said"</span>
    </span>
    if not desk.is_blank {
      <tabs.Tabs
        id="screens"
        aria-label="Screens"
        items={Screen.all}
        selected={screens.current}
        on.select={screens.show(value)}
      >
        view label(screen) { {screen.label} }
      </tabs.Tabs>
    }
    <div class="actions">
      <button
        class="ghost icon"
        aria-label="Undo"
        data-tip="Undo"
        disabled={not desk.can_undo}
        on.click={desk.undo()}
      >
        <Icon name={icons.undo_2}/>
      </button>
      <button
        class="ghost icon"
        aria-label="Redo"
        data-tip="Redo"
        disabled={not desk.can_redo}
        on.click={desk.redo()}
      >
        <Icon name={icons.redo_2}/>
      </button>
      if not desk.is_blank {
        <button aria-label="Paste notes" on.click={adding.set_dialog(true)}>
          <Icon name={icons.clipboard_paste}/><span class="wide-only">"Paste notes"</span>
        </button>
      }
      <WorkMenu/>
    </div>
    if adding.shows_dialog {
      <dialog.Dialog
        class="roomy"
        aria-label="Paste more notes"
        on.close={adding.set_dialog(false)}
      >
        <h2>"Paste more notes"</h2>
        <PasteForm>
          <button type="button" on.click={adding.set_dialog(false)}>"Cancel"</button>
        </PasteForm>
      </dialog.Dialog>
    }
  </header>
}
