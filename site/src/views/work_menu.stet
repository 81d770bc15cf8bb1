import icons { Icon }
import uploads
import widgets/menus
import ../state/commands
import ../state/desk
import ../state/keeping

// It's a popover because a menu can't hold a file chooser.
pub view WorkMenu() {
  <menus.Popover class="ghost icon" aria-label="More" popup_label="More" popup_class="work-menu">
    view label() { <Icon name={icons.ellipsis_vertical}/> }
    <button
      class="ghost"
      disabled={desk.is_blank}
      on.click={
        menus.close_popover()
        keeping.download_backup()
      }
    >
      <Icon name={icons.download}/>"Save a copy"
    </button>
    <uploads.FileButton
      class="ghost"
      accept=".json"
      multiple={false}
      on.files={
        menus.close_popover()
        for file in value { keeping.open_backup(file) }
      }
    >
      <Icon name={icons.folder_open}/>"Open a copy"
    </uploads.FileButton>
    <button
      class="ghost"
      disabled={desk.outline.notes.is_empty()}
      on.click={
        menus.close_popover()
        keeping.start_next_month()
      }
    >
      <Icon name={icons.calendar_plus}/>"Start the next month"
    </button>
    <button
      class="ghost"
      disabled={not desk.outline.has_last_month()}
      on.click={
        menus.close_popover()
        keeping.forget_last_month()
      }
    >
      <Icon name={icons.calendar_x}/>"Forget last month"
    </button>
    <button
      class="ghost"
      disabled={desk.is_blank}
      on.click={
        menus.close_popover()
        keeping.start_over()
      }
    >
      <Icon name={icons.eraser}/>"Start over"
    </button>
    <button
      class="ghost"
      on.click={
        menus.close_popover()
        commands.set_help(true)
      }
    >
      <Icon name={icons.keyboard}/>"Help and shortcuts"
    </button>
  </menus.Popover>
}
