// The keyboard's shortcuts.
import widgets/shortcuts { Command, Listener }
import ./carrying
import ./desk
import ./headings
import ./notes
import ./screens

pub type Action = search | move | new_heading | let_go | undo | redo | help

pub const all: List<Command<Action>> = [
  Command { id: :search, label: "Search the notes to sort", keys: "/" },
  Command { id: :move, label: "Move the selected notes", keys: "m" },
  Command { id: :new_heading, label: "Start a heading, with any selected notes", keys: "n" },
  Command { id: :let_go, label: "Cancel a drag, or select none", keys: "escape" },
  Command { id: :undo, label: "Undo", keys: "mod+z" },
  Command { id: :redo, label: "Redo", keys: "mod+shift+z" },
  Command { id: :help, label: "Show this help", keys: "?" },
]

var listener = Listener()
pub var shows_help = false

// In the middle of a drag, only Escape works.
live available = all.filter(command => match command.id {
  :let_go => carrying.is_carrying or not notes.selected.is_empty()
  :undo | :redo | :help => not carrying.is_carrying
  :search | :new_heading => @is_sorting
  :move => @is_sorting and not notes.selected.is_empty()
})

live is_sorting = screens.current == :sort and not desk.is_blank and not carrying.is_carrying

pub fn set_help(is_shown: Bool) { @shows_help = is_shown }

pub fn press(event: KeyEvent) {
  chosen = @listener.press(event, @available) else return
  match chosen {
    :search => Window.focus("search")
    :move => notes.ask_where(notes.selected)
    :new_heading => headings.ask_name(:add(none, notes.selected))
    :let_go => if carrying.is_carrying { carrying.cancel() } else { notes.clear_selection() }
    :undo => desk.undo()
    :redo => desk.redo()
    :help => set_help(true)
  }
}
