import widgets/dialog
import widgets/tabs
import widgets/toasts
import widgets/tooltips
import ./rules/outline { Outline }
import ./rules/repeats
import ./samples/samples { Sample }
import ./state/carrying
import ./state/commands
import ./state/desk
import ./state/headings
import ./state/keeping
import ./state/notes
import ./state/screens
import ./views/card { SelectionBar }
import ./views/heading_pane
import ./views/help_dialog { HelpDialog }
import ./views/move_dialog { MoveDialog }
import ./views/name_dialog { NameDialog }
import ./views/outline_pane { OutlinePane }
import ./views/pile { Pile }
import ./views/report_screen { ReportScreen }
import ./views/split_dialog { SplitDialog }
import ./views/suggested_card
import ./views/top_bar { TopBar }
import ./views/welcome { Welcome }
import ./views/work_menu { WorkMenu }
import ./views/workspace { Workspace }

// These are the only methods that can take a placed note from its branch. Each is kept to the
// controls that are for it, so no suggestion's button can reach one, and nor can a task.
claim never uses Outline.place except [carrying.put_down, MoveDialog, NameDialog, Sample.outline]
claim never uses Outline.place except [notes.place, headings.add, Sample.outline]
claim never uses Outline.split_off except [SplitDialog]
claim never uses Outline.move_heading except [OutlinePane, heading_pane.HeadingMenu]
claim never uses Outline.remove_heading except [heading_pane.HeadingMenu]
claim never uses Outline.remove_notes except [SelectionBar]
claim never uses Outline.close_month except [keeping.start_next_month]
claim never uses Outline.forget_last_month except [keeping.forget_last_month]

// These replace the work as a whole, which the claims on Outline's methods don't cover.
claim never uses desk.restore except [TopBar, commands.press]
claim never uses keeping.replace_work except [Welcome, WorkMenu]

// A suggestion is only accepted where it's offered.
claim never uses Outline.accept except [suggested_card.Offer, Pile, heading_pane.Waiting]

// A paste has no other way in, so none gets round the question about repeats.
claim never uses Outline.add_note except [repeats.add_pasted, Sample.outline]

view Page() {
  <div class="app" on.keydown={commands.press(event)}>
    <TopBar/>
    if desk.is_blank {
      <Welcome/>
    } else {
      <main>
        <tabs.Panel id="screens" class="screen">
          if screens.current == :report { <ReportScreen/> } else { <Workspace/> }
        </tabs.Panel>
      </main>
    }
    if commands.shows_help { <HelpDialog/> }
    <dialog.ConfirmDialog/>
    <toasts.ToastList/>
    <tooltips.Tooltips/>
  </div>
}
