import widgets/dialog
import widgets/tabs
import widgets/toasts
import widgets/tooltips
import ./state/commands
import ./state/desk
import ./state/screens
import ./views/help_dialog { HelpDialog }
import ./views/report_screen { ReportScreen }
import ./views/top_bar { TopBar }
import ./views/welcome { Welcome }
import ./views/workspace { Workspace }

view Page() {
  <div class="app" on.keydown={commands.press(event)}>
    <TopBar/>
    if desk.is_blank {
      <Welcome/>
    } else {
      <main>
        <tabs.Panel id="screens" class="screen">
          if screens.current == :report { <ReportScreen/> } else { <Workspace/> }
        </tabs.Panel>
      </main>
    }
    if commands.shows_help { <HelpDialog/> }
    <dialog.ConfirmDialog/>
    <toasts.ToastList/>
    <tooltips.Tooltips/>
  </div>
}
