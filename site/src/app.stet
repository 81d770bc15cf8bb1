import widgets/dialog
import widgets/tabs
import widgets/toasts
import widgets/tooltips
import ./state/carrying
import ./state/desk
import ./state/screens
import ./views/report_screen { ReportScreen }
import ./views/top_bar { TopBar }
import ./views/welcome { Welcome }
import ./views/workspace { Workspace }

view Page() {
  <div class="app" on.keydown.escape={carrying.cancel()}>
    <TopBar/>
    if desk.is_blank {
      <Welcome/>
    } else {
      <main>
        <tabs.Panel id="screens" class="screen">
          if screens.current == :report { <ReportScreen/> } else { <Workspace/> }
        </tabs.Panel>
      </main>
    }
    <dialog.ConfirmDialog/>
    <toasts.ToastList/>
    <tooltips.Tooltips/>
  </div>
}
