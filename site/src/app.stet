import widgets/toasts
import widgets/tooltips
import ./state/carrying
import ./state/desk
import ./views/top_bar { TopBar }
import ./views/welcome { Welcome }
import ./views/workspace { Workspace }

view Page() {
  <div class="app" on.keydown.escape={carrying.cancel()}>
    <TopBar/>
    if desk.is_blank { <Welcome/> } else { <Workspace/> }
    <toasts.ToastList/>
    <tooltips.Tooltips/>
  </div>
}
