import widgets/toasts
import widgets/tooltips
import ./state/desk
import ./views/top_bar { TopBar }
import ./views/welcome { Welcome }
import ./views/workspace { Workspace }

view Page() {
  <div class="app">
    <TopBar/>
    if desk.is_blank { <Welcome/> } else { <Workspace/> }
    <toasts.ToastList/>
    <tooltips.Tooltips/>
  </div>
}
