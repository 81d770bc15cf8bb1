import widgets/toasts
import widgets/tooltips
import ./state/desk
import ./views/pile { Pile }
import ./views/top_bar { TopBar }
import ./views/welcome { Welcome }

view Page() {
  <div class="app">
    <TopBar/>
    if desk.is_blank { <Welcome/> } else { <main><Pile/></main> }
    <toasts.ToastList/>
    <tooltips.Tooltips/>
  </div>
}
