import extra/panes { Pane, Panes }
import ../state/headings
import ../state/ideas
import ../state/notes
import ./card { Carried, SelectionBar }
import ./heading_pane { HeadingPane }
import ./ideas_pane { IdeasPane }
import ./move_dialog { MoveDialog }
import ./name_dialog { NameDialog }
import ./outline_pane { OutlinePane }
import ./pile { Pile }
import ./split_dialog { SplitDialog }

const layout = [
  Pane { label: "To sort", least: 300 },
  Pane { label: "Outline", size: 400, least: 290 },
  Pane { label: "Details", least: 300 },
]

// The outline is in the middle, so that notes can be dragged to it from either side.
pub view Workspace() {
  <div class="workspace">
    <Panes panes={layout}>
      view pane(index) {
        match index {
          0 => <Pile/>
          1 => <OutlinePane/>
          else => if headings.opened is some(id) {
            <HeadingPane key={id} id={id}/>
          } else {
            <IdeasPane/>
          }
        }
      }
    </Panes>
    <SelectionBar/>
    <Carried/>
    if ideas.reviewing is some(split) { <SplitDialog key={split.heading} split={split}/> }
    if notes.moving is some(ids) { <MoveDialog ids={ids}/> }
    if headings.naming is some(naming) { <NameDialog naming={naming}/> }
  </div>
}
