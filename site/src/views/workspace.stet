import extra/panes { Pane, Panes }
import widgets/tabs
import ../state/headings
import ../state/ideas
import ../state/notes
import ../state/screens { Side }
import ./card { Carried, SelectionBar }
import ./heading_pane { HeadingPane }
import ./ideas_pane { IdeasPane }
import ./move_dialog { MoveDialog }
import ./name_dialog { NameDialog }
import ./outline_pane { OutlinePane }
import ./pile { Pile }
import ./split_dialog { SplitDialog }

const layout = [
  Pane { label: "To sort", least: 300 },
  Pane { label: "Outline", size: 380, least: 290 },
  Pane { label: "Details", least: 300 },
]

// The outline is in the middle, so that notes can be dragged to it from either side.
pub view Workspace() {
  <div class="workspace">
    if screens.is_narrow {
      <tabs.Panel id="sides" class="side-panel"><Content side={screens.side}/></tabs.Panel>
      <tabs.Tabs
        id="sides"
        aria-label="Panes"
        items={Side.all}
        selected={screens.side}
        on.select={screens.show_side(value)}
      >
        view label(side) { {side.label} }
      </tabs.Tabs>
    } else {
      <Panes panes={layout}>
        view pane(index) { <Content side={Side.all[index]}/> }
      </Panes>
    }
    <SelectionBar/>
    <Carried/>
    if ideas.reviewing is some(split) { <SplitDialog key={split.heading} split={split}/> }
    if notes.moving is some(ids) { <MoveDialog ids={ids}/> }
    if headings.naming is some(naming) { <NameDialog naming={naming}/> }
  </div>
}

view Content(side: Side) {
  match side {
    :pile => <Pile/>
    :outline => <OutlinePane/>
    :details => if headings.opened is some(id) {
      <HeadingPane key={id} id={id}/>
    } else {
      <IdeasPane/>
    }
  }
}
