import widgets/dialog
import widgets/shortcuts
import ../state/commands

pub view HelpDialog() {
  <dialog.Dialog class="roomy" aria-label="How it works" on.close={commands.set_help(false)}>
    <h2>"How it works"</h2>
    <ol>
      <li>
        "Drag a few notes under headings. Tick several to drag them together, and drag one heading into another to nest it. Alt, Shift and an arrow move a heading too."
      </li>
      <li>
        "Each heading learns from its own notes, and suggests itself for others. Click a suggestion to accept it. Until you do, it isn't counted, and teaches nothing."
      </li>
      <li>"Ideas has headings that could be split, and themes that run across branches."</li>
      <li>
        "The report counts each note once under every heading above it, and quotes word for word."
      </li>
      <li>
        "Starting the next month keeps the sorted notes as last month, and they go on teaching."
      </li>
    </ol>
    <shortcuts.Sheet commands={commands.all}/>
    <footer><button on.click={commands.set_help(false)}>"Close"</button></footer>
  </dialog.Dialog>
}
