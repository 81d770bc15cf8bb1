// Sorting by hand: searching, selecting, dragging and "Move to".
import test_tabs { BrowserTab, css, role }
import ./helpers {
  add_heading, counted, give_name, heading, note, open_saved, open_with, paste_one_more, placed,
  saved_work,
}
import ./rules/helpers as building
import ./rules/outline { Outline }
import ./state/desk { Work }

with test_tabs

fn open_three() -> BrowserTab {
  tab = open_with(["Flat", "Swollen", "Dim"])
  add_heading(tab, "Battery")
  add_heading(tab, "Drains", under: "Battery")
  tab
}

fn hold_over(tab: BrowserTab, from: Str, to: Str) {
  tab.point_at(from, 8.0, 8.0)
  tab.pointer_down()
  tab.point_at(to, 8.0, 8.0)
}

// Lifts a note, and lets go of it just where it was.
fn nudge(tab: BrowserTab, card: Str) {
  tab.point_at(card, 4.0, 8.0)
  tab.pointer_down()
  tab.point_at(card, 20.0, 8.0)
  expect tab.count(css(".carried")) == 1
  tab.pointer_up()
}

test "a note is dragged under a heading, to another, and back to the pile" {
  tab = open_three()
  tab.drag(note("Flat"), heading("Drains"))
  expect counted(tab) == ["Battery 1", "Drains 1"]
  tab.drag(placed("Flat"), heading("Battery"))
  expect counted(tab) == ["Battery 1", "Drains 0"]
  tab.click(heading("Battery"))
  tab.drag(note("Swollen"), css(".opened h2"))
  tab.drag(placed("Flat"), note("Dim"))
  expect tab.texts(css(".pile .said")) == ["Flat", "Dim"]
  expect tab.texts(css(".placed .said")) == ["Swollen"] and tab.count(css(".selection")) == 0
}

test "a selection is dragged together, and undone together" {
  tab = open_three()
  tab.click(note("Flat"))
  tab.click("Select: Swollen")
  expect tab.is_visible("2 selected")
  tab.drag(note("Swollen"), heading("Drains"))
  expect counted(tab) == ["Battery 2", "Drains 2"] and not tab.is_visible("2 selected")
  tab.click("Undo")
  expect counted(tab) == ["Battery 0", "Drains 0"]
}

test "a ticked note that's out of sight is dragged with the rest of the selection" {
  var outline = Outline()
  building.file_under(edit outline, building.add_heading(edit outline, "Screen"), ["Dim"])
  _ = building.add_heading(edit outline, "Refunds")
  for text in ["Refund late", "Refund short", "Slow"] { outline.add_note(text) }
  tab = open_saved(Work { outline })
  tab.click(heading("Screen"))
  tab.click("Select: Dim")
  tab.click(heading("Refunds"))
  tab.type("Search", "refund")
  tab.click("Select these")
  expect tab.is_visible("3 selected") and not tab.is_visible("Dim")
  tab.drag(note("Refund late"), heading("Refunds"))
  expect counted(tab) == ["Screen 0", "Refunds 3"]
}

test "a note that isn't selected is dragged alone" {
  tab = open_three()
  tab.click("Select: Dim")
  tab.drag(note("Flat"), heading("Drains"))
  expect counted(tab) == ["Battery 1", "Drains 1"] and tab.is_visible("1 selected")
}

test "a drag that's canceled, or dropped on nothing, moves nothing" {
  tab = open_three()
  hold_over(tab, note("Flat"), heading("Drains"))
  expect tab.texts(css(".carried")) == ["Flat"] and tab.texts(css(".aimed .title")) == ["Drains"]
  tab.press("escape")
  tab.pointer_up()
  tab.drag(note("Flat"), css(".top-bar .name"))
  expect counted(tab) == ["Battery 0", "Drains 0"] and tab.count(css(".carried")) == 0
}

test "a heading that another tab removes in mid-drag takes no note" {
  tab = open_three()
  hold_over(tab, note("Flat"), heading("Drains"))
  saved = tab.stored(:unsent, "work") else panic("the work is saved")
  tab.store(:unsent, "work", saved.replace(`,[2,{"title":"Drains","parent":1,"depth":1}]`, ""))
  tab.pointer_up()
  expect counted(tab) == ["Battery 0"] and tab.texts(css(".pile h2")) == ["To sort 3"]
}

test "a drop on New heading asks for a name, and Cancel leaves the note where it was" {
  tab = open_with(["Flat", "Dim"])
  tab.drag(note("Dim"), css(".new-heading"))
  tab.click("Cancel")
  expect counted(tab) == []
  tab.drag(note("Flat"), css(".new-heading"))
  give_name(tab, "Battery")
  expect counted(tab) == ["Battery 1"] and tab.texts(css(".placed .said")) == ["Flat"]
}

test "notes are moved by typing, to a heading that's there or a new one" {
  tab = open_three()
  tab.click("Move: Flat")
  tab.type("Heading", "dra")
  tab.press("enter")
  tab.click("Select all")
  tab.click("Move to…")
  tab.type("Heading", "Other")
  tab.press("enter")
  expect counted(tab) == ["Battery 1", "Drains 1", "Other 2"]
  expect tab.is_visible("Every note has a home.")
  tab.click("Move: Dim")
  tab.click("Back to be sorted")
  expect tab.texts(css(".pile .said")) == ["Dim"]
}

test "only the notes that a search found are selected and deleted" {
  tab = open_three()
  tab.type("Search", "l")
  tab.click("Select these")
  tab.click("Delete")
  tab.type("Search", "")
  expect tab.texts(css(".pile .said")) == ["Dim"] and tab.is_visible("0 of 1 sorted")
}

test "a note that's pasted after an Undo doesn't inherit the undone note's tick" {
  tab = open_with(["Flat"])
  for text in ["Dim", "Loud"] {
    paste_one_more(tab, text)
    expect not tab.is_checked("Select: {text}")
    tab.click("Select: {text}")
    tab.click("Undo")
  }
}

test "a subheading's note that's picked up and put back in its parent's pane stays where it was" {
  tab = open_three()
  tab.drag(note("Flat"), heading("Drains"))
  tab.click(heading("Battery"))
  nudge(tab, placed("Flat"))
  expect counted(tab) == ["Battery 1", "Drains 1"]
}

test "no note that's put back where it was changes anything, alone or with a selection" {
  set_time_limit(120s)
  var outline = Outline()
  battery = building.add_heading(edit outline, "Battery")
  drains = building.add_heading(edit outline, "Drains", parent: battery)
  building.file_under(edit outline, battery, ["Swollen"])
  building.file_under(edit outline, drains, ["Flat by noon"])
  outline.add_note("Drains overnight")
  tab = open_saved(Work { outline })
  tab.click(heading("Battery"))

  cards = [
    note("Drains overnight"),
    css(".waiting .said"),
    placed("Swollen"),
    placed("Flat by noon"),
  ]
  var changed = List<(Text, Bool)>()
  for has_selection in [false, true] {
    for card in cards {
      if has_selection and not tab.is_visible("3 selected") {
        tab.press("escape")
        for other in cards[1..] { tab.click(other) }
      }

      nudge(tab, card)
      if saved_work(tab).outline == outline { continue }
      changed.push((card, has_selection))
      tab.click("Undo")
    }
  }

  expect changed == []
}

test "a suggested note is placed by dragging it up to its heading's notes" {
  tab = open_with(["Battery flat"])
  add_heading(tab, "Battery")
  tab.drag(css(".waiting .said"), css(".opened .empty"))
  expect counted(tab) == ["Battery 1"]
}

fn listed(tab: BrowserTab) -> List<Text> { tab.texts(role(:option)) }

test "a heading whose whole name is typed is listed first, and takes the note" {
  tab = open_with(["It's dead"])
  add_heading(tab, "Headphones")
  add_heading(tab, "Repairs")
  add_heading(tab, "Phone", under: "Repairs")
  tab.click(css(".pile input[type=checkbox]"))
  tab.press("m")
  for key in ["p", "h", "o", "n", "e"] { tab.press(key) }
  expect listed(tab) == ["Repairs › Phone", "Headphones", "New heading: phone"]
  tab.press("enter")
  expect counted(tab) == ["Headphones 0", "Repairs 1", "Phone 1"]
}

test "part of a name lists the headings in the outline's order" {
  tab = open_with(["It's dead"])
  add_heading(tab, "Not charging")
  add_heading(tab, "Charging")
  tab.click("Move: It's dead")
  tab.type("Heading", "charg")
  expect listed(tab) == ["Not charging", "Charging", "New heading: charg"]
  tab.type("Heading", "Charging")
  tab.press("enter")
  expect counted(tab) == ["Not charging 0", "Charging 1"]
}

test "a search ignores case and width" {
  tab = open_with(["Wi-Fi drops", "ＷｉＦｉが遅い", "Dim"])
  tab.type("Search", "wifi")
  expect tab.texts(css(".pile .said")) == ["Wi-Fi drops", "ＷｉＦｉが遅い"]
  tab.type("Search", "loud")
  expect tab.is_visible("No note to sort matches.")
}

test "a search ignores the wide space that a Japanese keyboard types" {
  tab = open_with(["電池が熱い", "画面が暗い"])
  tab.type("Search", "電池\u{3000}")
  expect tab.texts(css(".pile .said")) == ["電池が熱い"]
}
