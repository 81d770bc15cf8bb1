// Last month's notes in a heading's pane, and moving them.
import test_tabs { BrowserTab, css, open_tab }
import ./helpers {
  change_heading, close_month, counted, give_name, heading, last_months, open_february, open_saved,
  saved_last_month, saved_work,
}
import ./rules/helpers as building
import ./samples/samples { Sample }
import ./state/desk { Work }

with test_tabs

fn unfold(tab: BrowserTab, title: Str) {
  tab.click(heading(title))
  tab.click(css(".fold"))
}

test "a pane lists its branch's notes from last month apart, folded away, and with no stars" {
  tab = open_february()
  tab.click(heading("Power"))
  expect tab.texts(css(".opened h2")) == ["Power 4"] and tab.count(css(".kept .note")) == 0
  tab.click("Last month's notes 3")
  expect tab.texts(css(".kept .note"))
    == ["Flat by noon Battery", "Flat since the update Battery", "Won't charge Charging"]
  expect tab.count(css(".kept .star")) == 0 and tab.count(css(".placed .star")) == 4

  tab.click(heading("Orders"))
  expect tab.is_visible("Last month's notes 1") and tab.count(css(".kept .note")) == 0
}

test "several are moved from the keyboard, in one step" {
  tab = open_february()
  (before, counts) = (saved_last_month(tab), counted(tab))
  tab.click(heading("Power"))
  tab.press_in(css(".fold"), "enter")
  tab.press_in("Select last month's: Flat by noon", "space")
  tab.press_in("Select last month's: Won't charge", "space")
  tab.press("m")
  tab.type("Heading", "Orders")
  tab.press("enter")
  expect saved_last_month(tab)[..3]
    == ["Orders: Flat by noon", "Power › Battery: Flat since the update", "Orders: Won't charge"]
  expect saved_last_month(tab)[3..] == before[3..] and counted(tab) == counts
  tab.press("ctrl+z")
  expect saved_last_month(tab) == before and tab.is_disabled("Undo")
}

test "notes of both months are dragged together to start a heading" {
  tab = open_february()
  unfold(tab, "Screen")
  tab.click("Select: Flickers since the update")
  tab.click("Select last month's: Dim since the update")
  tab.drag(last_months("Dim since the update"), css(".new-heading"))
  expect tab.texts(css("dialog q")) == ["Dim since the update"]
  give_name(tab, "Updates")
  expect saved_last_month(tab)[3] == "Updates: Dim since the update"
    and counted(tab).last() == "Updates 1"
  tab.click("Undo")
  expect saved_last_month(tab)[3] == "Screen: Dim since the update" and tab.is_disabled("Undo")
}

test "none can be unsorted or deleted, alone or with this month's, or moved by putting it back" {
  tab = open_february()
  unfold(tab, "Power")
  tab.click("Select: Loose port")
  tab.click("Move to…")
  expect tab.is_visible("Back to be sorted")
  tab.press("escape")
  expect tab.is_visible("Delete")

  for ticked in ["Select last month's: Flat by noon", "Select: Loose port"] {
    tab.click(ticked)
    expect tab.is_visible("1 from last month") and not tab.is_visible("Delete")
    tab.click("Move to…")
    expect not tab.is_visible("Back to be sorted")
    tab.press("escape")
    tab.drag(last_months("Flat by noon"), css(".pile .empty"))
    tab.drag(last_months("Flat by noon"), css(".opened h2"))
    expect tab.is_disabled("Undo")
  }
}

test "one whose top heading is removed is no longer selected" {
  tab = open_february()
  unfold(tab, "Orders")
  tab.click("Select last month's: Courier lost my parcel")
  expect tab.is_visible("1 selected")
  change_heading(tab, "Orders", "Remove, but keep its notes")
  expect tab.count(css(".selection")) == 0
}

test "a move that was begun before another tab closed the month leaves last month alone" {
  tab = open_february()
  tab.click(heading("Charging"))
  tab.click("Move: Loose port")
  close_month(open_tab("/"))
  before = saved_last_month(tab)
  tab.type("Heading", "Orders")
  tab.press("enter")
  expect saved_last_month(tab) == before and before.has("Power › Charging: Loose port")
}

test "a split and accepted suggestions move none of them" {
  var outline = Sample.english.outline()
  outline.close_month()
  for _, note in Sample.english.outline().notes {
    outline.place([outline.add_note(note.text)], note.home)
  }

  tab = open_saved(Work { outline })
  tab.click("Review the split of Screen")
  tab.click("Move 12 notes")
  tab.click(css(".pile header .primary"))
  expect saved_work(tab).outline.notes != outline.notes
  expect saved_last_month(tab) == building.last_month_of(outline)
}
