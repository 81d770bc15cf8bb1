// Closing a month, and what its notes do afterwards. The report's figures are in comparing.tests.
import test_tabs { BrowserTab, css, open_tab }
import ./helpers {
  change_heading, change_unheard, choose_from_menu, close_month, counted, give_name, heading,
  last_months, open_copy, open_february, open_january, open_saved, paste_more, paste_one_more,
  save_heard, saved_last_month, saved_work,
}
import ./rules/helpers as building
import ./rules/outline { Outline }
import ./samples/samples { Sample }
import ./state/desk { Work }

with test_tabs

// Closing a month, keeping it and forgetting it.

fn question(tab: BrowserTab) -> Text { tab.texts(css("dialog.confirm p")).join("") }

// One note, which is last month's, and one heading.
fn small_month() -> Outline {
  var outline = Outline()
  building.file_under(edit outline, building.add_heading(edit outline, "Sound"), ["Hiss"])
  outline.close_month()
  outline
}

test "the dialog gives both numbers, and closing is one step of Undo" {
  tab = open_january()
  choose_from_menu(tab, "Start the next month")
  expect question(tab)
    == "6 sorted notes are kept as last month, and 1 unsorted note is dropped. Your headings and themes stay."
  tab.click("Cancel")
  expect tab.is_visible("6 of 7 sorted") and tab.is_disabled("Undo")

  close_month(tab)
  expect counted(tab) == ["Power 0", "Battery 0", "Charging 0", "Screen 0", "Orders 0"]
  expect saved_last_month(tab).size == 6
  tab.click("Undo")
  expect tab.is_visible("6 of 7 sorted") and saved_last_month(tab) == [] and tab.is_disabled("Undo")
}

test "the dialog warns that an older month will go, unless nothing is sorted" {
  tab = open_saved(Work { outline: small_month() })
  paste_one_more(tab, "Hiss")
  choose_from_menu(tab, "Start the next month")
  expect question(tab).starts_with(
    "0 sorted notes are kept as last month, and 1 unsorted note is dropped. The last month that you have stays as it is."
  )
  tab.click("Close this month")
  expect saved_last_month(tab) == ["Sound: Hiss"] and tab.is_visible("0 of 0 sorted")

  paste_one_more(tab, "No sound")
  tab.click("Put under Sound: No sound")
  choose_from_menu(tab, "Start the next month")
  expect question(tab).starts_with(
    "1 sorted note is kept as last month, and 0 unsorted notes are dropped. Only one month is kept, so the older month will go, with its 1 note."
  )
  tab.click("Close this month")
  expect saved_last_month(tab) == ["Sound: No sound"]
}

test "each way of erasing last month asks first, and is one step of Undo" {
  set_time_limit(120s)
  button = each("Forget", "Erase", "Open")
  tab = open_saved(Work { outline: small_month() })
  for answer in ["Cancel", button] {
    expect saved_last_month(tab) == ["Sound: Hiss"]
    match button {
      "Forget" => choose_from_menu(tab, "Forget last month")
      "Erase" => choose_from_menu(tab, "Start over")
      else => open_copy(tab, `{"what_customers_said":{}}`)
    }

    expect question(tab).contains("last month")
    tab.click(answer)
  }

  expect saved_last_month(tab) == []
  tab.click("Undo")
  expect saved_last_month(tab) == ["Sound: Hiss"] and tab.is_disabled("Undo")
}

test "last month is work, even when it's all that's left" {
  tab = open_saved(Work { outline: small_month() })
  change_heading(tab, "Sound", "Remove, but keep its notes")
  expect tab.is_visible("Removed Sound. Last month's 1 note will count under no heading.")
  expect saved_last_month(tab) == ["Nowhere: Hiss"] and not tab.is_visible("Try a sample month")
  choose_from_menu(tab, "Save a copy")
  expect tab.downloads()[0].text().contains("Hiss")

  choose_from_menu(tab, "Forget last month")
  tab.click("Forget")
  expect tab.is_visible("Try a sample month")
  tab.click("More")
  expect tab.is_disabled("Forget last month")
}

test "closing asks again if another tab has made the question untrue" {
  tab = open_january()
  choose_from_menu(tab, "Start the next month")
  change_unheard(tab, outline => {
    outline.close_month()
    building.file_under(edit outline, building.titled(outline, "Screen"), ["Flickers"])
  })

  tab.click("Close this month")
  expect saved_last_month(tab).size == 6 and question(tab).contains("will go, with its 6 notes.")
  tab.click("Close this month")
  expect saved_last_month(tab) == ["Screen: Flickers"]
}

test "a month that two tabs close at once is closed once" {
  tab = open_january()
  other = open_tab("/")
  choose_from_menu(tab, "Start the next month")
  close_month(other)
  other.click("Report")
  other.type("Title", "February")
  tab.click("Close this month")
  expect tab.is_visible("Another tab has already cleared this month's notes.")
  expect saved_last_month(tab).size == 6 and saved_work(tab).title == "February"
}

test "forgetting asks again if another tab has closed a newer month" {
  tab = open_saved(Work { outline: small_month() })
  choose_from_menu(tab, "Forget last month")
  change_unheard(tab, outline => {
    building.file_under(edit outline, building.titled(outline, "Sound"), ["Buzz"])
    outline.close_month()
  })

  tab.click("Forget")
  tab.click("Cancel")
  expect saved_last_month(tab) == ["Sound: Buzz"]
}

// Last month's notes in a heading's pane, and moving them.

fn unfold(tab: BrowserTab, title: Str) {
  tab.click(heading(title))
  tab.click(css(".fold"))
}

test "a pane lists its branch's notes from last month apart, folded away, and with no stars" {
  tab = open_february()
  tab.click(heading("Power"))
  expect tab.texts(css(".opened h2")) == ["Power 4"] and tab.count(css(".last-month .note")) == 0
  tab.click("Last month's notes 3")
  expect tab.texts(css(".last-month .note"))
    == ["Flat by noon Battery", "Flat since the update Battery", "Won't charge Charging"]
  expect tab.count(css(".last-month .star")) == 0 and tab.count(css(".placed .star")) == 4

  tab.click(heading("Orders"))
  expect tab.is_visible("Last month's notes 1") and tab.count(css(".last-month .note")) == 0
}

test "several of last month's notes are moved from the keyboard, in one step" {
  tab = open_february()
  (before, counts) = (saved_last_month(tab), counted(tab))
  tab.click(heading("Power"))
  tab.press_in(css(".fold"), "enter")
  tab.press_in("Select last month's: Flat by noon", "space")
  tab.press_in("Select last month's: Won't charge", "space")
  tab.press("m")
  tab.type("Heading", "Orders")
  tab.press("enter")
  expect saved_last_month(tab)[..3]
    == ["Orders: Flat by noon", "Power › Battery: Flat since the update", "Orders: Won't charge"]
  expect saved_last_month(tab)[3..] == before[3..] and counted(tab) == counts
  tab.press("ctrl+z")
  expect saved_last_month(tab) == before and tab.is_disabled("Undo")
}

test "notes of both months are dragged together to start a heading" {
  tab = open_february()
  unfold(tab, "Screen")
  tab.click("Select: Flickers since the update")
  tab.click("Select last month's: Dim since the update")
  tab.drag(last_months("Dim since the update"), css(".new-heading"))
  expect tab.texts(css("dialog q")) == ["Dim since the update"]
  give_name(tab, "Updates")
  expect saved_last_month(tab)[3] == "Updates: Dim since the update"
    and counted(tab).last() == "Updates 1"
  tab.click("Undo")
  expect saved_last_month(tab)[3] == "Screen: Dim since the update" and tab.is_disabled("Undo")
}

test "last month's notes can't be unsorted or deleted, even with this month's, and a nudge moves none" {
  tab = open_february()
  unfold(tab, "Power")
  tab.click("Select: Loose port")
  tab.click("Move to…")
  expect tab.is_visible("Back to be sorted")
  tab.press("escape")
  expect tab.is_visible("Delete")

  for ticked in ["Select last month's: Flat by noon", "Select: Loose port"] {
    tab.click(ticked)
    expect tab.is_visible("1 from last month") and not tab.is_visible("Delete")
    tab.click("Move to…")
    expect not tab.is_visible("Back to be sorted")
    tab.press("escape")
    tab.drag(last_months("Flat by noon"), css(".pile .empty"))
    tab.drag(last_months("Flat by noon"), css(".opened h2"))
    expect tab.is_disabled("Undo")
  }
}

test "a note of last month's whose top heading is removed is no longer selected" {
  tab = open_february()
  unfold(tab, "Orders")
  tab.click("Select last month's: Courier lost my parcel")
  expect tab.is_visible("1 selected")
  change_heading(tab, "Orders", "Remove, but keep its notes")
  expect tab.count(css(".selection")) == 0
}

test "a move that was begun before another tab closed the month leaves last month alone" {
  tab = open_february()
  tab.click(heading("Charging"))
  tab.click("Move: Loose port")
  close_month(open_tab("/"))
  before = saved_last_month(tab)
  tab.type("Heading", "Orders")
  tab.press("enter")
  expect saved_last_month(tab) == before and before.has("Power › Charging: Loose port")
}

test "a split and accepted suggestions move none of last month's notes" {
  var outline = Sample.english.outline()
  outline.close_month()
  for _, note in Sample.english.outline().notes {
    outline.place([outline.add_note(note.text)], note.home)
  }

  tab = open_saved(Work { outline })
  tab.click("Review the split of Screen")
  tab.click("Move 12 notes")
  tab.click(css(".pile header .primary"))
  expect saved_work(tab).outline.notes != outline.notes
  expect saved_last_month(tab) == building.last_month_of(outline)
}

// What last month teaches, and what it has no part in.

fn pile(tab: BrowserTab) -> List<Text> { tab.texts(css(".pile .note")) }

test "last month's sorted notes teach until they're forgotten, and an unsorted one never does" {
  tab = open_january()
  expect tab.is_visible("Put under Screen: Cracked glass, zebra")
  close_month(tab)
  paste_more(tab, ["Courier lost my parcel", "Zebra"])
  expect pile(tab) == ["Courier lost my parcel Orders", "Zebra"] and tab.is_visible("No match 1")

  choose_from_menu(tab, "Forget last month")
  tab.click("Forget")
  expect pile(tab) == ["Courier lost my parcel", "Zebra"] and tab.is_visible("No match 2")
  tab.click("Undo")
  expect pile(tab) == ["Courier lost my parcel Orders", "Zebra"]
}

test "a removed heading's notes teach its parent, or nothing if it was at the top" {
  tab = open_january()
  close_month(tab)
  paste_more(tab, ["Courier lost my parcel", "Flat by noon"])
  expect pile(tab) == ["Courier lost my parcel Orders", "Flat by noon Power › Battery"]
  change_heading(tab, "Battery", "Remove, but keep its notes")
  change_heading(tab, "Orders", "Remove, but keep its notes")
  expect pile(tab) == ["Courier lost my parcel", "Flat by noon Power"]
}

// A sample's placed notes, and then the same with the rest pasted in the same month or the next.
fn continued(sample: Sample, is_closed: Bool) -> Outline {
  var outline = sample.outline()
  unsorted = outline.notes_at(none)
  texts = unsorted.map(id => outline.text(id))
  if is_closed { outline.close_month() } else { outline.remove_notes(unsorted) }
  for text in texts { outline.add_note(text) }
  outline
}

// Each offer, each clue, and the words that each heading has learned.
fn all_that_is_learned(tab: BrowserTab) -> List<Text> {
  var shown = pile(tab) + tab.texts(css(".pile mark")) + tab.texts(css(".pile .segmented"))
  for title in tab.texts(css(".outline .title")) {
    tab.click(heading(title))
    shown.extend(tab.texts(css(".vocabulary li")))
  }

  shown
}

test "last month teaches exactly what its notes would if they were still placed" {
  set_time_limit(180s)
  sample = each(Sample.english, Sample.japanese)
  tab = open_saved(Work { outline: continued(sample, false) })
  tab.resize(1360, 7000)
  expected = all_that_is_learned(tab)
  expect expected.any(text => text.contains("×"))
  expect pile(tab).size == sample.outline().notes_at(none).size

  save_heard(tab, Work { outline: continued(sample, true) })
  expect tab.is_visible("0 of {pile(tab).size} sorted")
  expect all_that_is_learned(tab) == expected
}

test "a heading's words come from both months together" {
  var outline = building.january()
  outline.close_month()
  building.file_under(edit outline, building.titled(outline, "Battery"), ["Flat again"])
  tab = open_saved(Work { outline })
  tab.click(heading("Power"))
  expect tab.texts(css(".vocabulary li")) == ["Flat ×3"]
}

const both_months = "These words and their counts include last month."

test "a heading's words say that they include last month, until it's forgotten" {
  tab = open_saved(Work { outline: building.callbacks() })
  tab.click(heading("Battery"))
  words = tab.texts(css(".vocabulary li"))
  expect words.has("Flat ×3") and not tab.is_visible(both_months)

  // The report's box has no say in what's learned.
  close_month(tab)
  tab.click("Report")
  tab.click("Compare with last month")
  tab.click("Sort")
  tab.click(heading("Battery"))
  expect tab.texts(css(".vocabulary li")) == words and tab.is_visible(both_months)

  choose_from_menu(tab, "Forget last month")
  tab.click("Forget")
  expect not tab.is_visible(both_months)
}

test "only a branch that has some of last month's notes says that its words include them" {
  var outline = building.february()
  swelling =
    building.add_heading(edit outline, "Swelling", parent: building.titled(outline, "Battery"))
  building.file_under(edit outline, swelling, ["Back is bulging"])
  tab = open_saved(Work { outline })
  for (title, has_last_month) in [("Power", true), ("Swelling", false), ("Battery", true)] {
    tab.click(heading(title))
    expect tab.count(css(".vocabulary li")) > 0 and tab.is_visible(both_months) == has_last_month
  }
}

test "last month's notes bring no split and no theme, and alter none of this month's" {
  tab = open_saved(Work { outline: Sample.english.outline() })
  ideas = tab.texts(css(".ideas .idea"))
  expect ideas.size == 3

  var outline = Sample.english.outline()
  outline.close_month()
  save_heard(tab, Work { outline })
  expect tab.texts(css(".ideas .idea")) == []

  for _, note in Sample.english.outline().notes {
    outline.place([outline.add_note(note.text)], note.home)
  }

  save_heard(tab, Work { outline })
  expect tab.texts(css(".ideas .idea")) == ideas
}
