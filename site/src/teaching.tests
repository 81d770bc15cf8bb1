// What last month teaches, and what it has no part in.
import test_tabs { BrowserTab, css }
import ./helpers {
  change_heading, choose_from_menu, close_month, heading, open_january, open_saved, paste_more,
  save_heard,
}
import ./rules/helpers as building
import ./rules/outline { Outline }
import ./samples/samples { Sample }
import ./state/desk { Work }

with test_tabs

fn pile(tab: BrowserTab) -> List<Text> { tab.texts(css(".pile .note")) }

test "last month's sorted notes teach until they're forgotten, and an unsorted one never does" {
  tab = open_january()
  expect tab.is_visible("Put under Screen: Cracked glass, zebra")
  close_month(tab)
  paste_more(tab, ["Courier lost my parcel", "Zebra"])
  expect pile(tab) == ["Courier lost my parcel Orders", "Zebra"] and tab.is_visible("No match 1")

  choose_from_menu(tab, "Forget last month")
  tab.click("Forget")
  expect pile(tab) == ["Courier lost my parcel", "Zebra"] and tab.is_visible("No match 2")
  tab.click("Undo")
  expect pile(tab) == ["Courier lost my parcel Orders", "Zebra"]
}

test "a removed heading's notes teach its parent, or nothing if it was at the top" {
  tab = open_january()
  close_month(tab)
  paste_more(tab, ["Courier lost my parcel", "Flat by noon"])
  expect pile(tab) == ["Courier lost my parcel Orders", "Flat by noon Power › Battery"]
  change_heading(tab, "Battery", "Remove, but keep its notes")
  change_heading(tab, "Orders", "Remove, but keep its notes")
  expect pile(tab) == ["Courier lost my parcel", "Flat by noon Power"]
}

// A sample's placed notes, and then the same with the rest pasted in the same month or the next.
fn continued(sample: Sample, is_closed: Bool) -> Outline {
  var outline = sample.outline()
  unsorted = outline.notes_at(none)
  texts = unsorted.map(id => outline.text(id))
  if is_closed { outline.close_month() } else { outline.remove_notes(unsorted) }
  for text in texts { outline.add_note(text) }
  outline
}

// Each offer, each clue, and the words that each heading has learned.
fn all_that_is_learned(tab: BrowserTab) -> List<Text> {
  var shown = pile(tab) + tab.texts(css(".pile mark")) + tab.texts(css(".pile .segmented"))
  for title in tab.texts(css(".outline .title")) {
    tab.click(heading(title))
    shown.extend(tab.texts(css(".vocabulary li")))
  }

  shown
}

test "last month teaches exactly what its notes would if they were still placed" {
  set_time_limit(180s)
  sample = each(Sample.english, Sample.japanese)
  tab = open_saved(Work { outline: continued(sample, false) })
  tab.resize(1360, 7000)
  expected = all_that_is_learned(tab)
  expect expected.any(text => text.contains("×"))
  expect pile(tab).size == sample.outline().notes_at(none).size

  save_heard(tab, Work { outline: continued(sample, true) })
  expect tab.is_visible("0 of {pile(tab).size} sorted")
  expect all_that_is_learned(tab) == expected
}

test "a heading's words come from both months together" {
  var outline = building.january()
  outline.close_month()
  building.file_under(edit outline, building.titled(outline, "Battery"), ["Flat again"])
  tab = open_saved(Work { outline })
  tab.click(heading("Power"))
  expect tab.texts(css(".vocabulary li")) == ["Flat ×3"]
}

const both_months = "These words and their counts include last month."

test "a heading's words say that they include last month, until it's forgotten" {
  tab = open_saved(Work { outline: building.callbacks() })
  tab.click(heading("Battery"))
  words = tab.texts(css(".vocabulary li"))
  expect words.has("Flat ×3") and not tab.is_visible(both_months)

  // The report's box has no say in what's learned.
  close_month(tab)
  tab.click("Report")
  tab.click("Compare with last month")
  tab.click("Sort")
  tab.click(heading("Battery"))
  expect tab.texts(css(".vocabulary li")) == words and tab.is_visible(both_months)

  choose_from_menu(tab, "Forget last month")
  tab.click("Forget")
  expect not tab.is_visible(both_months)
}

test "only a branch that has some of last month's notes says that its words include them" {
  var outline = building.february()
  swelling =
    building.add_heading(edit outline, "Swelling", parent: building.titled(outline, "Battery"))
  building.file_under(edit outline, swelling, ["Back is bulging"])
  tab = open_saved(Work { outline })
  for (title, has_kept) in [("Power", true), ("Swelling", false), ("Battery", true)] {
    tab.click(heading(title))
    expect tab.count(css(".vocabulary li")) > 0 and tab.is_visible(both_months) == has_kept
  }
}

test "last month's notes bring no split and no theme, and alter none of this month's" {
  tab = open_saved(Work { outline: Sample.english.outline() })
  ideas = tab.texts(css(".ideas .idea"))
  expect ideas.size == 3

  var outline = Sample.english.outline()
  outline.close_month()
  save_heard(tab, Work { outline })
  expect tab.texts(css(".ideas .idea")) == []

  for _, note in Sample.english.outline().notes {
    outline.place([outline.add_note(note.text)], note.home)
  }

  save_heard(tab, Work { outline })
  expect tab.texts(css(".ideas .idea")) == ideas
}
