// Closing a month, keeping it and forgetting it.
import test_tabs { BrowserTab, css, open_tab }
import ./helpers {
  change_heading, change_unheard, choose_from_menu, close_month, counted, open_copy, open_january,
  open_saved, paste_one_more, saved_last_month, saved_work,
}
import ./rules/helpers as building
import ./rules/outline { Outline }
import ./state/desk { Work }

with test_tabs

fn question(tab: BrowserTab) -> Text { tab.texts(css("dialog.confirm p")).join("") }

// One note, which is last month's, and one heading.
fn small_month() -> Outline {
  var outline = Outline()
  building.file_under(edit outline, building.add_heading(edit outline, "Sound"), ["Hiss"])
  outline.close_month()
  outline
}

test "the dialog gives both numbers, and closing is one step of Undo" {
  tab = open_january()
  choose_from_menu(tab, "Start the next month")
  expect question(tab)
    == "6 sorted notes are kept as last month, and 1 unsorted note is dropped. Your headings and themes stay."
  tab.click("Cancel")
  expect tab.is_visible("6 of 7 sorted") and tab.is_disabled("Undo")

  close_month(tab)
  expect counted(tab) == ["Power 0", "Battery 0", "Charging 0", "Screen 0", "Orders 0"]
  expect saved_last_month(tab).size == 6
  tab.click("Undo")
  expect tab.is_visible("6 of 7 sorted") and saved_last_month(tab) == [] and tab.is_disabled("Undo")
}

test "the dialog warns that an older month will go, unless nothing is sorted" {
  tab = open_saved(Work { outline: small_month() })
  paste_one_more(tab, "Hiss")
  choose_from_menu(tab, "Start the next month")
  expect question(tab).starts_with(
    "0 sorted notes are kept as last month, and 1 unsorted note is dropped. The last month that you have stays as it is."
  )
  tab.click("Close this month")
  expect saved_last_month(tab) == ["Sound: Hiss"] and tab.is_visible("0 of 0 sorted")

  paste_one_more(tab, "No sound")
  tab.click("Put under Sound: No sound")
  choose_from_menu(tab, "Start the next month")
  expect question(tab).starts_with(
    "1 sorted note is kept as last month, and 0 unsorted notes are dropped. Only one month is kept, so the older month will go, with its 1 note."
  )
  tab.click("Close this month")
  expect saved_last_month(tab) == ["Sound: No sound"]
}

test "each way of erasing last month asks first, and is one step of Undo" {
  set_time_limit(120s)
  button = each("Forget", "Erase", "Open")
  tab = open_saved(Work { outline: small_month() })
  for answer in ["Cancel", button] {
    expect saved_last_month(tab) == ["Sound: Hiss"]
    match button {
      "Forget" => choose_from_menu(tab, "Forget last month")
      "Erase" => choose_from_menu(tab, "Start over")
      else => open_copy(tab, `{"what_customers_said":{}}`)
    }

    expect question(tab).contains("last month")
    tab.click(answer)
  }

  expect saved_last_month(tab) == []
  tab.click("Undo")
  expect saved_last_month(tab) == ["Sound: Hiss"] and tab.is_disabled("Undo")
}

test "last month is work, even when it's all that's left" {
  tab = open_saved(Work { outline: small_month() })
  change_heading(tab, "Sound", "Remove, but keep its notes")
  expect tab.is_visible("Removed Sound. Last month's 1 note will count under no heading.")
  expect saved_last_month(tab) == ["Nowhere: Hiss"] and not tab.is_visible("Try a sample month")
  choose_from_menu(tab, "Save a copy")
  expect tab.downloads()[0].text().contains("Hiss")

  choose_from_menu(tab, "Forget last month")
  tab.click("Forget")
  expect tab.is_visible("Try a sample month")
  tab.click("More")
  expect tab.is_disabled("Forget last month")
}

test "closing asks again if another tab has made the question untrue" {
  tab = open_january()
  choose_from_menu(tab, "Start the next month")
  change_unheard(tab, outline => {
    outline.close_month()
    building.file_under(edit outline, building.titled(outline, "Screen"), ["Flickers"])
  })

  tab.click("Close this month")
  expect saved_last_month(tab).size == 6 and question(tab).contains("will go, with its 6 notes.")
  tab.click("Close this month")
  expect saved_last_month(tab) == ["Screen: Flickers"]
}

test "a month that two tabs close at once is closed once" {
  tab = open_january()
  other = open_tab("/")
  choose_from_menu(tab, "Start the next month")
  close_month(other)
  other.click("Report")
  other.type("Title", "February")
  tab.click("Close this month")
  expect tab.is_visible("Another tab has already cleared this month's notes.")
  expect saved_last_month(tab).size == 6 and saved_work(tab).title == "February"
}

test "forgetting asks again if another tab has closed a newer month" {
  tab = open_saved(Work { outline: small_month() })
  choose_from_menu(tab, "Forget last month")
  change_unheard(tab, outline => {
    building.file_under(edit outline, building.titled(outline, "Sound"), ["Buzz"])
    outline.close_month()
  })

  tab.click("Forget")
  tab.click("Cancel")
  expect saved_last_month(tab) == ["Sound: Buzz"]
}
