// Several tabs that share one month's work.
import test_tabs { BrowserTab, css, open_tab }
import ./helpers {
  add_heading, change_heading, change_unheard, choose_from_menu, close_month, counted, give_name,
  heading, note, open_copy, open_sample, open_wide, open_with, paste_one_more, placed, save_unheard,
  saved_work,
}
import ./rules/outline { NoteId }
import ./rules/tree { HeadingId }
import ./samples/samples { Sample }
import ./state/desk { Work }

with test_tabs

// Both notes are suggested for Battery.
fn open_two() -> BrowserTab {
  tab = open_with(["Battery swollen", "Battery flat"])
  add_heading(tab, "Safety")
  add_heading(tab, "Battery")
  tab
}

fn file_swollen_under_safety(tab: BrowserTab) {
  change_unheard(tab, outline => outline.place([NoteId(1)], HeadingId(1)))
}

test "a suggestion in a tab that was asleep doesn't move a note that another tab has placed" {
  set_time_limit(120s)
  (button, battery) = each(
    (css(".pile [aria-label='Put under Battery: Battery swollen']"), "Battery 0"),
    ("Accept 2 strong", "Battery 1"),
    ("Accept 2", "Battery 1"),
  )
  tab = open_two()
  file_swollen_under_safety(tab)
  tab.click(button)
  expect counted(tab) == ["Safety 1", battery]
  tab.reload()
  expect counted(tab) == ["Safety 1", battery]
}

test "Undo and Redo in a tab that was asleep don't erase what another tab has done" {
  button = each("Undo", "Redo")
  tab = open_two()
  add_heading(tab, "Spare")
  tab.click("Undo")
  file_swollen_under_safety(tab)
  tab.click(button)
  expect counted(tab) == ["Safety 1", "Battery 0"]
  expect tab.is_disabled("Undo") and tab.is_disabled("Redo")
}

test "a step in a tab that was asleep is undone without the other tab's" {
  tab = open_two()
  file_swollen_under_safety(tab)
  tab.drag(note("Battery flat"), heading("Battery"))
  expect counted(tab) == ["Safety 1", "Battery 1"]
  tab.click("Undo")
  expect counted(tab) == ["Safety 1", "Battery 0"] and tab.is_disabled("Undo")
}

test "a split that's being gone over leaves a note that another tab moves meanwhile" {
  tab = open_sample()
  tab.click("Review the split of Screen")
  other = open_wide()
  other.click(heading("Screen"))
  other.drag(placed("Ghost touches open apps and type by themselves."), heading("Sound"))
  tab.click("Move 12 notes")
  expect counted(tab)[6..11] == ["Screen 11", "Flicker 4", "Touch 3", "Crack 4", "Sound 7"]
  expect counted(other) == counted(tab)
}

test "steps that couldn't be saved aren't lost when the tab looks for another's changes" {
  tab = open_two()
  tab.set_storage_full(true)
  tab.drag(note("Battery swollen"), heading("Safety"))
  tab.drag(note("Battery flat"), heading("Battery"))
  expect counted(tab) == ["Safety 1", "Battery 1"]
  tab.click("Undo")
  expect counted(tab) == ["Safety 1", "Battery 0"]
}

test "the next month, in a tab that was asleep, keeps a heading that another tab has added" {
  tab = open_two()
  change_unheard(tab, outline => { _ = outline.add_heading("Sound", none) })
  close_month(tab)
  expect counted(tab) == ["Safety 0", "Battery 0", "Sound 0"]
}

test "a tab that was asleep on the first screen doesn't replace another tab's month unasked" {
  tab = open_tab("/")
  month = Work { outline: Sample.japanese.outline() }
  save_unheard(tab, month)
  if each(true, false) {
    tab.click("Try a sample month")
  } else {
    open_copy(tab, `{"what_customers_said":{"title":"Old"}}`)
    expect tab.is_visible("Open this copy?")
  }

  expect saved_work(tab) == month
}

test "a copy that's saved in a tab that was asleep has what another tab has done" {
  tab = open_two()
  change_unheard(tab, outline => { outline.add_note("Dim") })
  choose_from_menu(tab, "Save a copy")
  expect tab.downloads()[0].text().contains("Dim")
}

test "deleting a note that another tab has undone doesn't delete the one that it pasted next" {
  set_time_limit(120s)
  other = open_with(["Flat"])
  paste_one_more(other, "Pasted by mistake")
  tab = open_tab("/", browser: "asleep")
  tab.store(:unsent, "work", other.stored(:unsent, "work"))
  tab.click("Select: Pasted by mistake")

  other.click("Undo")
  paste_one_more(other, "Caught fire")
  save_unheard(tab, saved_work(other))
  tab.click("Delete")
  expect tab.texts(css(".pile .said")) == ["Flat", "Caught fire"]
}

test "a dialog that was left open does nothing to the month that another tab has begun" {
  set_time_limit(120s)
  tab = open_two()
  is_renaming = each(true, false)
  if is_renaming {
    change_heading(tab, "Safety", "Rename")
  } else {
    tab.click(css(".pile [aria-label='Move: Battery flat']"))
  }

  other = open_tab("/")
  open_copy(
    other,
    `{"what_customers_said":{"outline":{"notes":[[2,{"text":"Hiss","home":1}]],"next_id":3,`
      + `"tree":{"headings":[[1,{"title":"Sound","depth":0}],[2,{"title":"Screen","depth":0}]],`
      + `"order":[1,2],"next_id":3}}}}`,
  )
  other.click("Open")
  if is_renaming {
    give_name(tab, "Hazards")
  } else {
    tab.type("Heading", "Screen")
    tab.press("enter")
  }

  expect counted(tab) == ["Sound 1", "Screen 0"]
}
