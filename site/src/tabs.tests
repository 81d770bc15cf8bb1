// Several tabs that share one month's work.
import test_tabs { BrowserTab, css, open_tab }
import ./helpers {
  add_heading, change_heading, change_unheard, choose_from_menu, close_month, counted, give_name,
  heading, note, open_copy, open_sample, open_wide, open_with, paste_one_more, placed, save_unheard,
  saved_work,
}
import ./rules/helpers as building
import ./rules/outline { NoteId }
import ./rules/report { QuoteCount }
import ./rules/tree { HeadingId }
import ./samples/samples { Sample }
import ./state/desk { Work }

with test_tabs

// Both notes are suggested for Battery.
fn open_two() -> BrowserTab {
  tab = open_with(["Battery swollen", "Battery flat"])
  add_heading(tab, "Safety")
  add_heading(tab, "Battery")
  tab
}

fn file_swollen_under_safety(tab: BrowserTab) {
  change_unheard(tab, outline => outline.place([NoteId(1)], HeadingId(1)))
}

test "a suggestion in a tab that was asleep doesn't move a note that another tab has placed" {
  set_time_limit(120s)
  (button, battery) = each(
    (css(".pile [aria-label='Put under Battery: Battery swollen']"), "Battery 0"),
    ("Accept 2 strong", "Battery 1"),
    ("Accept 2", "Battery 1"),
  )
  tab = open_two()
  file_swollen_under_safety(tab)
  tab.click(button)
  expect counted(tab) == ["Safety 1", battery]
  tab.reload()
  expect counted(tab) == ["Safety 1", battery]
}

test "Undo and Redo in a tab that was asleep don't erase what another tab has done" {
  button = each("Undo", "Redo")
  tab = open_two()
  add_heading(tab, "Spare")
  tab.click("Undo")
  file_swollen_under_safety(tab)
  tab.click(button)
  expect counted(tab) == ["Safety 1", "Battery 0"]
  expect tab.is_disabled("Undo") and tab.is_disabled("Redo")
}

test "a step in a tab that was asleep is undone without the other tab's" {
  tab = open_two()
  file_swollen_under_safety(tab)
  tab.drag(note("Battery flat"), heading("Battery"))
  expect counted(tab) == ["Safety 1", "Battery 1"]
  tab.click("Undo")
  expect counted(tab) == ["Safety 1", "Battery 0"] and tab.is_disabled("Undo")
}

test "a split that's being gone over leaves a note that another tab moves meanwhile" {
  tab = open_sample()
  tab.click("Review the split of Screen")
  other = open_wide()
  other.click(heading("Screen"))
  other.drag(placed("Ghost touches open apps and type by themselves."), heading("Sound"))
  tab.click("Move 12 notes")
  expect counted(tab)[6..11] == ["Screen 11", "Flicker 4", "Touch 3", "Crack 4", "Sound 7"]
  expect counted(other) == counted(tab)
}

test "steps that couldn't be saved aren't lost when the tab looks for another's changes" {
  tab = open_two()
  tab.set_storage_full(true)
  tab.drag(note("Battery swollen"), heading("Safety"))
  tab.drag(note("Battery flat"), heading("Battery"))
  expect counted(tab) == ["Safety 1", "Battery 1"]
  tab.click("Undo")
  expect counted(tab) == ["Safety 1", "Battery 0"]
}

test "the next month, in a tab that was asleep, keeps a heading that another tab has added" {
  tab = open_two()
  change_unheard(tab, outline => { _ = outline.add_heading("Sound", none) })
  close_month(tab)
  expect counted(tab) == ["Safety 0", "Battery 0", "Sound 0"]
}

test "a tab that was asleep on the first screen doesn't replace another tab's month unasked" {
  tab = open_tab("/")
  month = Work { outline: Sample.japanese.outline() }
  save_unheard(tab, month)
  if each(true, false) {
    tab.click("Try a sample month")
  } else {
    open_copy(tab, `{"what_customers_said":{"title":"Old"}}`)
    expect tab.is_visible("Open this copy?")
  }

  expect saved_work(tab) == month
}

test "a copy that's saved in a tab that was asleep has what another tab has done" {
  tab = open_two()
  change_unheard(tab, outline => { outline.add_note("Dim") })
  choose_from_menu(tab, "Save a copy")
  expect tab.downloads()[0].text().contains("Dim")
}

test "deleting a note that another tab has undone doesn't delete the one that it pasted next" {
  set_time_limit(120s)
  other = open_with(["Flat"])
  paste_one_more(other, "Pasted by mistake")
  tab = open_tab("/", browser: "asleep")
  tab.store(:unsent, "work", other.stored(:unsent, "work"))
  tab.click("Select: Pasted by mistake")

  other.click("Undo")
  paste_one_more(other, "Caught fire")
  save_unheard(tab, saved_work(other))
  tab.click("Delete")
  expect tab.texts(css(".pile .said")) == ["Flat", "Caught fire"]
}

test "a dialog that was left open does nothing to the month that another tab has begun" {
  set_time_limit(120s)
  tab = open_two()
  is_renaming = each(true, false)
  if is_renaming {
    change_heading(tab, "Safety", "Rename")
  } else {
    tab.click(css(".pile [aria-label='Move: Battery flat']"))
  }

  other = open_tab("/")
  open_copy(
    other,
    `{"what_customers_said":{"outline":{"notes":[[2,{"text":"Hiss","home":1}]],"next_id":3,`
      + `"tree":{"headings":[[1,{"title":"Sound","depth":0}],[2,{"title":"Screen","depth":0}]],`
      + `"order":[1,2],"next_id":3}}}}`,
  )
  other.click("Open")
  if is_renaming {
    give_name(tab, "Hazards")
  } else {
    tab.type("Heading", "Screen")
    tab.press("enter")
  }

  expect counted(tab) == ["Sound 1", "Screen 0"]
}

// Each way to change the work, tried in a tab that hasn't heard of another tab's latest changes.

// Only "Start over" and "Open a copy" are left out, since they're there to replace it all.
type Control =
  | paste
  | accept
  | drag
  | star
  | delete
  | split
  | follow
  | add_heading
  | rename
  | move_heading
  | remove_heading
  | title
  | quotations
  | largest_first
  | subheadings
  | next_month
  | compare
  | move_last_month
  | forget

fn use_control(tab: BrowserTab, control: Control) {
  match control {
    :paste => paste_one_more(tab, "Mine")
    :accept => tab.click("Put under Orders › Refunds: When will the refund reach her card?")
    :drag => tab.drag(note("Is there a manual in Spanish?"), heading("Sound"))
    :star => {
      tab.click(heading("Sound"))
      tab.click("Quote: Is there a manual in Spanish?")
    }
    :delete => {
      tab.click("Select: Is there a manual in Spanish?")
      tab.click("Delete")
    }
    :split => {
      tab.click("Back to ideas")
      tab.click("Review the split of Screen")
      tab.click("Move 12 notes")
    }
    :follow => tab.click("Report on cold weather")
    :add_heading => add_heading(tab, "Spare")
    :rename => {
      change_heading(tab, "Spare", "Rename")
      give_name(tab, "Extra")
    }
    :move_heading => tab.drag(heading("Extra"), heading("Sound"))
    :remove_heading => change_heading(tab, "Extra", "Remove, but keep its notes")
    :title => {
      tab.click("Report")
      tab.type("Title", "Mine")
      tab.press("enter")
    }
    :quotations => tab.type("Quotations for each heading", "5")
    :largest_first => tab.click("Largest first")
    :subheadings => tab.click("Show subheadings")
    :next_month => close_month(tab)
    :compare => {
      tab.click("Report")
      tab.click("Compare with last month")
    }
    :move_last_month => {
      tab.click("Sort")
      tab.click(heading("Sound"))
      tab.click(css(".fold"))
      tab.drag(css(".last-month li:nth-child(1 of .note) .said"), heading("Screen"))
    }
    :forget => {
      choose_from_menu(tab, "Forget last month")
      tab.click("Forget")
    }
  }
}

test "a control changes only what it's for, and keeps the rest as another tab left it" {
  set_time_limit(180s)
  tab = open_sample()
  tab.resize(1360, 1400)
  var lost = List<Text>()
  for round, control in Control.all {
    var theirs = saved_work(tab)
    their_heading = building.add_heading(edit theirs.outline, "Theirs")
    their_note = theirs.outline.add_note("N{round}")
    theirs.themes.push("T{round}")
    theirs.title = "Theirs {round}"
    theirs.options.quotes_each = QuoteCount.of(round % 5) else panic("it's from 0 to 4")
    if control != :largest_first { theirs.options.is_largest_first = round % 2 == 0 }
    if control != :subheadings { theirs.options.has_subheadings = round % 2 == 0 }
    save_unheard(tab, theirs)

    use_control(tab, control)
    now = saved_work(tab)
    expect now != theirs
    (options, their_options) = (now.options, theirs.options)
    still_theirs = [
      now.outline.tree.has(their_heading),
      now.themes.has("T{round}"),
      now.outline.notes.has(their_note) or control == :next_month,
      now.title == theirs.title or control is :title | :next_month,
      options.quotes_each == their_options.quotes_each or control == :quotations,
      options.is_largest_first == their_options.is_largest_first or control == :largest_first,
      options.has_subheadings == their_options.has_subheadings or control == :subheadings,
      options.is_comparing == their_options.is_comparing or control == :compare,
      now.outline.last_month() == theirs.outline.last_month()
        or control is :next_month | :move_last_month | :forget,
    ]
    if still_theirs.has(false) { lost.push(control.name) }
  }

  expect lost == []
}
