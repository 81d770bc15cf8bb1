// Keeping the work: saving it in the browser, copies, Undo and starting over.
import json
import test_tabs { BrowserTab, css, open_tab }
import ./helpers {
  add_heading, choose_from_menu, close_month, counted, follow, heading, open_copy, open_sample,
  open_saved, open_wide, open_with, paste_one_more, report_text, save_heard, saved_work,
}
import ./rules/helpers as building
import ./rules/outline { NoteId, Outline }
import ./rules/report { Options }
import ./samples/samples { Sample }
import ./state/desk { Work }

with test_tabs

test "a saved copy brings back the work in another browser" {
  tab = open_sample()
  choose_from_menu(tab, "Save a copy")

  other = open_wide(browser: "home")
  open_copy(other, tab.downloads()[0].text())
  expect counted(other) == counted(tab) and other.is_visible("47 of 110 sorted")
}

test "a saved copy brings back the themes, the title and the report's options" {
  var outline = Outline()
  battery = building.add_heading(edit outline, "Battery")
  screen = building.add_heading(edit outline, "Screen")
  building.file_under(edit outline, battery, ["Flat since the update"])
  building.file_under(edit outline, screen, ["Dim since the update"])
  tab = open_saved(Work { outline })
  follow(tab, "update")
  tab.click("Report")
  tab.type("Title", "January")
  tab.type("Quotations for each heading", "1")
  tab.click("Largest first")
  tab.click("Show subheadings")
  choose_from_menu(tab, "Save a copy")

  other = open_wide(browser: "home")
  open_copy(other, tab.downloads()[0].text())
  other.click("Report")
  expect other.value("Title") == "January" and other.value("Quotations for each heading") == "1"
  expect not other.is_checked("Largest first") and not other.is_checked("Show subheadings")
  text = report_text(other)
  expect text == report_text(tab) and text.ends_with("update: 2 notes (Battery 1, Screen 1)\n")
}

// Whole values are drawn, so this covers any field that Work gains. They're given no notes, since
// the first screen needs no Chromium.
test "opening a copy brings back each of its settings, and keeps none from before" (
  saved: Work,
  before: Work,
) {
  copied = Work { ..saved, outline: Outline() }
  tab = open_tab("/")
  save_heard(tab, Work { ..before, outline: Outline() })
  open_copy(tab, "\{\"what_customers_said\":{json.encode(copied)}}")
  expect saved_work(tab) == copied
}

test "a copy that replaces another month is all of the work that was saved, apart from its ids" {
  var work = Work {
    outline: Sample.english.outline(),
    themes: ["update", "cold weather"],
    title: "January",
    options: Options { quotes_each: 0, is_largest_first: false, has_subheadings: false },
  }

  work.outline.set_starred(NoteId(5), true)
  tab = open_saved(work)
  choose_from_menu(tab, "Save a copy")
  save_heard(tab, Work { outline: Sample.japanese.outline(), themes: ["充電"], title: "May" })
  open_copy(tab, tab.downloads()[0].text())
  tab.click("Open")

  opened = saved_work(tab)
  expect building.contents(opened.outline) == building.contents(work.outline)
  expect opened == Work { ..work, outline: opened.outline }
}

test "a file that isn't a sound copy is refused" {
  text = each("", "\{}", "[1]")
  tab = open_sample()
  open_copy(tab, text)
  expect tab.is_visible("That file isn't a copy that this page saved.")
  expect tab.is_visible("47 of 110 sorted")
}

test "a copy with a note under a missing heading is refused" {
  tab = open_sample()
  open_copy(
    tab,
    `{"what_customers_said":{"outline":{"notes":[[1,{"text":"A","home":7}]],"next_id":2}}}`,
  )
  expect tab.is_visible("That file isn't a copy that this page saved.")
}

test "a copy only replaces the work if that's confirmed" {
  tab = open_sample()
  backup = `{"what_customers_said":{"outline":{"notes":[[1,{"text":"A"}]],"next_id":2}}}`
  open_copy(tab, backup)
  tab.click("Cancel")
  expect tab.is_visible("47 of 110 sorted")
  open_copy(tab, backup)
  tab.click("Open")
  expect tab.is_visible("0 of 1 sorted")
}

test "the next month keeps the headings, and starting over keeps nothing until Undo" {
  tab = open_sample()
  close_month(tab)
  expect counted(tab)[..2] == ["Battery 0", "Drains quickly 0"]
  expect tab.is_visible("Paste this month's notes to begin.")

  choose_from_menu(tab, "Start over")
  tab.click("Erase")
  expect tab.is_visible("Try a sample month")
  tab.click("Undo")
  tab.click("Undo")
  expect tab.is_visible("47 of 110 sorted")
}

test "a copy whose ids were edited to be huge doesn't use up the ids for good" {
  tab = open_wide()
  (last, next) = (Int.max_value() - 1, Int.max_value())
  notes = `[[1,{"text":"A"}],[LAST,{"text":"B","home":LAST}]]`
  headings = `[[1,{"title":"One","depth":0}],[LAST,{"title":"Two","depth":1,"parent":1}]]`
  outline =
    `{"notes":` + notes + `,"tree":{"headings":` + headings + `,"next_id":NEXT},"next_id":NEXT}`
  text = `{"what_customers_said":{"outline":` + outline + "}}"
  open_copy(tab, text.replace("LAST", "{last}").replace("NEXT", "{next}"))
  paste_one_more(tab, "C")
  add_heading(tab, "Three")
  expect tab.is_visible("1 of 3 sorted") and counted(tab) == ["One 1", "Two 1", "Three 0"]
}

test "Undo takes back a step, but never another tab's work" {
  tab = open_sample()
  tab.click("Undo")
  expect tab.is_visible("Paste this month's notes")
  tab.click("Redo")
  expect tab.texts(css(".pile h2")) == ["To sort 63"]

  tab.click("Select all")
  paste_one_more(open_tab("/"), "One more")
  expect tab.texts(css(".pile h2")) == ["To sort 64"] and tab.is_disabled("Undo")
  expect tab.count(css(".selection")) == 0
}

test "Undo goes back just 100 steps" {
  set_time_limit(120s)
  var outline = Outline()
  building.file_under(edit outline, building.add_heading(edit outline, "Screen"), ["Dim"])
  tab = open_saved(Work { outline })
  tab.click(heading("Screen"))
  for _ in 0..101 { tab.click("Quote: Dim") }
  for _ in 0..100 {
    expect tab.is_enabled("Undo")
    tab.click("Undo")
  }

  expect tab.is_disabled("Undo") and tab.attribute("Quote: Dim", "aria-pressed") == "true"
}

test "work goes on when the browser's storage is full" {
  tab = open_tab("/")
  tab.set_storage_full(true)
  tab.type("Call notes", "Flat")
  tab.click("Add 1 note")
  expect tab.texts(css(".pile .said")) == ["Flat"]
  expect tab.has_text(css("body"), "saved")
}

// What's typed into the page is kept, wherever the focus is.

table Field   | label: Str {
  first_notes | "Call notes"
  more_notes  | "Call notes"
  title       | "Title"
}

fn go_to(tab: BrowserTab, field: Field) {
  match field {
    :first_notes => {}
    :more_notes => tab.click("Paste notes")
    :title => tab.click("Report")
  }
}

test "each field that holds work has every key after a reload, in the middle of typing" {
  set_time_limit(120s)
  var lost = List<Field>()
  for field in Field.all {
    tab = open_tab("/", browser: field.name)
    if field != :first_notes {
      tab.type("Call notes", "Flat")
      tab.click("Add 1 note")
    }

    go_to(tab, field)
    tab.focus(field.label)
    for key in ["a", "space", "b", "space"] { tab.press(key) }
    tab.reload()
    go_to(tab, field)
    if tab.value(field.label) != "a b " { lost.push(field) }
  }

  expect lost == []
}

test "a title is undone as one step, and so is each later change to it" {
  tab = open_with(["Flat"])
  tab.click("Report")
  for keys in [["j", "a", "n"], ["u", "a", "r"]] {
    tab.press_in("Title", "end")
    for key in keys { tab.press(key) }
    tab.press("tab")
  }

  expect tab.texts(css(".paper h1")) == ["januar"]
  tab.click("Undo")
  expect tab.value("Title") == "jan"
  tab.click("Undo")
  expect tab.value("Title") == "" and tab.texts(css(".paper h1")) == ["What customers said"]
}
