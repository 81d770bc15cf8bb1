// The report's comparison with last month.
import csv
import test_tabs { BrowserTab, css, open_tab }
import ./helpers {
  add_heading, change_heading, choose_from_menu, close_month, give_name, heading, last_months, note,
  open_copy, open_february, open_january, open_saved, paste_more, paste_one_more, report_lines,
  report_text, save_heard,
}
import ./rules/corpus { Corpus }
import ./rules/helpers as building
import ./rules/phrases { PhraseBook }
import ./rules/report { Options }
import ./rules/splits
import ./samples/samples { Sample }
import ./state/desk { Work }

with test_tabs

const compare_box = "Compare with last month"

const february_report = """
  What customers said
  5 notes, all sorted.
  Last month: 6 notes sorted.

  1 Power: 4 (80%), last month 3, up 1
      1.1 Charging: 3 (60%), last month 1, up 2
      1.2 Battery: 1 (20%), last month 2, down 1

  2 Screen: 1 (20%), last month 2, down 1

  3 Orders: 0 (0%), last month 1, down 1

  Across the branches, and already counted above
      update: 2 notes (Power 1, Screen 1), last month 2, no change

  """

test "the screen, the printout, the clipboard and the download compare the months" {
  tab = open_january()
  close_month(tab)
  paste_more(tab, building.february_notes.map(entry => entry.1))
  for (title, text) in building.february_notes { tab.drag(note(text), heading(title)) }
  tab.click("Report")
  tab.type("Quotations for each heading", "0")
  tab.click("Copy as text")
  expect tab.is_checked(compare_box) and tab.copied() == february_report
  expect report_text(tab) == february_report

  for is_printing in [false, true] {
    tab.set_printing(is_printing)
    expect tab.texts(css(".summary")) == ["5 notes, all sorted.", "Last month: 6 notes sorted."]
    expect tab.texts(css(".line, .thread")) == [
      "1 Power 4 80% last month 3, up 1",
      "1.1 Charging 3 60% last month 1, up 2",
      "1.2 Battery 1 20% last month 2, down 1",
      "2 Screen 1 20% last month 2, down 1",
      "3 Orders 0 0% last month 1, down 1",
      "update 2 notes last month 2, no change Power 1 Screen 1",
    ]
    expect tab.texts(css(".up:has(svg)")) == ["up 1", "up 2"]
    expect tab.texts(css(".down:has(svg)")) == ["down 1", "down 1", "down 1"]
  }
}

test "last month is never quoted or downloaded, and unticked it leaves no trace" {
  tab = open_february()
  tab.click("Report")
  tab.type("Quotations for each heading", "2")
  expect tab.texts(css(".line"))[2..] == [
    "1.2 Battery 1 20% last month 2, down 1 Drains overnight",
    "2 Screen 1 20% last month 2, down 1 Flickers since the update",
    "3 Orders 0 0% last month 1, down 1",
  ]
  tab.click("Download the notes")
  expect csv.rows(tab.downloads()[0].text(), ',')[1..].map(row => row[0])
    == building.february_notes.map(entry => entry.1)

  tab.click(compare_box)
  tab.click("Copy as text")
  (text, screen) = (tab.copied(), tab.texts(css(".paper")))
  choose_from_menu(tab, "Forget last month")
  tab.click("Forget")
  tab.click("Copy as text")
  expect tab.copied() == text
    and tab.texts(css(".paper")) == screen
    and not tab.is_visible(compare_box)
}

// The page's ideas, and this month's part of its report.
fn this_month(tab: BrowserTab) -> List<Text> {
  ideas = tab.texts(css(".ideas .idea"))
  tab.click("Report")
  shown = tab.texts(css(".line header, .own, blockquote"))
  tab.click("Sort")
  ideas + shown
}

test "last month's words don't sway which notes are quoted, or how a heading could be split" {
  alone = Sample.english.outline()
  var outline = copy alone
  outline.remove_notes(outline.notes.keys())
  for (title, word) in [("Screen", "cracked glass"), ("Battery", "charge"), ("Sound", "left")] {
    texts = List.filled_by(60, i => "{word} {i}")
    building.file_under(edit outline, building.titled(outline, title), texts)
  }

  outline.close_month()
  for _, it in alone.notes { outline.place([outline.add_note(it.text)], it.home) }

  // These words would sway them, if they were let into the corpus.
  (own, texts) = (building.corpus_of(outline), outline.notes.map((_, it) => it.text))
  both = Corpus(outline.last_month().map((_, it) => it.text) + texts)
  expect report.lines(outline, both, Options {}) != report.lines(outline, own, Options {})
  (book, screen) = (PhraseBook(texts), building.titled(outline, "Screen"))
  expect splits.propose(outline, both, book, screen) != splits.propose(outline, own, book, screen)

  tab = open_saved(Work { outline: alone })
  expected = this_month(tab)
  save_heard(tab, Work { outline })
  expect this_month(tab) == expected
}

test "last month is counted as the outline stands now" {
  tab = open_february()
  change_heading(tab, "Screen", "Rename")
  give_name(tab, "Display")
  tab.drag(heading("Display"), heading("Power"))
  first: List<Text> = ["Last month: 6 notes sorted.", "1 Power: 5 (100%), last month 5, no change"]
  expect report_lines(tab)[2..4] == first
  change_heading(tab, "Charging", "Remove, but keep its notes")
  expect report_lines(tab)[2..4] == first

  change_heading(tab, "Orders", "Remove, but keep its notes")
  add_heading(tab, "Orders")
  lines = report_lines(tab)
  expect lines[2] == "Last month: 6 notes sorted, 1 of them under headings since removed."
  expect lines.has("2 Orders: 0 (0%), new heading")
  tab.click("Report")
  expect tab.texts(css(".summary"))[1] == lines[2]
  expect tab.texts(css(".line")).last() == "2 Orders 0 0% new heading"
}

test "a new heading is compared once it has one of last month's notes" {
  tab = open_february()
  add_heading(tab, "Cracks", under: "Screen")
  screen = "2 Screen: 1 (20%), last month 2, down 1"
  expect report_lines(tab)[6..8] == [screen, "2.1 Cracks: 0 (0%), new heading"]
  tab.click(heading("Screen"))
  tab.click("Last month's notes 2")
  tab.drag(last_months("Cracked glass"), heading("Cracks"))
  expect report_lines(tab)[6..8] == [screen, "2.1 Cracks: 0 (0%), last month 1, down 1"]
  tab.click("Undo")
  expect report_lines(tab)[6..8] == [screen, "2.1 Cracks: 0 (0%), new heading"]
}

test "only the latest month with sorted notes is compared" {
  tab = open_february()
  choose_from_menu(tab, "Start the next month")
  expect tab.has_text(css("dialog.confirm"), "the older month will go")
  tab.click("Close this month")
  expected: List<Text> = ["Last month: 5 notes sorted.", "1 Power: 0 (0%), last month 4, down 4"]
  lines = report_lines(tab)
  expect lines[2..4] == expected and lines.has("3 Orders: 0 (0%), last month 0, no change")

  paste_one_more(tab, "Courier lost my parcel")
  expect tab.is_visible("No match 1")
  close_month(tab)
  expect tab.is_visible("0 of 0 sorted") and report_lines(tab) == lines
  for _ in 0..3 { tab.click("Undo") }
  tab.click("Report")
  expect report_text(tab) == february_report
}

test "last month and the box outlast a reload, reach other tabs and travel in a copy" {
  set_time_limit(120s)
  tab = open_february()
  beside = open_tab("/")
  beside.click("Report")
  add_heading(tab, "Cracks", under: "Screen")
  tab.click("Report")
  tab.click(compare_box)
  expect not beside.is_checked(compare_box)
  tab.reload()
  choose_from_menu(tab, "Save a copy")

  other = open_tab("/", browser: "home")
  other.click("Try a sample month")
  close_month(other)
  open_copy(other, tab.downloads()[0].text())
  other.click("Open")
  other.click("Report")
  expect not other.is_checked(compare_box)
  screen = "2 Screen: 1 (20%), last month 2, down 1\n"
  for ticking in [other, beside] {
    ticking.click(compare_box)
    expect report_text(ticking)
      == february_report.replace(screen, "{screen}    2.1 Cracks: 0 (0%), new heading\n")
  }
}

// An older version of the page saved this, with no place for a last month.
const work_of_one_month = `{"outline":{"tree":{"headings":[[1,{"title":"Sound","depth":0}],`
  + `[2,{"title":"Hiss","parent":1,"depth":1}]],"order":[1,2],"next_id":3},`
  + `"notes":[[1,{"text":"Hiss in the rain","home":2,"is_starred":false}],`
  + `[2,{"text":"Too quiet","is_starred":false}]],"next_id":3},"themes":["rain"],"title":"May",`
  + `"options":{"quotes_each":2,"is_largest_first":true,"has_subheadings":true}}`

test "work or a copy that was saved before there was a last month opens whole, and without one" {
  tab = open_february()
  if each(true, false) {
    open_copy(tab, "\{\"what_customers_said\":{work_of_one_month}}")
    tab.click("Open")
  } else {
    tab.store(:unsent, "work", work_of_one_month)
    tab.reload()
  }

  expect report_lines(tab) == [
    "May",
    "1 of 2 notes sorted. The counts and shares leave out the rest.",
    "1 Sound: 1 (100%)",
    "1.1 Hiss: 1 (100%)",
    "“Hiss in the rain”",
    "Across the branches, and already counted above",
    "rain: 1 note (Sound 1)",
  ]
  tab.click("Report")
  expect not tab.is_visible(compare_box)
  close_month(tab)
  tab.click("Report")
  expect tab.is_checked(compare_box) and tab.is_visible("Last month: 1 note sorted.")
}

test "the box keeps its setting from month to month, and is ticked when it comes back" {
  is_forgotten = each(true, false)
  tab = open_february()
  tab.click("Report")
  tab.click(compare_box)
  if is_forgotten {
    choose_from_menu(tab, "Forget last month")
    tab.click("Forget")
  }

  close_month(tab)
  tab.click("Report")
  expect tab.is_checked(compare_box) == is_forgotten
}
