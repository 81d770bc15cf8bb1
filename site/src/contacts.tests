// The report's box that keeps customers' contact details out of its quotations.
import csv
import test_tabs { BrowserTab, css, open_tab }
import ./helpers {
  add_heading, choose_from_menu, close_month, heading, note, open_copy, open_report, paste_more,
  report_text,
}
import ./rules/helpers as building
import ./rules/outline { Outline }
import ./state/desk { Work }

with test_tabs

const contacts_box = "Keep contact details out"
const with_phone = "Flat by noon, call 07700 900123"
const two_have_them = "2 sorted notes have contact details."

fn with_theme(outline: Outline) -> Work { Work { outline, themes: ["noon"] } }

fn beside_box(tab: BrowserTab) -> List<Text> { tab.texts(css("aside .contacts")) }

// The quotations on the screen, which have to be those of the printout, the copy and the download.
fn quoted(tab: BrowserTab) -> List<Text> {
  shown = tab.texts(css("blockquote"))
  tab.set_printing(true)
  expect tab.texts(css("blockquote")) == shown
  tab.set_printing(false)

  tab.click("Copy as text")
  text = report_text(tab)
  expect tab.copied() == text
  expect text.lines().filter_map(line => Text(try line.trim().strip_prefix("“")))
    == shown.map(quote => "{quote}”")
  shown
}

fn report_quoting(first: Str, second: Str) -> Text {
  """
    What customers said
    6 of 7 notes sorted. The counts and shares leave out the rest.

    1 Battery: 4 (67%)
        “{first}”
        “{second}”

    2 Screen: 2 (33%)
        “Cracked glass”
        “Dim outdoors”

    Across the branches, and already counted above
        noon: 2 notes (Battery 2)

    """
}

test "the box is ticked at first, and a heading's other notes are quoted" {
  tab = open_report(with_theme(building.callbacks()))
  expect tab.is_checked(contacts_box) and beside_box(tab) == [two_have_them]
  quotes = quoted(tab)
  expect quotes[..2].sorted() == ["Drains overnight", "Flat after an hour"]
  expect report_text(tab) == report_quoting(quotes[0], quotes[1])

  expect tab.is_visible(two_have_them)
  tab.set_printing(true)
  expect not tab.is_visible(two_have_them)
}

test "unticked, the report quotes contact details, until one Undo" {
  tab = open_report(with_theme(building.callbacks()))
  ticked = quoted(tab)
  tab.click(contacts_box)
  expect quoted(tab) == [with_phone, "Flat after an hour", "Cracked glass", "Dim outdoors"]
  expect report_text(tab) == report_quoting(with_phone, "Flat after an hour")
  expect beside_box(tab) == [two_have_them]
  tab.click("Undo")
  expect tab.is_checked(contacts_box) and quoted(tab) == ticked
}

test "brackets, dashes, full-width forms and long order numbers are all kept out, and counted" {
  var outline = building.callbacks()
  building.file_under(edit outline, building.titled(outline, "Battery"), [
    "(555) 010-4477",
    "+44 (0) 20 - 7946 0018",
    "折り返しは０９０ー００００ー１２３４まで",
    "ｊｏ＠ｅｘａｍｐｌｅ．ｃｏｍに返信",
    "Order 1234567890",
  ])
  tab = open_report(with_theme(outline))
  expect tab.texts(css(".line header")) == ["1 Battery 9 82%", "2 Screen 2 18%"]
  expect beside_box(tab) == ["7 sorted notes have contact details."]
  tab.type("Quotations for each heading", each("2", "5"))
  expect quoted(tab).sorted()
    == ["Cracked glass", "Dim outdoors", "Drains overnight", "Flat after an hour"]
}

test "shorter numbers, dates and a lone @ are quoted" {
  var outline = building.callbacks()
  texts: List<Text> = [
    "Order 123456789",
    "Down to 5% @ noon",
    "Bought 2026-12-24, model X200",
    "Errors 12345, 67890",
  ]
  building.file_under(edit outline, building.add_heading(edit outline, "One"), texts[..2])
  building.file_under(edit outline, building.add_heading(edit outline, "Another"), texts[2..])
  tab = open_report(with_theme(outline))
  expect quoted(tab)[4..].sorted() == texts.sorted() and beside_box(tab) == [two_have_them]
}

test "a date with a time is taken for a phone number, unless it has slashes" {
  var outline = Outline()
  building.file_under(edit outline, building.add_heading(edit outline, "Battery"), [
    "2027-01-04 09:15 Flat by noon",
    "2027/01/05 10:32 Hot",
  ])
  tab = open_report(Work { outline })
  expect quoted(tab) == ["2027/01/05 10:32 Hot"]
  expect beside_box(tab) == ["1 sorted note has contact details."]
}

test "with subheadings off, a whole branch's contact details are kept out, even a starred note's" {
  var outline = Outline()
  battery = building.add_heading(edit outline, "Battery")
  drains = building.add_heading(edit outline, "Drains", parent: battery)
  building.file_under(edit outline, battery, ["Swollen, mail jo@example.com"])
  building.file_under(edit outline, drains, ["Drains overnight", with_phone])
  building.star(edit outline, with_phone)
  tab = open_report(Work { outline })
  tab.click("Show subheadings")
  expect tab.is_checked(contacts_box) and quoted(tab) == ["Drains overnight"]
  expect tab.texts(css(".line header")) == ["1 Battery 3 100%"]
  expect report_text(tab).lines()[3..] == ["1 Battery: 3 (100%)", "    “Drains overnight”"]

  tab.click(contacts_box)
  expect quoted(tab).first() == with_phone
}

test "the spreadsheet and the sorting screen have every note in full" {
  outline = building.callbacks()
  texts = outline.notes.map((_, it) => it.text)
  tab = open_report(with_theme(outline))
  tab.click("Download the notes")
  expect csv.rows(tab.downloads()[0].text(), ',')[1..].map(row => row[0]) == texts
  tab.click("Sort")
  tab.click(heading("Battery"))
  expect tab.texts(css(".placed .said")) == texts[..4]
  expect tab.texts(css(".pile .said")) == ["Ring 07700 900456"]
}

fn delete_placed(tab: BrowserTab, text: Str) {
  tab.click("Sort")
  tab.click(heading("Battery"))
  tab.click("Select: {text}")
  tab.click("Delete")
  tab.click("Report")
}

test "the number beside the box follows the sorted notes, and isn't there if none has any" {
  tab = open_report(with_theme(building.callbacks()))
  delete_placed(tab, "Flat by noon, mail jo@example.com")
  expect beside_box(tab) == ["1 sorted note has contact details."]
  delete_placed(tab, with_phone)
  expect beside_box(tab) == [] and tab.is_checked(contacts_box)
}

test "each call is counted beside the box once, whatever it has and whether or not it's quoted" {
  var outline = building.callbacks()
  inner = building.add_heading(edit outline, "Drains", parent: building.titled(outline, "Battery"))
  building.file_under(edit outline, inner, [with_phone, "07700 900123 or jo@example.com"])
  tab = open_report(with_theme(outline))
  tab.type("Quotations for each heading", "0")
  expect beside_box(tab) == ["4 sorted notes have contact details."]
}

test "the title, the headings and the themes are reported as they were typed" {
  var outline = building.callbacks()
  outline.rename_heading(building.titled(outline, "Screen"), "Part 1234567890")
  tab = open_report(Work { outline, title: "From desk@example.com", themes: ["07700 900123"] })
  lines = report_text(tab).lines().map(line => Text(line.trim()))
  expect lines[0] == "From desk@example.com" and lines.has("2 Part 1234567890: 2 (33%)")
  expect lines.last() == "07700 900123: 1 note (Battery 1)"
}

test "the box outlasts a reload, reaches other tabs and travels in a copy" {
  tab = open_report(with_theme(building.callbacks()))
  beside = open_tab("/")
  beside.click("Report")
  tab.click(contacts_box)
  tab.reload()
  tab.click("Report")
  choose_from_menu(tab, "Save a copy")

  other = open_tab("/", browser: "home")
  open_copy(other, tab.downloads()[0].text())
  other.click("Report")
  for shown in [tab, beside, other] {
    expect not shown.is_checked(contacts_box) and shown.texts(css("blockquote"))[0] == with_phone
  }
}

// An older version of the page saved this, with no setting for the box.
const work_without_box =
  `{"outline":{"tree":{"headings":[[1,{"title":"Sound","depth":0}]],"order":[1],`
    + `"next_id":2},"notes":[[1,{"text":"Hiss, call 07700 900123","home":1,"is_starred":true}],`
    + `[2,{"text":"Too quiet","home":1,"is_starred":false}]],"kept_notes":[],"old_headings":[],`
    + `"next_id":3},"themes":[],"title":"","options":{"quotes_each":2,"is_largest_first":true,`
    + `"has_subheadings":true,"is_comparing":true}}`

test "the box is ticked for work or a copy that was saved before it was there" {
  tab = open_report(with_theme(building.callbacks()))
  tab.click(contacts_box)
  if each(true, false) {
    open_copy(tab, "\{\"what_customers_said\":{work_without_box}}")
    tab.click("Open")
  } else {
    tab.store(:unsent, "work", work_without_box)
    tab.reload()
  }

  tab.click("Report")
  expect tab.is_checked(contacts_box) and quoted(tab) == ["Too quiet"]
}

test "the box keeps its setting when a month closes, and alters no comparison" {
  set_time_limit(120s)
  is_ticked = each(true, false)
  tab = open_report(with_theme(building.callbacks()))
  if not is_ticked { tab.click(contacts_box) }
  close_month(tab)
  tab.click("Report")
  expect tab.is_checked(contacts_box) == is_ticked and beside_box(tab) == []
  expect report_text(tab).lines().has("1 Battery: 0 (0%), last month 4, down 4")

  tab.click("Sort")
  add_heading(tab, "Swelling", under: "Battery")
  paste_more(tab, ["Back is bulging", "Flat again"])
  tab.drag(note("Back is bulging"), heading("Swelling"))
  tab.drag(note("Flat again"), heading("Battery"))
  tab.click("Report")
  expect tab.texts(css(".line"))[..2] == [
    "1 Battery 2 100% last month 4, down 2 1 of these under no subheading Flat again",
    "1.1 Swelling 1 50% new heading Back is bulging",
  ]
  expect report_text(tab).lines()[4..8] == [
    "1 Battery: 2 (100%), last month 4, down 2",
    "    “Flat again”",
    "    1.1 Swelling: 1 (50%), new heading",
    "        “Back is bulging”",
  ]
}
