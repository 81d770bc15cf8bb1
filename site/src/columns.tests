// Choosing which column of a pasted spreadsheet has the notes.
import random
import test_tabs { BrowserTab, css, open_tab, role }
import ./helpers { open_with, save_unheard, saved_texts }
import ./state/desk { Work }

with test_tabs

const titles_box = "The first row is column titles"

const log = "Date\tNote\tOutcome\n"
  + "2027-01-04\tWon't charge\tAdvised a reset, and logged the case\n"
  + "2027-01-05\tNo sound\tSent a replacement under warranty\n"

fn open_form(pasted: Str) -> BrowserTab {
  tab = open_tab("/")
  tab.paste("Call notes", pasted)
  tab
}

fn first_note(tab: BrowserTab) -> Text { tab.texts(css(".first q")).join("") }

test "another column can be chosen, and a row of titles names the columns" {
  tab = open_form(log)
  expect tab.is_visible("Add 3 notes") and tab.is_checked("Column 3")
  expect not tab.is_checked(titles_box)
  tab.click("Column 2")
  expect first_note(tab) == "Note"

  tab.click(titles_box)
  expect tab.texts(css(".column .name")) == ["Date", "Note", "Outcome"]
  expect tab.is_checked(role(:radio, "Note")) and first_note(tab) == "Won't charge"
  tab.click("Add 2 notes")
  expect tab.texts(css(".pile .said")) == ["Won't charge", "No sound"]
  tab.click("Undo")
  expect tab.is_visible("Paste this month's notes") and tab.is_disabled("Undo")
}

test "a row that's blank in the chosen column makes no note, and is owned up to" {
  tab = open_form(
    "Aurora Wireless Earbuds\t充電できない\nAurora Wireless Earbuds\t\nHomeHub Mini\t音が途切れる"
  )
  expect tab.is_visible("Add 3 notes") and tab.count(css(".blanks")) == 0
  tab.click("Column 2")
  expect tab.texts(css(".blanks")) == ["1 row is blank in this column, and makes no note."]
  tab.click("Add 2 notes")
  expect tab.texts(css(".pile .said")) == ["充電できない", "音が途切れる"]
}

test "each column has a sample, and the arrow keys choose among them" {
  tab = open_form(log)
  tab.press_in(titles_box, "space")
  expect tab.texts(css(".sample")) == [
    "2027-01-04 · 2027-01-05",
    "Won't charge · No sound",
    "Advised a reset, and logged the case · Sent a replacement under warranty",
  ]
  tab.press("tab")
  tab.press("up")
  expect tab.is_checked(role(:radio, "Note")) and first_note(tab) == "Won't charge"
}

test "titles don't count towards the wordiest, and don't move a column that was chosen" {
  is_chosen = each(true, false)
  tab = open_form("Ticket number, as it was logged\t\n17\tDim")
  expect tab.is_checked("Column 1")
  if is_chosen { tab.click("Column 1") }
  tab.click(titles_box)
  expect tab.texts(css(".column .name")) == ["Ticket number, as it was logged", "Column 2"]
  expect first_note(tab) == if is_chosen { "17" } else { "Dim" }
}

fn replace_text(tab: BrowserTab, text: Str) {
  tab.press_in("Call notes", "ctrl+a")
  tab.paste("Call notes", text)
  expect tab.value("Call notes") == text
}

test "a chosen column outlasts changes to the text, until it has gone" {
  tab = open_form("1\tFlat by noon\tAl")
  tab.click("Column 3")
  replace_text(tab, "1\tFlat by noon\tAl\n2")
  replace_text(tab, "1\tFlat by noon\tAl\n2\tDim\tBo")
  expect tab.is_checked("Column 3") and first_note(tab) == "Al"
  replace_text(tab, "Flat by noon\t1")
  expect tab.is_checked("Column 1") and first_note(tab) == "Flat by noon"
  replace_text(tab, "Flat by noon\t1\tAl")
  expect tab.is_checked("Column 1")
}

test "choices that leave no notes can be taken back" {
  tab = open_form("Flat\t\t17")
  tab.click("Column 2")
  expect tab.is_disabled("Add notes") and tab.count(css(".blanks")) == 1
  tab.click("Column 1")
  tab.click(titles_box)
  expect tab.is_disabled("Add notes") and tab.count(css(".blanks")) == 0
  tab.click(titles_box)
  expect tab.is_enabled("Add 1 note")
}

test "the titles and the column only apply to rows, and one column needs no list" {
  tab = open_form(log)
  tab.click("Column 1")
  tab.click(titles_box)
  tab.type("A note is", "Each line")
  expect tab.is_visible("Add 3 notes") and first_note(tab).ends_with("Outcome")
  expect not tab.is_visible(titles_box) and tab.count(css(".column")) == 0

  tab.type("Call notes", "")
  tab.paste("Call notes", "Note\nDim")
  tab.type("A note is", "Each spreadsheet row")
  tab.click(titles_box)
  expect tab.count(css(".column")) == 0 and first_note(tab) == "Dim"
}

test "the question about repeats follows the choices, and the next paste starts afresh" {
  tab = open_with(["Note"])
  tab.click("Paste notes")
  tab.paste("Call notes", log)
  expect tab.is_enabled("Add 3 notes")
  tab.click("Column 2")
  expect tab.is_visible("That leaves out 1 note.") and tab.is_disabled("Add notes")
  tab.click(titles_box)
  expect not tab.is_visible("These are all new calls")
  tab.click("Add 2 notes")

  tab.click("Paste notes")
  tab.paste("Call notes", log)
  expect tab.is_checked("Column 3") and not tab.is_checked(titles_box)
}

test "the choices are kept when another tab's notes take the first screen away" {
  tab = open_form(log)
  tab.click("Column 2")
  tab.click(titles_box)
  var theirs = Work {}
  theirs.outline.add_note("No sound")
  save_unheard(tab, theirs)
  tab.click("Add 2 notes")
  tab.click("I've pasted some of these before")
  tab.click("Add 1 note")
  expect tab.texts(css(".pile .said")) == ["No sound", "Won't charge"]
}

test "a wide spreadsheet's form fits a phone" {
  tab = open_with(["Flat"])
  tab.resize(360, 740)
  tab.click("Paste notes")
  tab.paste("Call notes", "{"A long title of a column\t".repeat(20)}\n{"Flat\t".repeat(20)}")
  tab.click(titles_box)
  expect not tab.overflows_horizontally(css("dialog"))
}

fn is_in_window(tab: BrowserTab, target: Str, height: F64 = 680.0) -> Bool {
  box = tab.bounding_box(target)

  // A dialog stops short of the window's edge.
  box.y >= 0.0 and box.y + box.height <= height - 15.0
}

test "Add and Cancel stay in view with 16 columns, and each column can be reached" {
  set_time_limit(120s)
  is_first_screen = each(true, false)
  tab = if is_first_screen { open_tab("/") } else { open_with(["Flat by noon"]) }
  tab.resize(1280, 680)
  if not is_first_screen { tab.click("Paste notes") }
  start = "17\t".repeat(15)
  tab.paste("Call notes", "{start}\n{"{start}Flat by noon\n".repeat(30)}")
  expect tab.count(css(".column")) == 16
  expect is_in_window(tab, css("footer .primary")) and is_in_window(tab, css(".blanks"))
  if not is_first_screen {
    expect is_in_window(tab, "Cancel") and is_in_window(tab, "These are all new calls")
  }

  tab.focus("Column 1")
  for number in 2..=16 {
    tab.press("down")
    (column, list) = (tab.bounding_box("Column {number}"), tab.bounding_box(css(".choices")))
    expect tab.is_checked("Column {number}") and list.y <= column.y < list.y + list.height
    expect is_in_window(tab, css("footer .primary"))
  }

  // The browser's own bars may take some of the window.
  tab.resize(1280, 500)
  expect is_in_window(tab, css("footer .primary"), height: 500.0)
}

// The cases are drawn here, in one tab, since opening Chromium for each would take minutes.
test "any column of any spreadsheet can be taken, and gives just its own cells" {
  set_time_limit(180s)
  var rng = random.new(1)
  tab = open_with(["Flat"])
  for round in 0..24 {
    (width, height, has_titles) = (rng.between(2, 4), rng.between(2, 5), round % 2 == 0)

    // No two cells are alike, except blank ones, and no row is all blank.
    rows = List.filled_by(height, y => List.filled_by(width, x => {
      is_blank = x != y % width and rng.chance(0.5)
      if is_blank { Text("") } else { "{round}.{y}.{x}{" word".repeat(rng.below(4))}" }
    }))

    chosen = rng.below(width)
    cells = rows[if has_titles { 1 } else { 0 }..].map(row => row[chosen])
    (notes, blanks) = (cells.filter(cell => cell != ""), cells.count(cell => cell == ""))

    before = saved_texts(tab)
    tab.click("Paste notes")
    tab.paste("Call notes", rows.map(row => row.join("\t")).join("\n"))
    tab.type("A note is", "Each spreadsheet row")
    expect tab.count(css(".column")) == width and not tab.is_checked(titles_box)
    tab.click(css(".column:nth-of-type({chosen + 1}) input"))
    if has_titles { tab.click(titles_box) }

    expect first_note(tab) == (notes.first() else "")
    expect tab.texts(css(".blanks")).map(text => text.cut(' ').0.to_int())
      == if blanks == 0 { [] } else { [some(blanks)] }
    if notes.is_empty() {
      expect tab.is_disabled("Add notes")
      tab.type("Call notes", "")
      tab.click("Cancel")
    } else {
      tab.click("Add {notes.size.with_noun("note", "notes")}")
    }

    expect saved_texts(tab) == before + notes
  }
}
