// Choosing which column of a pasted spreadsheet has the notes.
import random
import test_tabs { BrowserTab, css, open_tab, role }
import ./helpers { open_with, saved_work }

with test_tabs

const titles_box = "The first row is column titles"

const log = "Date\tNote\tOutcome\n"
  + "2027-01-04\tWon't charge\tAdvised a reset, and logged the case\n"
  + "2027-01-05\tNo sound\tSent a replacement under warranty\n"

fn open_form(pasted: Str) -> BrowserTab {
  tab = open_tab("/")
  tab.paste("Call notes", pasted)
  tab
}

fn first_note(tab: BrowserTab) -> Text { tab.texts(css(".first q")).join("") }

test "another column can be chosen, and a row of titles names the columns" {
  tab = open_form(log)
  expect tab.is_visible("Add 3 notes") and tab.is_checked("Column 3")
  expect not tab.is_checked(titles_box)
  tab.click("Column 2")
  expect first_note(tab) == "Note"

  tab.click(titles_box)
  expect tab.texts(css(".column .name")) == ["Date", "Note", "Outcome"]
  expect tab.is_checked(role(:radio, "Note")) and first_note(tab) == "Won't charge"
  tab.click("Add 2 notes")
  expect tab.texts(css(".pile .said")) == ["Won't charge", "No sound"]
  tab.click("Undo")
  expect tab.is_visible("Paste this month's notes") and tab.is_disabled("Undo")
}

test "a row that's blank in the chosen column makes no note, and is owned up to" {
  tab = open_form(
    "Aurora Wireless Earbuds\t充電できない\nAurora Wireless Earbuds\t\nHomeHub Mini\t音が途切れる"
  )
  expect tab.is_visible("Add 3 notes") and tab.count(css(".blanks")) == 0
  tab.click("Column 2")
  expect tab.texts(css(".blanks")) == ["1 row is blank in this column, and makes no note."]
  tab.click("Add 2 notes")
  expect tab.texts(css(".pile .said")) == ["充電できない", "音が途切れる"]
}

// The cases are drawn here, in one tab, since opening Chromium for each would take minutes.
test "any column of any spreadsheet can be taken, and gives just its own cells" {
  set_time_limit(180s)
  var rng = random.new(1)
  tab = open_with(["Flat"])
  for round in 0..24 {
    (width, height, has_titles) = (rng.between(2, 4), rng.between(2, 5), round % 2 == 0)

    // No two cells are alike, except blank ones, and no row is all blank.
    rows = List.filled_by(height, y => List.filled_by(width, x => {
      is_blank = x != y % width and rng.chance(0.3)
      if is_blank { Text("") } else { "{round}.{y}.{x}{" word".repeat(rng.below(4))}" }
    }))

    chosen = rng.below(width)
    cells = rows[if has_titles { 1 } else { 0 }..].map(row => row[chosen])
    (notes, blanks) = (cells.filter(cell => cell != ""), cells.count(cell => cell == ""))

    before = saved_work(tab).outline.notes.map((_, note) => note.text)
    tab.click("Paste notes")
    tab.paste("Call notes", rows.map(row => row.join("\t")).join("\n"))
    tab.type("A note is", "Each spreadsheet row")
    expect tab.count(css(".column")) == width and not tab.is_checked(titles_box)
    tab.click(css(".column:nth-of-type({chosen + 1}) input"))
    if has_titles { tab.click(titles_box) }

    expect first_note(tab) == (notes.first() else "")
    expect tab.texts(css(".blanks")).map(text => text.cut(' ').0.to_int())
      == if blanks == 0 { [] } else { [some(blanks)] }
    if notes.is_empty() {
      expect tab.is_disabled("Add notes")
      tab.type("Call notes", "")
      tab.click("Cancel")
    } else {
      tab.click("Add {notes.size.with_noun("note", "notes")}")
    }

    expect saved_work(tab).outline.notes.map((_, note) => note.text) == before + notes
  }
}
