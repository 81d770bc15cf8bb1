// Choosing which column of a pasted spreadsheet has the notes.
import test_tabs { BrowserTab, css, open_tab, role }

with test_tabs

const titles_box = "The first row is column titles"

const log = "Date\tNote\tOutcome\n"
  + "2027-01-04\tWon't charge\tAdvised a reset, and logged the case\n"
  + "2027-01-05\tNo sound\tSent a replacement under warranty\n"

fn open_form(pasted: Str) -> BrowserTab {
  tab = open_tab("/")
  tab.paste("Call notes", pasted)
  tab
}

fn first_note(tab: BrowserTab) -> Text { tab.texts(css(".first q")).join("") }

test "another column can be chosen, and a row of titles names the columns" {
  tab = open_form(log)
  expect tab.is_visible("Add 3 notes") and tab.is_checked("Column 3")
  expect not tab.is_checked(titles_box)
  tab.click("Column 2")
  expect first_note(tab) == "Note"

  tab.click(titles_box)
  expect tab.texts(css(".column .name")) == ["Date", "Note", "Outcome"]
  expect tab.is_checked(role(:radio, "Note")) and first_note(tab) == "Won't charge"
  tab.click("Add 2 notes")
  expect tab.texts(css(".pile .said")) == ["Won't charge", "No sound"]
  tab.click("Undo")
  expect tab.is_visible("Paste this month's notes") and tab.is_disabled("Undo")
}

test "a row that's blank in the chosen column makes no note, and is owned up to" {
  tab = open_form(
    "Aurora Wireless Earbuds\t充電できない\nAurora Wireless Earbuds\t\nHomeHub Mini\t音が途切れる"
  )
  expect tab.is_visible("Add 3 notes") and tab.count(css(".blanks")) == 0
  tab.click("Column 2")
  expect tab.texts(css(".blanks")) == ["1 row is blank in this column, and makes no note."]
  tab.click("Add 2 notes")
  expect tab.texts(css(".pile .said")) == ["充電できない", "音が途切れる"]
}
