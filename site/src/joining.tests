// Pasting lines that quotation marks would join into one spreadsheet row.
import test_tabs { BrowserTab, css, open_tab }
import ./helpers { saved_texts }

with test_tabs

const together = "Keep these lines together"
const apart = "Every line is its own call"

const five_calls: List<Text> = [
  `"Worst thing I ever bought, she said`,
  "Won't charge",
  "No sound",
  `Dead pixels on the 55"`,
  "Late parcel",
]

const four_rows: List<Text> = [
  "Aiko\t\"Never again, she said",
  "Ben\tNo sound at all",
  "Cara\tCracked her 13\"",
  "Dev\tLate parcel",
]

fn open_form(lines: [Text]) -> BrowserTab {
  tab = open_tab("/")
  tab.paste("Call notes", lines.join("\n"))
  tab
}

fn awaits_answer(tab: BrowserTab) -> Bool {
  tab.is_visible(together)
    and not tab.is_checked(together)
    and not tab.is_checked(apart)
    and tab.is_disabled("Add notes")
}

test "calls between an unclosed quotation mark and an inch mark are only joined if one says so" {
  tab = open_form(five_calls)
  expect awaits_answer(tab)
  expect tab.texts(css(".joined li > div")) == five_calls[..4]
  if each(true, false) {
    tab.click(apart)
    tab.click("Add 5 notes")
    expect saved_texts(tab) == five_calls
  } else {
    tab.click(together)
    tab.click("Add 2 notes")
    expect saved_texts(tab) == [five_calls[..4].join("\n").replace("\"", ""), "Late parcel"]
  }
}

test "nothing is asked when a note is a line" {
  tab = open_form(five_calls)
  tab.type("A note is", "Each line")
  expect not tab.is_visible(together)
  tab.click("Add 5 notes")
  expect saved_texts(tab) == five_calls
}

test "rows that are kept apart take in no agent's name, and are known when pasted again" {
  tab = open_form(four_rows)
  tab.click(apart)
  tab.click("Add 4 notes")
  expect saved_texts(tab)
    == [`"Never again, she said`, "No sound at all", `Cracked her 13"`, "Late parcel"]

  tab.click("Paste notes")
  tab.paste("Call notes", four_rows.join("\n"))
  expect awaits_answer(tab)
  tab.click(apart)
  expect tab.is_visible("That leaves out 4 notes.")
  tab.click(together)
  expect tab.is_visible("That leaves out 1 note.")
}

test "ditto marks are asked about, though they'd make a blank row" {
  lines: List<Text> = ["Won't charge", `"`, `"`, "Screen dim"]
  tab = open_form(lines)
  expect awaits_answer(tab)
  tab.click(apart)
  tab.click("Add 4 notes")
  expect saved_texts(tab) == lines
}

test "a real cell keeps its line break" {
  tab = open_form(["Aiko\t\"Screen cracked.", `Wants a ""free"" repair."`, "Dev\tLate parcel"])
  tab.click(together)
  tab.click("Add 2 notes")
  expect saved_texts(tab) == ["Screen cracked.\nWants a \"free\" repair.", "Late parcel"]
}

test "marks that join no lines raise no question" {
  tab = open_form(["Aiko\t\"Wants a \"\"free\"\" repair.\"", "Dev\tDead pixels on the 55\""])
  expect not tab.is_visible(together)
  tab.click("Add 2 notes")
  expect saved_texts(tab) == [`Wants a "free" repair.`, `Dead pixels on the 55"`]
}

test "the answer is forgotten when the text is altered or the form is closed, and only then" {
  tab = open_form(["Flat"])
  tab.click("Add 1 note")
  tab.click("Paste notes")
  tab.paste("Call notes", four_rows.join("\n"))
  tab.click(apart)
  tab.click("Column 1")
  tab.click("The first row is column titles")
  tab.type("A note is", "Each line")
  tab.type("A note is", "Each spreadsheet row")
  expect tab.is_checked(apart) and tab.is_enabled("Add 3 notes")

  tab.press_in("Call notes", "s")
  expect awaits_answer(tab)
  tab.click(apart)
  tab.click("Cancel")
  tab.click("Paste notes")
  expect awaits_answer(tab)
}

test "the columns follow the answer, and a chosen one is kept until it has gone" {
  tab = open_form(["Aiko\t\"Flat by noon", "Dim\"\t17", "Dev\tLate parcel\t18"])
  expect tab.count(css(".column")) == 0
  tab.click(together)
  tab.click("Column 3")
  tab.press_in("Call notes", "s")
  tab.click(together)
  expect tab.is_checked("Column 3")

  tab.press_in("Call notes", "ctrl+a")
  tab.paste("Call notes", "Aiko\t\"Flat by noon\nDim\"\t17")
  tab.click(together)
  expect tab.is_checked("Column 3")
  tab.click(apart)
  expect tab.count(css(".column")) == 2 and tab.is_checked("Column 2")
}

test "lines are asked about though they'd be joined in a column that has no notes" {
  tab = open_form(["\"Al\tBattery flat by noon", "Bo\"\tNo sound at all", "Cy\tLate parcel"])
  tab.click(apart)
  tab.click("Add 3 notes")
  expect saved_texts(tab) == ["Battery flat by noon", "No sound at all", "Late parcel"]
}

test "each run of lines is shown by itself, and one answer covers them all" {
  tab = open_form([`"Flat`, `by noon"`, "Late parcel", `"Dim`, `outdoors"`])
  expect tab.texts(css("legend"))
    == ["Quotation marks would join these lines, in 2 places. Which is it?"]
  expect tab.texts(css(".joined li:last-child > div")) == [`"Dim`, `outdoors"`]
  tab.click(together)
  expect tab.is_enabled("Add 3 notes")
}
