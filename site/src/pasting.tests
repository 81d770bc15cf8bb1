// The paste form: cutting text into notes, choosing a column, and its two questions.
import random { Rng }
import test_tabs { BrowserTab, css, open_tab, role }
import ./helpers {
  change_unheard, counted, open_saved, open_with, save_heard, save_unheard, saved_texts, saved_work,
}
import ./rules/helpers as building
import ./rules/outline { Note, Outline }
import ./rules/repeats { Repeating }
import ./state/desk { Work }

with test_tabs

// Pastes into the first screen's form, and adds nothing yet.
fn open_form(lines: [Text]) -> BrowserTab {
  tab = open_tab("/")
  tab.paste("Call notes", lines.join("\n"))
  tab
}

// Pastes into the dialog that's used once there is some work, and adds nothing yet.
fn paste(tab: BrowserTab, lines: [Text]) {
  tab.click("Paste notes")
  tab.paste("Call notes", lines.join("\n"))
}

fn replace_text(tab: BrowserTab, text: Str) {
  tab.press_in("Call notes", "ctrl+a")
  tab.paste("Call notes", text)
  expect tab.value("Call notes") == text
}

fn first_note(tab: BrowserTab) -> Text { tab.texts(css(".first q")).join("") }

// Whether the question that has these two answers is being asked, and holds up the paste.
fn awaits_answer(tab: BrowserTab, one: Str, other: Str) -> Bool {
  tab.is_visible(one)
    and not tab.is_checked(one)
    and not tab.is_checked(other)
    and tab.is_disabled("Add notes")
}

// Lines and paragraphs.

test "pasted notes go on the pile, and are still there after a reload" {
  tab = open_tab("/")
  expect tab.is_disabled("Add notes")
  tab.type("Call notes", "Flat by noon\n\n  電池が熱い \nFlat by noon")
  tab.click("Add 3 notes")
  tab.reload()
  expect tab.texts(css(".pile .said")) == ["Flat by noon", "電池が熱い", "Flat by noon"]
  expect tab.texts(css(".pile h2")) == ["To sort 3"]
}

test "a paste that's closed by mistake is still there, and can be cut into paragraphs" {
  tab = open_with(["Flat"])
  tab.click("Paste notes")
  tab.type("Call notes", "Dim\nat night\n\nLoud")
  tab.press("escape")
  tab.click("Paste notes")
  expect tab.is_visible("Add 3 notes")
  tab.type("A note is", "Each paragraph")
  tab.click("Add 2 notes")
  expect tab.texts(css(".pile h2")) == ["To sort 3"]
}

// Choosing which column of a spreadsheet has the notes.

const titles_box = "The first row is column titles"

// A spreadsheet ends its last row with a line break too.
const log: List<Text> = [
  "Date\tNote\tOutcome",
  "2027-01-04\tWon't charge\tAdvised a reset, and logged the case",
  "2027-01-05\tNo sound\tSent a replacement under warranty\n",
]

test "another column can be chosen, and a row of titles names the columns" {
  tab = open_form(log)
  expect tab.is_visible("Add 3 notes") and tab.is_checked("Column 3")
  expect not tab.is_checked(titles_box)
  tab.click("Column 2")
  expect first_note(tab) == "Note"

  tab.click(titles_box)
  expect tab.texts(css(".column .name")) == ["Date", "Note", "Outcome"]
  expect tab.is_checked(role(:radio, "Note")) and first_note(tab) == "Won't charge"
  tab.click("Add 2 notes")
  expect tab.texts(css(".pile .said")) == ["Won't charge", "No sound"]
  tab.click("Undo")
  expect tab.is_visible("Paste this month's notes") and tab.is_disabled("Undo")
}

test "a row that's blank in the chosen column makes no note, and is owned up to" {
  tab = open_form([
    "Aurora Wireless Earbuds\t充電できない",
    "Aurora Wireless Earbuds\t",
    "HomeHub Mini\t音が途切れる",
  ])
  expect tab.is_visible("Add 3 notes") and tab.count(css(".blanks")) == 0
  tab.click("Column 2")
  expect tab.texts(css(".blanks")) == ["1 row is blank in this column, and makes no note."]
  tab.click("Add 2 notes")
  expect tab.texts(css(".pile .said")) == ["充電できない", "音が途切れる"]
}

test "each column has a sample, and the arrow keys choose among them" {
  tab = open_form(log)
  tab.press_in(titles_box, "space")
  expect tab.texts(css(".sample")) == [
    "2027-01-04 · 2027-01-05",
    "Won't charge · No sound",
    "Advised a reset, and logged the case · Sent a replacement under warranty",
  ]
  tab.press("tab")
  tab.press("up")
  expect tab.is_checked(role(:radio, "Note")) and first_note(tab) == "Won't charge"
}

test "titles don't count towards the wordiest, and don't move a column that was chosen" {
  is_chosen = each(true, false)
  tab = open_form(["Ticket number, as it was logged\t", "17\tDim"])
  expect tab.is_checked("Column 1")
  if is_chosen { tab.click("Column 1") }
  tab.click(titles_box)
  expect tab.texts(css(".column .name")) == ["Ticket number, as it was logged", "Column 2"]
  expect first_note(tab) == if is_chosen { "17" } else { "Dim" }
}

test "a chosen column outlasts changes to the text, until it has gone" {
  tab = open_form(["1\tFlat by noon\tAl"])
  tab.click("Column 3")
  replace_text(tab, "1\tFlat by noon\tAl\n2")
  replace_text(tab, "1\tFlat by noon\tAl\n2\tDim\tBo")
  expect tab.is_checked("Column 3") and first_note(tab) == "Al"
  replace_text(tab, "Flat by noon\t1")
  expect tab.is_checked("Column 1") and first_note(tab) == "Flat by noon"
  replace_text(tab, "Flat by noon\t1\tAl")
  expect tab.is_checked("Column 1")
}

test "choices that leave no notes can be taken back" {
  tab = open_form(["Flat\t\t17"])
  tab.click("Column 2")
  expect tab.is_disabled("Add notes") and tab.count(css(".blanks")) == 1
  tab.click("Column 1")
  tab.click(titles_box)
  expect tab.is_disabled("Add notes") and tab.count(css(".blanks")) == 0
  tab.click(titles_box)
  expect tab.is_enabled("Add 1 note")
}

test "the titles and the column only apply to rows, and one column needs no list" {
  tab = open_form(log)
  tab.click("Column 1")
  tab.click(titles_box)
  tab.type("A note is", "Each line")
  expect tab.is_visible("Add 3 notes") and first_note(tab).ends_with("Outcome")
  expect not tab.is_visible(titles_box) and tab.count(css(".column")) == 0

  tab.type("Call notes", "")
  tab.paste("Call notes", "Note\nDim")
  tab.type("A note is", "Each spreadsheet row")
  tab.click(titles_box)
  expect tab.count(css(".column")) == 0 and first_note(tab) == "Dim"
}

test "the question about repeats follows the choices, and the next paste starts afresh" {
  tab = open_with(["Note"])
  paste(tab, log)
  expect tab.is_enabled("Add 3 notes")
  tab.click("Column 2")
  expect tab.is_visible("That leaves out 1 note.") and tab.is_disabled("Add notes")
  tab.click(titles_box)
  expect not tab.is_visible("These are all new calls")
  tab.click("Add 2 notes")

  paste(tab, log)
  expect tab.is_checked("Column 3") and not tab.is_checked(titles_box)
}

test "the choices are kept when another tab's notes take the first screen away" {
  tab = open_form(log)
  tab.click("Column 2")
  tab.click(titles_box)
  var theirs = Work {}
  theirs.outline.add_note("No sound")
  save_unheard(tab, theirs)
  tab.click("Add 2 notes")
  tab.click("I've pasted some of these before")
  tab.click("Add 1 note")
  expect tab.texts(css(".pile .said")) == ["No sound", "Won't charge"]
}

test "a wide spreadsheet's form fits a phone" {
  tab = open_with(["Flat"])
  tab.resize(360, 740)
  tab.click("Paste notes")
  tab.paste("Call notes", "{"A long title of a column\t".repeat(20)}\n{"Flat\t".repeat(20)}")
  tab.click(titles_box)
  expect not tab.overflows_horizontally(css("dialog"))
}

fn is_in_window(tab: BrowserTab, target: Str, height: F64 = 680.0) -> Bool {
  box = tab.bounding_box(target)

  // A dialog stops short of the window's edge.
  box.y >= 0.0 and box.y + box.height <= height - 15.0
}

test "Add and Cancel stay in view with 16 columns, and each column can be reached" {
  set_time_limit(120s)
  is_first_screen = each(true, false)
  tab = if is_first_screen { open_tab("/") } else { open_with(["Flat by noon"]) }
  tab.resize(1280, 680)
  if not is_first_screen { tab.click("Paste notes") }
  start = "17\t".repeat(15)
  tab.paste("Call notes", "{start}\n{"{start}Flat by noon\n".repeat(30)}")
  expect tab.count(css(".column")) == 16
  expect is_in_window(tab, css("footer .primary")) and is_in_window(tab, css(".blanks"))
  if not is_first_screen {
    expect is_in_window(tab, "Cancel") and is_in_window(tab, "These are all new calls")
  }

  tab.focus("Column 1")
  for number in 2..=16 {
    tab.press("down")
    (column, list) = (tab.bounding_box("Column {number}"), tab.bounding_box(css(".choices")))
    expect tab.is_checked("Column {number}") and list.y <= column.y < list.y + list.height
    expect is_in_window(tab, css("footer .primary"))
  }

  // The browser's own bars may take some of the window.
  tab.resize(1280, 500)
  expect is_in_window(tab, css("footer .primary"), height: 500.0)
}

// The cases are drawn here, in one tab, since opening Chromium for each would take minutes.
test "any column of any spreadsheet can be taken, and gives just its own cells" {
  set_time_limit(180s)
  var rng = random.new(1)
  tab = open_with(["Flat"])
  for round in 0..24 {
    (width, height, has_titles) = (rng.between(2, 4), rng.between(2, 5), round % 2 == 0)

    // No two cells are alike, except blank ones, and no row is all blank.
    rows = List.filled_by(height, y => List.filled_by(width, x => {
      is_blank = x != y % width and rng.chance(0.5)
      if is_blank { Text("") } else { "{round}.{y}.{x}{" word".repeat(rng.below(4))}" }
    }))

    chosen = rng.below(width)
    cells = rows[if has_titles { 1 } else { 0 }..].map(row => row[chosen])
    (notes, blanks) = (cells.filter(cell => cell != ""), cells.count(cell => cell == ""))

    before = saved_texts(tab)
    paste(tab, rows.map(row => row.join("\t")))
    tab.type("A note is", "Each spreadsheet row")
    expect tab.count(css(".column")) == width and not tab.is_checked(titles_box)
    tab.click(css(".column:nth-of-type({chosen + 1}) input"))
    if has_titles { tab.click(titles_box) }

    expect first_note(tab) == (notes.first() else "")
    expect tab.texts(css(".blanks")).map(text => text.cut(' ').0.to_int())
      == if blanks == 0 { [] } else { [some(blanks)] }
    if notes.is_empty() {
      expect tab.is_disabled("Add notes")
      tab.type("Call notes", "")
      tab.click("Cancel")
    } else {
      tab.click("Add {notes.size.with_noun("note", "notes")}")
    }

    expect saved_texts(tab) == before + notes
  }
}

// The question about lines that quotation marks would join into one row.

const together = "Keep these lines together"
const apart = "Every line is its own call"

const five_calls: List<Text> = [
  `"Worst thing I ever bought, she said`,
  "Won't charge",
  "No sound",
  `Dead pixels on the 55"`,
  "Late parcel",
]

const four_rows: List<Text> = [
  "Aiko\t\"Never again, she said",
  "Ben\tNo sound at all",
  "Cara\tCracked her 13\"",
  "Dev\tLate parcel",
]

test "calls between an unclosed quotation mark and an inch mark are only joined if one says so" {
  tab = open_form(five_calls)
  expect awaits_answer(tab, together, apart)
  expect tab.texts(css(".joined li > div")) == five_calls[..4]
  if each(true, false) {
    tab.click(apart)
    tab.click("Add 5 notes")
    expect saved_texts(tab) == five_calls
  } else {
    tab.click(together)
    tab.click("Add 2 notes")
    expect saved_texts(tab) == [five_calls[..4].join("\n").replace("\"", ""), "Late parcel"]
  }
}

test "nothing is asked when a note is a line" {
  tab = open_form(five_calls)
  tab.type("A note is", "Each line")
  expect not tab.is_visible(together)
  tab.click("Add 5 notes")
  expect saved_texts(tab) == five_calls
}

test "rows that are kept apart take in no agent's name, and are known when pasted again" {
  tab = open_form(four_rows)
  tab.click(apart)
  tab.click("Add 4 notes")
  expect saved_texts(tab)
    == [`"Never again, she said`, "No sound at all", `Cracked her 13"`, "Late parcel"]

  paste(tab, four_rows)
  expect awaits_answer(tab, together, apart)
  tab.click(apart)
  expect tab.is_visible("That leaves out 4 notes.")
  tab.click(together)
  expect tab.is_visible("That leaves out 1 note.")
}

test "ditto marks are asked about, though they'd make a blank row" {
  lines: List<Text> = ["Won't charge", `"`, `"`, "Screen dim"]
  tab = open_form(lines)
  expect awaits_answer(tab, together, apart)
  tab.click(apart)
  tab.click("Add 4 notes")
  expect saved_texts(tab) == lines
}

test "a real cell keeps its line break" {
  tab = open_form(["Aiko\t\"Screen cracked.", `Wants a ""free"" repair."`, "Dev\tLate parcel"])
  tab.click(together)
  tab.click("Add 2 notes")
  expect saved_texts(tab) == ["Screen cracked.\nWants a \"free\" repair.", "Late parcel"]
}

test "marks that join no lines raise no question" {
  tab = open_form(["Aiko\t\"Wants a \"\"free\"\" repair.\"", "Dev\tDead pixels on the 55\""])
  expect not tab.is_visible(together)
  tab.click("Add 2 notes")
  expect saved_texts(tab) == [`Wants a "free" repair.`, `Dead pixels on the 55"`]
}

test "the answer about lines is forgotten when the text is altered or the form is closed, and only then" {
  tab = open_form(["Flat"])
  tab.click("Add 1 note")
  paste(tab, four_rows)
  tab.click(apart)
  tab.click("Column 1")
  tab.click("The first row is column titles")
  tab.type("A note is", "Each line")
  tab.type("A note is", "Each spreadsheet row")
  expect tab.is_checked(apart) and tab.is_enabled("Add 3 notes")

  tab.press_in("Call notes", "s")
  expect awaits_answer(tab, together, apart)
  tab.click(apart)
  tab.click("Cancel")
  tab.click("Paste notes")
  expect awaits_answer(tab, together, apart)
}

test "the columns follow the answer about lines, and a chosen one is kept until it has gone" {
  tab = open_form(["Aiko\t\"Flat by noon", "Dim\"\t17", "Dev\tLate parcel\t18"])
  expect tab.count(css(".column")) == 0
  tab.click(together)
  tab.click("Column 3")
  tab.press_in("Call notes", "s")
  tab.click(together)
  expect tab.is_checked("Column 3")

  replace_text(tab, "Aiko\t\"Flat by noon\nDim\"\t17")
  tab.click(together)
  expect tab.is_checked("Column 3")
  tab.click(apart)
  expect tab.count(css(".column")) == 2 and tab.is_checked("Column 2")
}

test "lines are asked about though they'd be joined in a column that has no notes" {
  tab = open_form(["\"Al\tBattery flat by noon", "Bo\"\tNo sound at all", "Cy\tLate parcel"])
  tab.click(apart)
  tab.click("Add 3 notes")
  expect saved_texts(tab) == ["Battery flat by noon", "No sound at all", "Late parcel"]
}

test "each run of lines is shown by itself, and one answer covers them all" {
  tab = open_form([`"Flat`, `by noon"`, "Late parcel", `"Dim`, `outdoors"`])
  expect tab.texts(css("legend"))
    == ["Quotation marks would join these lines, in 2 places. Which is it?"]
  expect tab.texts(css(".joined li:last-child > div")) == [`"Dim`, `outdoors"`]
  tab.click(together)
  expect tab.is_enabled("Add 3 notes")
}

// The question about notes that have the same words as some that are there.

const all_new = "These are all new calls"
const pasted_before = "I've pasted some of these before"

fn open_three_calls() -> BrowserTab {
  var outline = Outline()
  battery = building.add_heading(edit outline, "Battery")
  building.file_under(edit outline, battery, ["Won't charge", "Won't charge"])
  outline.add_note("Screen dim")
  open_saved(Work { outline })
}

test "notes that are pasted again are left out or added, as the person says" {
  tab = open_with(["Flat", "Dim"])
  tab.click("Paste notes")
  tab.type("Call notes", "Flat\nDim")
  tab.click(pasted_before)
  expect tab.is_disabled("Add 0 notes")
  tab.click(all_new)
  tab.click("Add 2 notes")
  expect tab.texts(css(".pile .said")) == ["Flat", "Dim", "Flat", "Dim"]
}

test "the month so far is matched one for one with the notes that are there" {
  tab = open_three_calls()
  paste(tab, ["Won't charge", "Won't charge", "Screen dim", "Won't charge", "Late parcel"])
  expect awaits_answer(tab, all_new, pasted_before)
  tab.click(pasted_before)
  expect tab.is_visible("That leaves out 3 notes.")
  tab.click("Add 2 notes")
  expect saved_texts(tab)
    == ["Won't charge", "Won't charge", "Screen dim", "Won't charge", "Late parcel"]
  expect tab.is_visible("2 of 5 sorted") and counted(tab) == ["Battery 2"]
}

test "new calls are all added, and the next paste is asked about again" {
  tab = open_three_calls()
  paste(tab, ["Won't charge", "Late parcel"])
  tab.click(all_new)
  tab.click("Add 2 notes")
  expect saved_texts(tab)
    == ["Won't charge", "Won't charge", "Screen dim", "Won't charge", "Late parcel"]

  paste(tab, ["Late parcel"])
  expect awaits_answer(tab, all_new, pasted_before)
  tab.click(pasted_before)
  expect tab.is_visible("That leaves out 1 note.") and tab.is_disabled("Add 0 notes")
}

test "notes that only match each other, or differ in case, raise no question" {
  tab = open_three_calls()
  paste(tab, ["won't charge", "won't charge"])
  expect tab.count(role(:radio)) == 0
  tab.click("Add 2 notes")
  expect saved_texts(tab)[3..] == ["won't charge", "won't charge"]
}

test "a tab that hadn't heard of a repeat adds nothing, keeps the text and asks" {
  is_first_screen = each(true, false)
  tab = if is_first_screen { open_tab("/") } else { open_with(["Flat"]) }
  if not is_first_screen { tab.click("Paste notes") }
  tab.paste("Call notes", "Late parcel")
  expect tab.count(role(:radio)) == 0

  var theirs = if is_first_screen { Work {} } else { saved_work(tab) }
  theirs.outline.add_note("Late parcel")
  save_unheard(tab, theirs)
  tab.click("Add 1 note")
  expect saved_work(tab) == theirs
  expect tab.value("Call notes") == "Late parcel" and awaits_answer(tab, all_new, pasted_before)

  tab.click(all_new)
  tab.click("Add 1 note")
  expect saved_texts(tab).count(text => text == "Late parcel") == 2
}

test "a tab that was asleep can leave out the notes that another tab has pasted already" {
  tab = open_with(["Flat"])
  change_unheard(tab, outline => { outline.add_note("Dim") })
  tab.click("Paste notes")
  tab.type("Call notes", "Dim\nLoud")
  tab.click("Add 2 notes")
  tab.click(pasted_before)
  tab.click("Add 1 note")
  expect tab.texts(css(".pile .said")) == ["Flat", "Dim", "Loud"]
}

test "a tab that was asleep leaves out no more than it said that it would" {
  tab = open_three_calls()
  paste(tab, ["Screen dim", "Late parcel", "No sound"])
  tab.click(pasted_before)
  change_unheard(tab, outline => { outline.add_note("Late parcel") })
  tab.click("Add 2 notes")
  expect saved_texts(tab).size == 4 and tab.is_visible("That leaves out 2 notes.")
  tab.click("Add 1 note")
  expect saved_texts(tab)[3..] == ["Late parcel", "No sound"]
}

test "the answer about repeats isn't kept for other text, or once the form has been closed" {
  tab = open_three_calls()
  paste(tab, ["Screen dim"])
  tab.press_in(pasted_before, "space")
  expect tab.is_checked(pasted_before)
  if each(true, false) {
    replace_text(tab, "Won't charge")
  } else {
    tab.click("Cancel")
    tab.click("Paste notes")
  }

  expect awaits_answer(tab, all_new, pasted_before)
}

test "a reload keeps the text, and forgets the titles and both answers" {
  rows: List<Text> = [
    "Agent\tNote",
    "Aiko\t\"Never again",
    "Cara\tCracked her 13\"",
    "Dev\tLate parcel",
  ]
  choices = [apart, titles_box, pasted_before]
  tab = open_with(["Late parcel"])
  paste(tab, rows)
  for choice in choices { tab.click(choice) }
  expect tab.is_enabled("Add 2 notes")

  tab.reload()
  tab.click("Paste notes")
  expect tab.value("Call notes") == rows.join("\n") and awaits_answer(tab, together, apart)
  expect tab.count(css("dialog input:checked")) == 0
  for choice in choices {
    expect not tab.is_checked(choice)
    tab.click(choice)
  }

  tab.click("Add 2 notes")
  expect saved_texts(tab) == ["Late parcel", `"Never again`, `Cracked her 13"`]
}

// With so few wordings, calls often have the same one.
fn draw_calls(edit rng: Rng) -> List<Text> {
  List.filled_by(rng.between(1, 5), _ => Text(["Flat", "Dim", "Loud"][rng.below(3)]))
}

fn draw_month(edit rng: Rng) -> Outline {
  var outline = Outline()
  battery = building.add_heading(edit outline, "Battery")
  for text in draw_calls(edit rng) {
    id = outline.add_note(text)
    if rng.chance(0.5) { outline.place([id], battery) }
    outline.set_starred(id, rng.chance(0.5))
  }

  outline
}

// The cases are drawn here, in one tab, since opening Chromium for each would take minutes.
test "any paste adds just the calls that the answer says, and leaves the notes that are there" {
  set_time_limit(180s)
  var rng = random.new(1)
  tab = open_three_calls()
  for round in 0..30 {
    (outline, calls, answer) =
      (draw_month(edit rng), draw_calls(edit rng), Repeating.all[round % 2])
    there = outline.notes.values()
    save_heard(tab, Work { outline })
    paste(tab, calls)
    is_asked = there.any(note => calls.has(note.text))
    expect awaits_answer(tab, all_new, pasted_before) == is_asked
    if is_asked { tab.click(answer.label) }

    var expected = copy calls
    if answer == :pasted_before {
      // Each note that's there crosses off the first that's like it.
      for note in there {
        if expected.find(note.text) is some(at) { expected.remove(at) }
      }
    }

    if expected.is_empty() {
      expect tab.is_disabled("Add 0 notes")
      tab.type("Call notes", "")
      tab.click("Cancel")
    } else {
      tab.click("Add {expected.size.with_noun("note", "notes")}")
    }

    expect saved_work(tab).outline.notes.values() == there + expected.map(text => Note { text })
  }
}
