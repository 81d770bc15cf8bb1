// Pasting notes that have the same words as notes that are there already.
import random { Rng }
import test_tabs { BrowserTab, css, open_tab, role }
import ./helpers {
  change_unheard, counted, open_saved, open_with, save_heard, save_unheard, saved_texts, saved_work,
}
import ./rules/helpers as building
import ./rules/outline { Note, Outline }
import ./rules/repeats { Answer }
import ./state/desk { Work }

with test_tabs

const all_new = "These are all new calls"
const pasted_before = "I've pasted some of these before"

fn open_three() -> BrowserTab {
  var outline = Outline()
  battery = building.add_heading(edit outline, "Battery")
  building.file_under(edit outline, battery, ["Won't charge", "Won't charge"])
  outline.add_note("Screen dim")
  open_saved(Work { outline })
}

fn paste(tab: BrowserTab, lines: [Text]) {
  tab.click("Paste notes")
  tab.paste("Call notes", lines.join("\n"))
}

fn awaits_answer(tab: BrowserTab) -> Bool {
  tab.is_visible(all_new)
    and not tab.is_checked(all_new)
    and not tab.is_checked(pasted_before)
    and tab.is_disabled("Add notes")
}

test "the month so far is matched one for one with the notes that are there" {
  tab = open_three()
  paste(tab, ["Won't charge", "Won't charge", "Screen dim", "Won't charge", "Late parcel"])
  expect awaits_answer(tab)
  tab.click(pasted_before)
  expect tab.is_visible("That leaves out 3 notes.")
  tab.click("Add 2 notes")
  expect saved_texts(tab)
    == ["Won't charge", "Won't charge", "Screen dim", "Won't charge", "Late parcel"]
  expect tab.is_visible("2 of 5 sorted") and counted(tab) == ["Battery 2"]
}

test "new calls are all added, and the next paste is asked about again" {
  tab = open_three()
  paste(tab, ["Won't charge", "Late parcel"])
  tab.click(all_new)
  tab.click("Add 2 notes")
  expect saved_texts(tab)
    == ["Won't charge", "Won't charge", "Screen dim", "Won't charge", "Late parcel"]

  paste(tab, ["Late parcel"])
  expect awaits_answer(tab)
  tab.click(pasted_before)
  expect tab.is_visible("That leaves out 1 note.") and tab.is_disabled("Add 0 notes")
}

test "notes that only match each other, or differ in case, raise no question" {
  tab = open_three()
  paste(tab, ["won't charge", "won't charge"])
  expect tab.count(role(:radio)) == 0
  tab.click("Add 2 notes")
  expect saved_texts(tab)[3..] == ["won't charge", "won't charge"]
}

test "a tab that hadn't heard of a repeat adds nothing, keeps the text and asks" {
  is_first_screen = each(true, false)
  tab = if is_first_screen { open_tab("/") } else { open_with(["Flat"]) }
  if not is_first_screen { tab.click("Paste notes") }
  tab.paste("Call notes", "Late parcel")
  expect tab.count(role(:radio)) == 0

  var theirs = if is_first_screen { Work {} } else { saved_work(tab) }
  theirs.outline.add_note("Late parcel")
  save_unheard(tab, theirs)
  tab.click("Add 1 note")
  expect saved_work(tab) == theirs
  expect tab.value("Call notes") == "Late parcel" and awaits_answer(tab)

  tab.click(all_new)
  tab.click("Add 1 note")
  expect saved_texts(tab).count(text => text == "Late parcel") == 2
}

test "a tab that was asleep leaves out no more than it said that it would" {
  tab = open_three()
  paste(tab, ["Screen dim", "Late parcel", "No sound"])
  tab.click(pasted_before)
  change_unheard(tab, outline => { outline.add_note("Late parcel") })
  tab.click("Add 2 notes")
  expect saved_texts(tab).size == 4 and tab.is_visible("That leaves out 2 notes.")
  tab.click("Add 1 note")
  expect saved_texts(tab)[3..] == ["Late parcel", "No sound"]
}

test "an answer isn't kept for other text, or once the form has been closed" {
  tab = open_three()
  paste(tab, ["Screen dim"])
  tab.press_in(pasted_before, "space")
  expect tab.is_checked(pasted_before)
  if each(true, false) {
    tab.press_in("Call notes", "ctrl+a")
    tab.paste("Call notes", "Won't charge")
    expect tab.value("Call notes") == "Won't charge"
  } else {
    tab.click("Cancel")
    tab.click("Paste notes")
  }

  expect awaits_answer(tab)
}

// With so few wordings, calls often have the same one.
fn draw_calls(edit rng: Rng) -> List<Text> {
  List.filled_by(rng.between(1, 5), _ => Text(["Flat", "Dim", "Loud"][rng.below(3)]))
}

fn draw_month(edit rng: Rng) -> Outline {
  var outline = Outline()
  battery = building.add_heading(edit outline, "Battery")
  for text in draw_calls(edit rng) {
    id = outline.add_note(text)
    if rng.chance(0.5) { outline.place([id], battery) }
    outline.set_starred(id, rng.chance(0.5))
  }

  outline
}

// The cases are drawn here, in one tab, since opening Chromium for each would take minutes.
test "any paste adds just the calls that the answer says, and leaves the notes that are there" {
  set_time_limit(180s)
  var rng = random.new(1)
  tab = open_three()
  for round in 0..30 {
    (outline, calls, answer) = (draw_month(edit rng), draw_calls(edit rng), Answer.all[round % 2])
    there = outline.notes.values()
    save_heard(tab, Work { outline })
    paste(tab, calls)
    is_asked = there.any(note => calls.has(note.text))
    expect awaits_answer(tab) == is_asked
    if is_asked { tab.click(answer.label) }

    var expected = copy calls
    if answer == :pasted_before {
      // Each note that's there crosses off the first that's like it.
      for note in there {
        if expected.find(note.text) is some(at) { expected.remove(at) }
      }
    }

    if expected.is_empty() {
      expect tab.is_disabled("Add 0 notes")
      tab.type("Call notes", "")
      tab.click("Cancel")
    } else {
      tab.click("Add {expected.size.with_noun("note", "notes")}")
    }

    expect saved_work(tab).outline.notes.values() == there + expected.map(text => Note { text })
  }
}
