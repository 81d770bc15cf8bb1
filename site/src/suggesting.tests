// The homes that are suggested, and accepting them.
import test_tabs { BrowserTab, css }
import ./helpers {
  add_heading, change_unheard, counted, heading, note, open_sample, open_saved, open_with,
  paste_one_more, placed, saved_work,
}
import ./rules/helpers as building
import ./rules/outline { NoteId, Outline }
import ./rules/suggest { Kind }
import ./rules/tree { HeadingId }
import ./samples/samples { Sample }
import ./state/desk { Work }

with test_tabs

fn offers(tab: BrowserTab) -> List<Text> { tab.texts(css(".pile .offers .tag")) }

test "a suggestion is shown with its clues, but isn't counted or learned from until it's accepted" {
  tab = open_with(["Battery swollen", "Swollen casing", "Dim"])
  add_heading(tab, "Battery")
  expect offers(tab) == ["Battery"] and tab.texts(css(".pile mark")) == ["Battery"]
  expect counted(tab) == ["Battery 0"] and tab.texts(css(".more")) == ["+1"]

  tab.click(css(".pile .tag"))
  expect counted(tab) == ["Battery 1"]
  expect tab.texts(css(".waiting .said")) == ["Swollen casing"]
  expect tab.texts(css(".pile mark")) == ["Swollen"]
}

// The claims are about `suggest`, so this checks that the page feeds it the outline and nothing
// else.
test "round after round, the page offers and accepts just what the rules suggest" {
  var outline = each(Sample.english, Sample.japanese).outline()
  tab = open_saved(Work { outline })
  loop {
    found = suggest.suggest(outline, building.corpus_of(outline))
    expect tab.texts(css(".segmented .count"))
      == Kind.all.map(kind => "{found.count((_, it) => it.kind() == kind)}")
    expect saved_work(tab).outline == outline

    strong = found.filter((_, it) => it.kind() == :strong)
    if strong.is_empty() { break }
    tab.click("Accept {strong.size} strong")
    for id, suggestion in strong { outline.place([id], suggestion.home) }
  }
}

test "a note that's placed by hand stays there, whatever it resembles" {
  tab = open_with(["Battery flat", "Battery flat again", "Battery swollen"])
  add_heading(tab, "Battery")
  add_heading(tab, "Safety")
  tab.drag(note("Battery flat"), heading("Battery"))
  tab.drag(note("Battery swollen"), heading("Safety"))
  tab.click("Accept 1 strong")
  expect counted(tab) == ["Battery 2", "Safety 1"]
  expect tab.texts(css(".placed .said")) == ["Battery swollen"]
}

test "a close call offers the parent, and each child" {
  tab = open_with(["イヤホンの通信が途切れる", "ルーターの通信が途切れる", "よく通信が途切れる"])
  add_heading(tab, "接続")
  add_heading(tab, "無線", under: "接続")
  add_heading(tab, "回線", under: "接続")
  tab.drag(note("イヤホンの通信が途切れる"), heading("無線"))
  tab.drag(note("ルーターの通信が途切れる"), heading("回線"))
  expect offers(tab)[0] == "接続" and offers(tab)[1..].sorted() == ["回線", "無線"]
  expect tab.is_visible("too close to call:") and tab.texts(css(".more")).first() == "+1"
  tab.click("Put under 回線: よく通信が途切れる")
  expect counted(tab) == ["接続 3", "無線 1", "回線 2"]
}

test "a close call deep in the outline is accepted as its parent, and never as a strong match" {
  (levels, button) =
    each((1, css(".pile .tag:not(.rival)")), (2, "Accept 1"), (3, css(".pile .tag:not(.rival)")))
  var outline = Outline()
  above = building.add_chain(edit outline, levels)
  link = building.add_heading(edit outline, "Link", parent: above)
  for name in ["Earbuds", "Router"] {
    child = building.add_heading(edit outline, name, parent: link)
    building.file_under(edit outline, child, ["{name} keeps disconnecting"])
  }

  outline.add_note("Keeps disconnecting")
  tab = open_saved(Work { outline })
  expect offers(tab)[0] == "{"Other › ".repeat(levels)}Link"
  expect offers(tab)[1..].sorted() == ["Earbuds", "Router"]
  expect tab.texts(css(".segmented .count")) == ["0", "0", "1", "0"]
  expect tab.count(css(".pile header .primary")) == 0
  tab.click(heading("Link"))
  tab.click(button)
  expect counted(tab) == List.filled(levels, Text("Other 3")) + ["Link 3", "Earbuds 1", "Router 1"]
}

test "accepting the strong suggestions takes only those that are shown" {
  tab = open_sample()
  tab.type("Search", "refund")
  expect tab.texts(css(".segmented .count")) == ["2", "0", "0", "0"]
  tab.click("Accept 2 strong")
  expect counted(tab)[8..] == ["Orders 10", "Late delivery 4", "Refunds 6"]
  expect tab.is_visible("49 of 110 sorted")
}

test "the pile can show just the notes that match nothing" {
  tab = open_with(["Battery flat", "Dim"])
  add_heading(tab, "Battery")
  tab.click(css(".segmented button", text: "No match 1"))
  expect tab.texts(css(".pile .said")) == ["Dim"]
}

test "a heading's suggestions are accepted together, and a double click goes no further" {
  tab = open_with(["Battery flat", "Battery swollen", "Swollen casing"])
  add_heading(tab, "Battery")
  tab.double_click("Accept 2")
  expect counted(tab) == ["Battery 2"] and tab.texts(css(".waiting .said")) == ["Swollen casing"]
}

// Stet itself drops a double click's second half if it lands on another button, as it does here.
test "a double click on an offer doesn't accept the next note too" {
  tab = open_with(["Battery flat", "Battery hot"])
  add_heading(tab, "Battery")
  tab.double_click(css(".pile [aria-label='Put under Battery: Battery flat']"))
  expect counted(tab) == ["Battery 1"] and tab.is_visible(placed("Battery flat"))
}

// In these three, the same button stays under the pointer and comes to offer something else, so
// only the button's own guard stops the second half.
test "a double click on an offer doesn't accept the home that takes its place" {
  tab = open_with(["Battery drains"])
  add_heading(tab, "Battery")
  add_heading(tab, "Drains", under: "Battery")
  expect offers(tab) == ["Battery › Drains"]
  change_unheard(tab, outline => outline.remove_heading(HeadingId(2)))
  tab.point_at(css(".pile .tag"), 20.0, 8.0)
  tab.double_click(css(".pile .tag"))
  expect counted(tab) == ["Battery 0"] and offers(tab) == ["Battery"]
}

test "a double click on the strong suggestions doesn't accept those that they lead to" {
  tab = open_with(["Battery swollen", "Swollen"])
  add_heading(tab, "Battery")
  tab.double_click("Accept 1 strong")
  expect counted(tab) == ["Battery 1"] and tab.is_visible("Accept 1 strong")
}

test "a double click on a heading's suggestions doesn't accept those that take their place" {
  tab = open_with(["Battery flat"])
  add_heading(tab, "Battery")
  change_unheard(tab, outline => {
    outline.remove_notes([NoteId(1)])
    outline.add_note("Battery hot")
  })

  tab.double_click("Accept 1")
  expect counted(tab) == ["Battery 0"] and tab.texts(css(".waiting .said")) == ["Battery hot"]
}

test "notes that start a heading offer its name, and give it a vocabulary" {
  tab = open_with(["Forgot her password", "Password reset fails", "No password reset email"])
  tab.click("Select all")
  tab.drag(note("Forgot her password"), css(".new-heading"))
  expect tab.value("Name") == "Password"
  tab.click("Save")
  expect tab.texts(css(".vocabulary li")) == ["password ×3", "reset ×2"]
}

test "a branch's bar shows its placed and its suggested notes to one scale" {
  tab = open_with(["Drains fast", "Drains overnight", "Drains idle", "Drains warm", "Dim"])
  add_heading(tab, "Battery")
  add_heading(tab, "Drains", under: "Battery")
  add_heading(tab, "Screen")
  tab.drag(note("Drains fast"), heading("Drains"))
  tab.drag(note("Dim"), heading("Screen"))
  expect counted(tab) == ["Battery 1", "Drains 1", "Screen 1"]
  expect tab.texts(css(".more"))[..2] == ["+3", "+3"]
  expect tab.attribute(css("[data-heading='1'] .solid"), "style") == "width: 25%;"
  expect tab.attribute(css("[data-heading='1'] .hatched"), "style") == "width: 75%;"
  expect tab.attribute(css("[data-heading='3'] .hatched"), "style") == "width: 0%;"
}

test "a note that only has a parent's name isn't put under one of its children" {
  var outline = Outline()
  battery = building.add_heading(edit outline, "Battery")
  _ = building.add_heading(edit outline, "Drains quickly", parent: battery)
  _ = building.add_heading(edit outline, "Won't charge", parent: battery)
  for text in ["Battery swollen", "Will not charge at all", "Charge is slow"] {
    outline.add_note(text)
  }

  tab = open_saved(Work { outline })
  expect tab.texts(css(".pile .tag:not(.rival)"))
    == ["Battery", "Battery › Won't charge", "Battery › Won't charge"]
}

fn strong_notes(tab: BrowserTab) -> List<Text> {
  tab.click(css(".segmented button:nth-of-type(2)"))
  tab.texts(css(".pile .said"))
}

test "notes that share only an ending with a heading's name aren't strong for it" {
  var outline = Outline()
  billing = building.add_heading(edit outline, "Billing")
  battery = building.add_heading(edit outline, "Battery")
  building.file_under(edit outline, billing, ["Charged twice for one order"])
  building.file_under(edit outline, battery, ["Battery flat by noon"])
  for text in ["Screen flickering", "Speaker buzzing", "Not pairing", "Late parcel"] {
    outline.add_note(text)
  }

  tab = open_saved(Work { outline })
  expect strong_notes(tab) == []
  paste_one_more(tab, "Billing error")
  expect strong_notes(tab) == ["Billing error"] and offers(tab) == ["Billing"]
}

test "a note that shares only one kanji with a heading's name isn't strong for it" {
  var outline = Outline()
  _ = building.add_heading(edit outline, "発熱")
  building.file_under(edit outline, building.add_heading(edit outline, "画面"), ["画面が割れた"])
  outline.add_note("発送が遅い")

  tab = open_saved(Work { outline })
  expect strong_notes(tab) == []
  paste_one_more(tab, "発熱がひどい")
  expect strong_notes(tab) == ["発熱がひどい"] and offers(tab) == ["発熱"]
}

test "a new heading in the sample month is strong for its own word, and not for a few letters" {
  tab = open_sample()
  add_heading(tab, "Overheating")
  add_heading(tab, "Pricing")
  paste_one_more(tab, "Overheats in the car")
  tab.click(css(".pile header .primary"))
  expect counted(tab)[11..] == ["Overheating 1", "Pricing 0"]
  tab.click(heading("Overheating"))
  expect tab.texts(css(".placed .said")) == ["Overheats in the car"]
}
