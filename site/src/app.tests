import test_tabs { css, open_tab }
import ./helpers { open_sample, open_with, paste_one_more }

with test_tabs

test "pasted notes go on the pile, and are still there after a reload" {
  tab = open_tab("/")
  expect tab.is_disabled("Add notes")
  tab.type("Call notes", "Flat by noon\n\n  電池が熱い \nFlat by noon")
  tab.click("Add 3 notes")
  tab.reload()
  expect tab.texts(css(".pile .said")) == ["Flat by noon", "電池が熱い", "Flat by noon"]
  expect tab.texts(css(".pile h2")) == ["To sort 3"]
}

test "notes that are pasted again are left out or added, as the person says" {
  tab = open_with(["Flat", "Dim"])
  tab.click("Paste notes")
  tab.type("Call notes", "Flat\nDim")
  tab.click("I've pasted some of these before")
  expect tab.is_disabled("Add 0 notes")
  tab.click("These are all new calls")
  tab.click("Add 2 notes")
  expect tab.texts(css(".pile .said")) == ["Flat", "Dim", "Flat", "Dim"]
}

test "a paste that's closed by mistake is still there, and can be cut into paragraphs" {
  tab = open_with(["Flat"])
  tab.click("Paste notes")
  tab.type("Call notes", "Dim\nat night\n\nLoud")
  tab.press("escape")
  tab.click("Paste notes")
  expect tab.is_visible("Add 3 notes")
  tab.type("A note is", "Each paragraph")
  tab.click("Add 2 notes")
  expect tab.texts(css(".pile h2")) == ["To sort 3"]
}

test "a search ignores case and width" {
  tab = open_with(["Wi-Fi drops", "ＷｉＦｉが遅い", "Dim"])
  tab.type("Search", "wifi")
  expect tab.texts(css(".pile .said")) == ["Wi-Fi drops", "ＷｉＦｉが遅い"]
  tab.type("Search", "loud")
  expect tab.is_visible("No note to sort matches.")
}

test "Undo takes back a step, but never another tab's work" {
  tab = open_sample()
  tab.click("Undo")
  expect tab.is_visible("Paste this month's notes")
  tab.click("Redo")
  expect tab.texts(css(".pile h2")) == ["To sort 63"]

  tab.click("Select all")
  paste_one_more(open_tab("/"), "One more")
  expect tab.texts(css(".pile h2")) == ["To sort 64"] and tab.is_disabled("Undo")
  expect tab.count(css(".selection")) == 0
}

test "work goes on when the browser's storage is full" {
  tab = open_tab("/")
  tab.set_storage_full(true)
  tab.type("Call notes", "Flat")
  tab.click("Add 1 note")
  expect tab.texts(css(".pile .said")) == ["Flat"]
  expect tab.has_text(css("body"), "saved")
}

test "a search ignores the wide space that a Japanese keyboard types" {
  tab = open_with(["電池が熱い", "画面が暗い"])
  tab.type("Search", "電池\u{3000}")
  expect tab.texts(css(".pile .said")) == ["電池が熱い"]
}
