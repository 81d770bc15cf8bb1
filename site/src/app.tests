import test_tabs { css, open_tab }
import ./helpers { open_sample, open_with, paste_one_more }

with test_tabs

test "a search ignores case and width" {
  tab = open_with(["Wi-Fi drops", "ＷｉＦｉが遅い", "Dim"])
  tab.type("Search", "wifi")
  expect tab.texts(css(".pile .said")) == ["Wi-Fi drops", "ＷｉＦｉが遅い"]
  tab.type("Search", "loud")
  expect tab.is_visible("No note to sort matches.")
}

test "Undo takes back a step, but never another tab's work" {
  tab = open_sample()
  tab.click("Undo")
  expect tab.is_visible("Paste this month's notes")
  tab.click("Redo")
  expect tab.texts(css(".pile h2")) == ["To sort 63"]

  tab.click("Select all")
  paste_one_more(open_tab("/"), "One more")
  expect tab.texts(css(".pile h2")) == ["To sort 64"] and tab.is_disabled("Undo")
  expect tab.count(css(".selection")) == 0
}

test "work goes on when the browser's storage is full" {
  tab = open_tab("/")
  tab.set_storage_full(true)
  tab.type("Call notes", "Flat")
  tab.click("Add 1 note")
  expect tab.texts(css(".pile .said")) == ["Flat"]
  expect tab.has_text(css("body"), "saved")
}

test "a search ignores the wide space that a Japanese keyboard types" {
  tab = open_with(["電池が熱い", "画面が暗い"])
  tab.type("Search", "電池\u{3000}")
  expect tab.texts(css(".pile .said")) == ["電池が熱い"]
}
