// The keyboard, a touch screen and a narrow window.
import test_tabs { css, role }
import ./helpers { add_heading, counted, give_name, heading, note, open_sample, open_with }

with test_tabs

test "notes are sorted from the keyboard" {
  tab = open_with(["Flat", "Dim", "Loud"])
  tab.press_in("Select: Flat", "space")
  tab.press("n")
  give_name(tab, "Battery")
  tab.press_in("Select: Dim", "space")
  tab.press("m")
  tab.press("enter")
  expect counted(tab) == ["Battery 2"]
  tab.press("ctrl+z")
  expect counted(tab) == ["Battery 1"]
  tab.press("ctrl+shift+z")
  expect counted(tab) == ["Battery 2"]

  tab.press_in("Select: Loud", "space")
  tab.press("escape")
  expect not tab.is_checked("Select: Loud")
  tab.press("/")
  expect tab.is_focused("Search")
}

test "the help lists the shortcuts" {
  tab = open_sample()
  tab.press("?")
  expect tab.is_visible("Move the selected notes")
}

test "a finger that rests on a note drags it" {
  tab = open_with(["Flat"])
  add_heading(tab, "Battery")
  tab.finger_down(note("Flat"), 8.0, 8.0)
  test_tabs.wait(1s)
  tab.finger_move(heading("Battery"), 8.0, 8.0)
  tab.finger_up()
  expect counted(tab) == ["Battery 1"]
}

test "a phone shows one pane at a time, and each fits" {
  tab = open_sample()
  tab.resize(360, 740)
  tab.click("Put under Orders › Refunds: When will the refund reach her card?")
  for name in ["To sort", "Details", "Report", "Sort", "Outline"] {
    tab.click(role(:tab, name))
    expect not tab.overflows_horizontally(css("html"))
    expect not tab.overflows_horizontally(css(".screen"))
  }

  expect counted(tab).last() == "Refunds 5"
  tab.click(heading("Refunds"))
  expect tab.texts(css(".opened h2")) == ["Orders › Refunds 5"]
}

test "a long name doesn't spill out of a note" {
  tab = open_with(["Battery flat"])
  add_heading(tab, "Battery problems of every kind that we have heard about this month or last")
  expect tab.count(css(".pile .tag")) == 1 and not tab.overflows_horizontally(css(".pile .note"))
}
