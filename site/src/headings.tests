// Making, nesting and removing headings, and their counts in the outline.
import test_tabs { css, role }
import ./helpers {
  add_heading, change_heading, counted, give_name, heading, open_sample, open_with,
}

with test_tabs

test "the outline counts each placed note under every heading above it" {
  tab = open_sample()
  expect counted(tab) == [
    "Battery 11", "Drains quickly 6", "Won't charge 5", "Connection 10", "Bluetooth 5", "Wi-Fi 5",
    "Screen 12", "Sound 6", "Orders 8", "Late delivery 4", "Refunds 4",
  ]
  expect tab.is_visible("47 of 110 sorted")
  tab.click(heading("Orders"))
  expect tab.count(css(".placed .said")) == 8
}

test "a heading that's dragged into another takes its count along" {
  tab = open_sample()
  tab.drag(heading("Sound"), heading("Bluetooth"))
  expect counted(tab)[3..7] == ["Connection 16", "Bluetooth 11", "Sound 6", "Wi-Fi 5"]
  change_heading(tab, "Sound", "Move under")
  tab.click("Nothing, at the top")
  expect counted(tab)[3] == "Connection 10" and counted(tab).last() == "Sound 6"
}

test "removing a heading keeps its notes" {
  tab = open_sample()
  change_heading(tab, "Refunds", "Remove, but keep its notes")
  expect tab.is_visible("Removed Refunds. Its 4 notes went up to Orders.")
  expect counted(tab)[8..] == ["Orders 8", "Late delivery 4"]
  change_heading(tab, "Orders", "Remove, but keep its notes")
  expect counted(tab)[8..] == ["Late delivery 4"] and tab.is_visible("43 of 110 sorted")
}

test "a heading needs a name that its siblings don't have" {
  tab = open_with(["Flat"])
  add_heading(tab, "Battery")
  add_heading(tab, "Other", under: "Battery")
  tab.click("New heading")
  tab.type("Name", "\u{3000} ")
  expect tab.is_disabled("Save")
  tab.type("Name", " battery")
  expect tab.is_disabled("Save") and tab.is_visible(role(:alert))
  give_name(tab, "Other")
  change_heading(tab, "Battery", "Rename")
  give_name(tab, "BATTERY")
  expect counted(tab) == ["BATTERY 0", "Other 0", "Other 0"]
}
