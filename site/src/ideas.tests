import test_tabs { css, role }
import ./helpers { counted, follow, open_sample }

with test_tabs

test "a split moves nothing until it has been gone over, and then only the ticked notes" {
  tab = open_sample()
  before = counted(tab)
  expect tab.texts(css(".split-idea li")).sorted() == ["Crack 4", "Flicker 4", "Touch 4"]
  tab.click("Review the split of Screen")
  tab.click("Cancel")
  expect counted(tab) == before

  tab.click("Review the split of Screen")
  tab.type("Name of part 1", "Flickering")
  tab.click("Ghost touches open apps and type by themselves.")
  tab.click("Move 11 notes")
  expect counted(tab)[6..11] == ["Screen 12", "Flickering 4", "Touch 3", "Crack 4", "Sound 6"]
  expect tab.count(css(".split-idea")) == 0
  tab.click("Undo")
  expect counted(tab) == before
}

test "a split's parts need names of their own" {
  tab = open_sample()
  tab.click("Review the split of Screen")
  tab.type("Name of part 1", " ")
  expect tab.is_disabled("Move 12 notes")
  tab.type("Name of part 1", "touch")
  expect tab.is_disabled("Move 12 notes")
  expect tab.texts(role(:alert)).has("Headings that are side by side need different names.")
}

test "a scattered theme is shown by branch, and following it moves nothing" {
  tab = open_sample()
  before = counted(tab)
  expect tab.texts(css(".theme header p")) == [
    "“firmware update” is in 6 sorted notes across 4 branches",
    "“cold weather” is in 3 sorted notes across 3 branches",
  ]
  expect tab.texts(css(".strands li"))[..4] == ["Battery 2", "Connection 2", "Screen 1", "Sound 1"]
  expect tab.texts(css(".ideas h2")) == ["Ideas 3"]
  tab.click("Report on firmware update")
  expect counted(tab) == before and tab.count(css(".theme")) == 2
  expect tab.attribute("Report on firmware update", "aria-pressed") == "true"
}

test "a phrase of one's own is followed once, however it's spelled" {
  tab = open_sample()
  tab.type("A theme of your own", "?!")
  expect tab.is_disabled("Follow")
  for phrase in ["Earbud", "earbuds "] { follow(tab, phrase) }
  expect tab.texts(css(".theme header p")).has("“Earbud” is in 3 sorted notes across 3 branches")
  expect tab.count(css(".theme")) == 3
  tab.click("Report on Earbud")
  expect tab.count(css(".theme")) == 2
}

test "a split still has all its parts once the strong suggestions are accepted" {
  tab = open_sample()
  tab.click("Accept 37 strong")
  expect tab.texts(css(".split-idea li"))[..3] == ["Flicker 5", "Touch 5", "Glass 5"]
}

test "a theme's band is to scale, and its notes can be read with their homes" {
  tab = open_sample()
  firmware = ".theme:has([aria-label='Report on firmware update'])"
  expect tab.attribute(css("{firmware} .strands li:first-child"), "style") == "flex-grow: 2;"
  expect tab.attribute(css("{firmware} .strands li:last-child"), "style") == "flex-grow: 1;"
  tab.click(css("{firmware} summary"))
  expect tab.texts(css("{firmware} .mention small")).sorted() == [
    "Battery › Drains quickly",
    "Battery › Drains quickly",
    "Connection › Bluetooth",
    "Connection › Wi-Fi",
    "Screen",
    "Sound",
  ]
  expect tab.count(css("{firmware} mark")) == 12
}
