// Splitting a heading, as Ideas proposes.
import test_tabs { css, role }
import ./helpers { counted, open_sample }

with test_tabs

test "a split moves nothing until it has been gone over, and then only the ticked notes" {
  tab = open_sample()
  before = counted(tab)
  expect tab.texts(css(".split-idea li")).sorted() == ["Crack 4", "Flicker 4", "Touch 4"]
  tab.click("Review the split of Screen")
  tab.click("Cancel")
  expect counted(tab) == before

  tab.click("Review the split of Screen")
  tab.type("Name of part 1", "Flickering")
  tab.click("Ghost touches open apps and type by themselves.")
  tab.click("Move 11 notes")
  expect counted(tab)[6..11] == ["Screen 12", "Flickering 4", "Touch 3", "Crack 4", "Sound 6"]
  expect tab.count(css(".split-idea")) == 0
  tab.click("Undo")
  expect counted(tab) == before
}

test "a split's parts need names of their own" {
  tab = open_sample()
  tab.click("Review the split of Screen")
  tab.type("Name of part 1", " ")
  expect tab.is_disabled("Move 12 notes")
  tab.type("Name of part 1", "touch")
  expect tab.is_disabled("Move 12 notes")
  expect tab.texts(role(:alert)).has("Headings that are side by side need different names.")
}

test "a split still has all its parts once the strong suggestions are accepted" {
  tab = open_sample()
  tab.click("Accept 37 strong")
  expect tab.texts(css(".split-idea li"))[..3] == ["Flicker 5", "Touch 5", "Glass 5"]
}
