import test_tabs { open_tab }
import ./helpers { add_heading, counted, open_copy, open_sample, paste_one_more }

with test_tabs

test "a saved copy brings back the work in another browser" {
  tab = open_sample()
  tab.click("More")
  tab.click("Save a copy")

  other = open_tab("/", browser: "home")
  other.resize(1360, 900)
  open_copy(other, tab.downloads()[0].text())
  expect counted(other) == counted(tab) and other.is_visible("47 of 110 sorted")
}

test "a file that isn't a sound copy is refused" {
  text = each("", "\{}", "[1]")
  tab = open_sample()
  open_copy(tab, text)
  expect tab.is_visible("That file isn't a copy that this page saved.")
  expect tab.is_visible("47 of 110 sorted")
}

test "a copy with a note under a missing heading is refused" {
  tab = open_sample()
  open_copy(
    tab,
    `{"what_customers_said":{"outline":{"notes":[[1,{"text":"A","home":7}]],"next_id":2}}}`,
  )
  expect tab.is_visible("That file isn't a copy that this page saved.")
}

test "a copy only replaces the work if that's confirmed" {
  tab = open_sample()
  backup = `{"what_customers_said":{"outline":{"notes":[[1,{"text":"A"}]],"next_id":2}}}`
  open_copy(tab, backup)
  tab.click("Cancel")
  expect tab.is_visible("47 of 110 sorted")
  open_copy(tab, backup)
  tab.click("Open")
  expect tab.is_visible("0 of 1 sorted")
}

test "the next month keeps the headings, and starting over keeps nothing until Undo" {
  tab = open_sample()
  tab.click("More")
  tab.click("Start the next month")
  tab.click("Clear the notes")
  expect counted(tab)[..2] == ["Battery 0", "Drains quickly 0"]
  expect tab.is_visible("Paste this month's notes to begin.")

  tab.click("More")
  tab.click("Start over")
  tab.click("Erase")
  expect tab.is_visible("Try a sample month")
  tab.click("Undo")
  tab.click("Undo")
  expect tab.is_visible("47 of 110 sorted")
}

test "a copy whose ids were edited to be huge doesn't use up the ids for good" {
  tab = open_tab("/")
  tab.resize(1360, 900)
  (last, next) = (Int.max_value() - 1, Int.max_value())
  notes = `[[1,{"text":"A"}],[LAST,{"text":"B","home":LAST}]]`
  headings = `[[1,{"title":"One","depth":0}],[LAST,{"title":"Two","depth":1,"parent":1}]]`
  outline =
    `{"notes":` + notes + `,"tree":{"headings":` + headings + `,"next_id":NEXT},"next_id":NEXT}`
  text = `{"what_customers_said":{"outline":` + outline + "}}"
  open_copy(tab, text.replace("LAST", "{last}").replace("NEXT", "{next}"))
  paste_one_more(tab, "C")
  add_heading(tab, "Three")
  expect tab.is_visible("1 of 3 sorted") and counted(tab) == ["One 1", "Two 1", "Three 0"]
}
