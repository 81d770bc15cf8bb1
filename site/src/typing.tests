// What's typed into the page is kept, wherever the focus is.
import test_tabs { BrowserTab, css, open_tab }
import ./helpers { open_with }

with test_tabs

table Field   | label: Str {
  first_notes | "Call notes"
  more_notes  | "Call notes"
  title       | "Title"
}

fn go_to(tab: BrowserTab, field: Field) {
  match field {
    :first_notes => {}
    :more_notes => tab.click("Paste notes")
    :title => tab.click("Report")
  }
}

test "each field that holds work has every key after a reload, in the middle of typing" {
  set_time_limit(120s)
  var lost = List<Field>()
  for field in Field.all {
    tab = open_tab("/", browser: field.name)
    if field != :first_notes {
      tab.type("Call notes", "Flat")
      tab.click("Add 1 note")
    }

    go_to(tab, field)
    tab.focus(field.label)
    for key in ["a", "space", "b", "space"] { tab.press(key) }
    tab.reload()
    go_to(tab, field)
    if tab.value(field.label) != "a b " { lost.push(field) }
  }

  expect lost == []
}

test "a title is undone as one step, and so is each later change to it" {
  tab = open_with(["Flat"])
  tab.click("Report")
  for keys in [["j", "a", "n"], ["u", "a", "r"]] {
    tab.press_in("Title", "end")
    for key in keys { tab.press(key) }
    tab.press("tab")
  }

  expect tab.texts(css(".paper h1")) == ["januar"]
  tab.click("Undo")
  expect tab.value("Title") == "jan"
  tab.click("Undo")
  expect tab.value("Title") == "" and tab.texts(css(".paper h1")) == ["What customers said"]
}
