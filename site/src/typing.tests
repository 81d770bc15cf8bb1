// What's typed into the page is kept, wherever the focus is.
import test_tabs { BrowserTab, open_tab }

with test_tabs

table Field   | label: Str {
  first_notes | "Call notes"
  more_notes  | "Call notes"
  title       | "Title"
}

fn go_to(tab: BrowserTab, field: Field) {
  match field {
    :first_notes => {}
    :more_notes => tab.click("Paste notes")
    :title => tab.click("Report")
  }
}

test "each field that holds work has every key after a reload, in the middle of typing" {
  set_time_limit(120s)
  var lost = List<Field>()
  for field in Field.all {
    tab = open_tab("/", browser: field.name)
    if field != :first_notes {
      tab.type("Call notes", "Flat")
      tab.click("Add 1 note")
    }

    go_to(tab, field)
    tab.focus(field.label)
    for key in ["a", "space", "b", "space"] { tab.press(key) }
    tab.reload()
    go_to(tab, field)
    if tab.value(field.label) != "a b " { lost.push(field) }
  }

  expect lost == []
}
