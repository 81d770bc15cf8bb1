// Following themes, and what the report counts for them.
import test_tabs { BrowserTab, css }
import ./helpers {
  close_month, follow, open_saved, paste_one_more, report_lines, save_unheard, saved_work,
}
import ./rules/helpers as building
import ./rules/outline { Outline }
import ./state/desk { Work }

with test_tabs

fn open_screen(texts: [Text], themes: [Text]) -> BrowserTab {
  var outline = Outline()
  building.file_under(edit outline, building.add_heading(edit outline, "Screen"), texts)
  open_saved(Work { outline, themes: copy themes })
}

test "typing a theme that's followed already keeps the old one, and says so" {
  tab = open_screen(["Galaxy S24 dim"], ["S24", "dim"])
  follow(tab, "s24")
  expect saved_work(tab).themes == ["S24", "dim"] and tab.is_disabled("Undo")
  expect tab.is_visible("You already follow “S24”.")
}

test "so does typing one that another tab has just followed" {
  tab = open_screen(["Galaxy S24 dim"], [])
  save_unheard(tab, Work { ..saved_work(tab), themes: ["S24"] })
  follow(tab, "s24")
  expect saved_work(tab).themes == ["S24"] and tab.is_visible("You already follow “S24”.")
}

test "dropping a theme leaves one that's taken for the same" {
  tab = open_screen(["Cracked glass"], ["crack", "cracks", "glass"])
  tab.click("Report on cracks")
  expect saved_work(tab).themes == ["crack", "glass"] and tab.count(css(".theme")) == 2
}

fn theme_lines(tab: BrowserTab) -> List<Text> {
  lines = report_lines(tab)
  at = lines.find("Across the branches, and already counted above") else panic("there are themes")
  lines[at + 1..]
}

test "a theme with a + or a % is its own theme, and counts only notes with that sign" {
  tab = open_screen(
    [
      "Galaxy S24+ cracked", "Galaxy S24 dim", "Galaxy S24 slow", "Stops at 80%",
      "Waited 80 minutes", "Wants a refund of £80",
    ],
    [],
  )
  for phrase in ["S24", "S24+", "80%"] { follow(tab, phrase) }
  expect theme_lines(tab)
    == ["S24: 3 notes (Screen 3)", "S24+: 1 note (Screen 1)", "80%: 1 note (Screen 1)"]

  paste_one_more(tab, "Ｓ２４＋の画面")
  tab.click("Move: Ｓ２４＋の画面")
  tab.press("enter")
  follow(tab, "s24")
  expect tab.is_visible("You already follow “S24”.")
  expect theme_lines(tab)
    == ["S24: 4 notes (Screen 4)", "S24+: 2 notes (Screen 2)", "80%: 1 note (Screen 1)"]

  tab.click("Report on S24+")
  expect theme_lines(tab) == ["S24: 4 notes (Screen 4)", "80%: 1 note (Screen 1)"]
}

test "a theme counts its word with -ing or -ed, in both months and in work that was saved before" {
  tab = open_screen(
    [
      "Backlight bleed in one corner", "Backlight bleeding at the top", "It died overnight",
      "It dies at noon", "Used it twice", "Rang us again",
    ],
    ["bleed", "bleeding", "die", "use"],
  )
  expect theme_lines(tab) == [
    "bleed: 2 notes (Screen 2)",
    "bleeding: 2 notes (Screen 2)",
    "die: 2 notes (Screen 2)",
    "use: 1 note (Screen 1)",
  ]

  tab.click("Report on bleeding")
  close_month(tab)
  expect theme_lines(tab) == [
    "bleed: 0 notes, last month 2, down 2",
    "die: 0 notes, last month 2, down 2",
    "use: 0 notes, last month 1, down 1",
  ]
}
