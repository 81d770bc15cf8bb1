// Themes: those that are proposed, following them, and what the report counts for them.
import test_tabs { BrowserTab, css }
import ./helpers {
  change_heading, close_month, counted, follow, open_february, open_sample, open_saved,
  paste_one_more, report_lines, save_heard, save_unheard, saved_work,
}
import ./rules/helpers as building
import ./rules/outline { Outline }
import ./rules/tree { Title }
import ./state/desk { Work }

with test_tabs

fn open_screen(texts: [Text], themes: [Text]) -> BrowserTab {
  var outline = Outline()
  building.file_under(edit outline, building.add_heading(edit outline, "Screen"), texts)
  open_saved(Work { outline, themes: copy themes })
}

fn theme_lines(tab: BrowserTab) -> List<Text> {
  lines = report_lines(tab)
  at = lines.find("Across the branches, and already counted above") else panic("there are themes")
  lines[at + 1..]
}

// What Ideas shows.

test "a scattered theme is shown by branch, and following it moves nothing" {
  tab = open_sample()
  before = counted(tab)
  expect tab.texts(css(".theme header p")) == [
    "“firmware update” is in 6 sorted notes across 4 branches",
    "“cold weather” is in 3 sorted notes across 3 branches",
  ]
  expect tab.texts(css(".strands li"))[..4] == ["Battery 2", "Connection 2", "Screen 1", "Sound 1"]
  expect tab.texts(css(".ideas h2")) == ["Ideas 3"]
  tab.click("Report on firmware update")
  expect counted(tab) == before and tab.count(css(".theme")) == 2
  expect tab.attribute("Report on firmware update", "aria-pressed") == "true"
}

test "a theme's band is to scale, and its notes can be read with their homes" {
  tab = open_sample()
  firmware = ".theme:has([aria-label='Report on firmware update'])"
  expect tab.attribute(css("{firmware} .strands li:first-child"), "style") == "flex-grow: 2;"
  expect tab.attribute(css("{firmware} .strands li:last-child"), "style") == "flex-grow: 1;"
  tab.click(css("{firmware} summary"))
  expect tab.texts(css("{firmware} .mention small")).sorted() == [
    "Battery › Drains quickly",
    "Battery › Drains quickly",
    "Connection › Bluetooth",
    "Connection › Wi-Fi",
    "Screen",
    "Sound",
  ]
  expect tab.count(css("{firmware} mark")) == 12
}

test "the words that are highlighted for a theme are whole, with their endings" {
  tab = open_screen(["Backlight bleeding at the top", "Bleeds in one corner", "Dim"], [])
  follow(tab, "bleed")
  tab.click("Read them")
  expect tab.texts(css(".theme mark")) == ["bleeding", "Bleeds"]
}

const three_branches: List<(Title, List<Text>)> = [
  ("Battery", ["flat", "hot", "swollen", "drains", "dead"]),
  ("Screen", ["dim", "cracked", "flicker", "lines", "dark"]),
  ("Sound", ["buzz", "hiss", "quiet", "mute", "crackle"]),
]

// In each branch, the first `count` notes end with "firmware update".
fn with_updates(count: Size) -> Work {
  var outline = Outline()
  for (title, texts) in three_branches {
    home = building.add_heading(edit outline, title)
    updated = texts[..count].map(text => "{text} firmware update")
    building.file_under(edit outline, home, updated + texts[count..])
  }

  Work { outline }
}

test "a phrase in over a third of the sorted notes isn't proposed, but can be followed" {
  tab = open_saved(with_updates(1))
  expect tab.texts(css(".theme header p"))
    == ["“firmware update” is in 3 sorted notes across 3 branches"]

  save_heard(tab, with_updates(2))
  expect tab.is_visible("15 of 15 sorted") and tab.count(css(".theme")) == 0
  follow(tab, "firmware update")
  expect tab.texts(css(".theme header p"))
    == ["“firmware update” is in 6 sorted notes across 3 branches"]
}

// Following and dropping.

test "a phrase of one's own is followed once, however it's spelled" {
  tab = open_sample()
  tab.type("A theme of your own", "?!")
  expect tab.is_disabled("Follow")
  for phrase in ["Earbud", "earbuds "] { follow(tab, phrase) }
  expect tab.texts(css(".theme header p")).has("“Earbud” is in 3 sorted notes across 3 branches")
  expect tab.count(css(".theme")) == 3
  tab.click("Report on Earbud")
  expect tab.count(css(".theme")) == 2
}

test "typing a theme that's followed already keeps the old one, and says so" {
  tab = open_screen(["Galaxy S24 dim"], ["S24", "dim"])
  follow(tab, "s24")
  expect saved_work(tab).themes == ["S24", "dim"] and tab.is_disabled("Undo")
  expect tab.is_visible("You already follow “S24”.")
}

test "typing a theme that another tab has just followed keeps that one, and says so" {
  tab = open_screen(["Galaxy S24 dim"], [])
  save_unheard(tab, Work { ..saved_work(tab), themes: ["S24"] })
  follow(tab, "s24")
  expect saved_work(tab).themes == ["S24"] and tab.is_visible("You already follow “S24”.")
}

test "dropping a theme leaves one that's taken for the same" {
  tab = open_screen(["Cracked glass"], ["crack", "cracks", "glass"])
  tab.click("Report on cracks")
  expect saved_work(tab).themes == ["crack", "glass"] and tab.count(css(".theme")) == 2
}

// What the report counts.

test "a theme that's followed is reported apart from the counts" {
  tab = open_sample()
  tab.click("Report on firmware update")
  tab.click("Report")
  expect tab.texts(css(".top .tally")) == ["12", "11", "10", "8", "6"]
  expect tab.texts(css(".thread p")) == ["firmware update 6 notes"]
  tab.click("Download the report")
  expect tab.downloads()[0]
    .text()
    .ends_with("firmware update: 6 notes (Battery 2, Connection 2, Screen 1, Sound 1)\n")
}

test "a theme with a + or a % is its own theme, and counts only notes with that sign" {
  tab = open_screen(
    [
      "Galaxy S24+ cracked", "Galaxy S24 dim", "Galaxy S24 slow", "Stops at 80%",
      "Waited 80 minutes", "Wants a refund of £80",
    ],
    [],
  )
  for phrase in ["S24", "S24+", "80%"] { follow(tab, phrase) }
  expect theme_lines(tab)
    == ["S24: 3 notes (Screen 3)", "S24+: 1 note (Screen 1)", "80%: 1 note (Screen 1)"]

  paste_one_more(tab, "Ｓ２４＋の画面")
  tab.click("Move: Ｓ２４＋の画面")
  tab.press("enter")
  follow(tab, "s24")
  expect tab.is_visible("You already follow “S24”.")
  expect theme_lines(tab)
    == ["S24: 4 notes (Screen 4)", "S24+: 2 notes (Screen 2)", "80%: 1 note (Screen 1)"]

  tab.click("Report on S24+")
  expect theme_lines(tab) == ["S24: 4 notes (Screen 4)", "80%: 1 note (Screen 1)"]
}

test "a theme counts its word with -ing or -ed, in both months and in work that was saved before" {
  tab = open_screen(
    [
      "Backlight bleed in one corner", "Backlight bleeding at the top", "It died overnight",
      "It dies at noon", "Used it twice", "Rang us again",
    ],
    ["bleed", "bleeding", "die", "use"],
  )
  expect theme_lines(tab) == [
    "bleed: 2 notes (Screen 2)",
    "bleeding: 2 notes (Screen 2)",
    "die: 2 notes (Screen 2)",
    "use: 1 note (Screen 1)",
  ]

  tab.click("Report on bleeding")
  close_month(tab)
  expect theme_lines(tab) == [
    "bleed: 0 notes, last month 2, down 2",
    "die: 0 notes, last month 2, down 2",
    "use: 0 notes, last month 1, down 1",
  ]
}

test "a theme that's followed today is compared with all of last month, wherever that is" {
  tab = open_february()
  for phrase in ["glass", "parcels"] { follow(tab, phrase) }
  change_heading(tab, "Orders", "Remove, but keep its notes")
  expect report_lines(tab).reversed()[..2]
    == ["parcels: 0 notes, last month 1, down 1", "glass: 0 notes, last month 1, down 1"]
}

test "closing a month keeps a theme's sign for the comparison, and erases the title until Undo" {
  tab = open_screen(["Galaxy S24+ cracked", "Galaxy S24 dim"], [])
  for phrase in ["S24", "S24+"] { follow(tab, phrase) }
  tab.click("Report")
  tab.type("Title", "January")
  close_month(tab)
  expect report_lines(tab).first() == "What customers said"
  expect theme_lines(tab)
    == ["S24: 0 notes, last month 2, down 2", "S24+: 0 notes, last month 1, down 1"]

  tab.click("Undo")
  expect report_lines(tab).first() == "January"
}
