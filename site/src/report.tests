// The report's figures, options and exports.
import csv
import test_tabs { BrowserTab, css }
import ./helpers { add_heading, counted, heading, note, open_saved, open_with }
import ./rules/helpers as building
import ./rules/outline { Outline }
import ./state/desk { Work }

with test_tabs

const odd_note = "Hiss  <b>&amp; \"pop\" *"

// One note is left unsorted, though it has a suggestion.
fn open_month() -> BrowserTab {
  tab = open_with([odd_note, "Swollen", "Flat by noon", "Flat overnight", "=Battery flat"])
  add_heading(tab, "Sound")
  add_heading(tab, "Battery")
  add_heading(tab, "Drains", under: "Battery")
  tab.drag(css(".pile li:nth-child(1 of .note) .said"), heading("Sound"))
  tab.drag(note("Swollen"), heading("Battery"))
  tab.drag(note("Flat by noon"), heading("Drains"))
  tab.drag(note("Flat overnight"), heading("Drains"))
  tab.click("Quote: Flat overnight")
  tab.click("Report")
  tab
}

test "the report counts only what's placed, and quotes it exactly" {
  tab = open_month()
  expect tab.is_visible("4 of 5 notes sorted. The counts and shares leave out the rest.")
  expect tab.texts(css(".caption")) == ["1 Battery", "1.1 Drains", "2 Sound"]
  expect tab.texts(css(".tally")) == ["3", "2", "1"]
  expect tab.texts(css(".share")) == ["75%", "50%", "25%"]
  expect tab.attribute(css(".line:first-of-type .bar span"), "style") == "width: 75%;"
  expect tab.texts(css(".own")) == ["1 of these under no subheading"]
  expect tab.texts(css("blockquote"))[..3] == ["Swollen", "Flat overnight", "Flat by noon"]

  tab.type("Title", "January")
  tab.click("Copy as text")
  expected = """
    January
    4 of 5 notes sorted. The counts and shares leave out the rest.

    1 Battery: 3 (75%)
        “Swollen”
        1.1 Drains: 2 (50%)
            “Flat overnight”
            “Flat by noon”

    2 Sound: 1 (25%)
        “{odd_note}”

    """
  expect tab.copied() == expected
}

test "the report's options change it, and are kept" {
  tab = open_month()
  tab.click("Show subheadings")
  tab.click("Largest first")
  tab.type("Quotations for each heading", "1")
  tab.reload()
  tab.click("Report")
  expect tab.texts(css(".caption")) == ["1 Sound", "2 Battery"]
  expect tab.count(css("blockquote")) == 2 and tab.texts(css("blockquote"))[1] == "Flat overnight"
}

test "the spreadsheet has every note, with no suggestion for a heading" {
  tab = open_month()
  tab.click("Download the notes")
  rows = csv.rows(tab.downloads()[0].text(), ',')
  expect rows.map(row => row[1])
    == ["Heading", "Sound", "Battery", "Battery › Drains", "Battery › Drains", ""]
  expect rows[1][0] == odd_note and not rows[5][0].starts_with("=")
}

// No two of its figures that could be mixed up are the same.
fn deep_month() -> Work {
  var outline = Outline()
  sound = building.add_heading(edit outline, "Sound")
  battery = building.add_heading(edit outline, "Battery")
  charging = building.add_heading(edit outline, "Charging", parent: battery)
  cable = building.add_heading(edit outline, "Cable", parent: charging)
  plug = building.add_heading(edit outline, "Plug", parent: cable)
  building.file_under(edit outline, sound, ["Hiss in the rain"])
  building.file_under(edit outline, battery, List.filled(2, Text("Swollen")))
  building.file_under(edit outline, cable, List.filled(3, Text("Frayed")))
  building.file_under(edit outline, plug, List.filled(4, Text("Rusty after rain, and more rain")))
  outline.add_note("Left in the rain")
  Work { outline, themes: ["rain", "snow"] }
}

test "every figure of a deep outline and its themes is on the screen and in the text" {
  tab = open_saved(deep_month())
  expect counted(tab) == ["Sound 1", "Battery 9", "Charging 7", "Cable 7", "Plug 4"]
  tab.click("Report")
  expect tab.texts(css(".line")) == [
    "1 Battery 9 90% 2 of these under no subheading Swollen",
    "1.1 Charging 7 70%",
    "1.1.1 Cable 7 70% 3 of these under no subheading Frayed",
    "1.1.1.1 Plug 4 40% Rusty after rain, and more rain",
    "2 Sound 1 10% Hiss in the rain",
  ]
  expect tab.texts(css(".thread")) == ["rain 5 notes Battery 4 Sound 1", "snow 0 notes"]

  tab.click("Copy as text")
  expected = """
    What customers said
    10 of 11 notes sorted. The counts and shares leave out the rest.

    1 Battery: 9 (90%)
        “Swollen”
        1.1 Charging: 7 (70%)
            1.1.1 Cable: 7 (70%)
                “Frayed”
                1.1.1.1 Plug: 4 (40%)
                    “Rusty after rain, and more rain”

    2 Sound: 1 (10%)
        “Hiss in the rain”

    Across the branches, and already counted above
        rain: 5 notes (Battery 4, Sound 1)
        snow: 0 notes

    """
  expect tab.copied() == expected

  tab.click("Show subheadings")
  expect tab.texts(css(".line header")) == ["1 Battery 9 90%", "2 Sound 1 10%"]
  expect tab.count(css(".own")) == 0
}

test "a report with nothing sorted says what to do" {
  tab = open_with(["Flat"])
  add_heading(tab, "Battery")
  tab.click("Report")
  expect tab.is_visible("Put some notes under headings, and the report will write itself.")
  expect tab.texts(css(".share")) == ["0%"]
}

test "a printout has the report and none of the controls" {
  tab = open_month()
  expect tab.is_visible("Undo") and tab.is_visible("Copy as text")
  tab.set_printing(true)
  expect tab.is_visible(css(".paper"))
    and not tab.is_visible("Undo")
    and not tab.is_visible("Copy as text")
}

test "a title that's still being typed is on the report, and outlasts a reload" {
  tab = open_with(["Flat"])
  tab.click("Report")
  tab.type("Title", "January")
  expect tab.texts(css(".paper h1")) == ["January"]
  tab.reload()
  tab.click("Report")
  expect tab.value("Title") == "January"
}
