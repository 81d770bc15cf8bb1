// The page as a whole. Each of its subjects has a file of tests beside this one.
import test_tabs { css }
import ./helpers { give_name, heading, note, open_february, open_sample, open_with }

with test_tabs

const readme: Str = embed "../../README.md"

const example_notes: List<Text> = [
  "Battery flat by noon",
  "Screen cracked at the corner",
  "Battery swollen",
  "Flat by noon again",
  "Cracked after one drop",
  "Late parcel",
]

const example_report = """
  What customers said
  5 of 6 notes sorted. The counts and shares leave out the rest.

  1 Battery: 3 (60%)
      “Battery flat by noon”
      “Battery swollen”

  2 Screen: 2 (40%)
      “Screen cracked at the corner”
      “Cracked after one drop”

  """

test "the example in README.md runs as shown" {
  tab = open_with(example_notes)
  for (text, title) in [
    ("Battery flat by noon", "Battery"),
    ("Screen cracked at the corner", "Screen"),
  ] {
    tab.drag(note(text), css(".new-heading"))
    give_name(tab, title)
  }

  expect tab.texts(css(".pile .note")) == [
    "Battery swollen Battery",
    "Flat by noon again Battery",
    "Cracked after one drop Screen",
    "Late parcel",
  ]
  tab.click("Accept 3 strong")
  tab.click("Report")
  tab.click("Copy as text")
  expect tab.copied() == example_report
  expect readme.contains("```\n{example_notes.join("\n")}\n```")
  expect readme.contains("```\n{example_report}```")
}

test "nothing that's done at random makes the page panic" {
  set_time_limit(120s)
  open_sample().run_random_steps(60)
}

test "nothing that's done at random with a last month makes the page panic" {
  set_time_limit(120s)
  tab = open_february()
  tab.click(heading("Power"))
  tab.click(css(".fold"))
  tab.run_random_steps(60)
}
