// Exact quotations. No claim says what a view draws, so these read them back from the page.
import test_tabs { BrowserTab, css }
import ./helpers { add_heading, heading, open_report, open_wide }
import ./rules/helpers as building
import ./rules/outline { Outline }
import ./rules/report { Options }
import ./state/desk { Work }

with test_tabs

// The first has ten digits in a row, so it's only quoted while contact details are let in.
const awkward: List<Text> = [
  `All of ASCII: !"#$%&'()*+,-./0123456789:;<=>?@ABCDEFGHIJKLMNOPQRSTUVWXYZ[\]^_abcdefghijklmnopqrstuvwxyz{|}~`
    + "`",
  "\"No,\" she said, “never” -- it's ‘fine’... isn't it?",
  "“Already in quotation marks”",
  "First line\n    second  line\twith a tab\n\nafter a gap",
  "<b>bold</b> &amp; <!-- a comment --> *stars* https://example.com/?a=1&b=2",
  "=SUM(A1:A2)",
  "「電池」が\u{3000}すぐ切れる。ＷｉＦｉも ﾀﾞﾒ",
  "cafe\u{301} no\u{a0}break 👩\u{200d}🔧 שלום",
  "It went on{" and on".repeat(400)}.",
]

// Each note has a heading of its own, inside the one before.
fn quoting(texts: [Text], hides_contacts: Bool = true) -> Work {
  var outline = Outline(), parent = building.add_chain(edit outline, 0)
  for text in texts {
    home = building.add_heading(edit outline, "Heading", parent: parent)
    building.file_under(edit outline, home, [text])
    parent = home
  }

  Work { outline, options: Options { hides_contacts } }
}

fn quotation(position: Int) -> Text { css(".line:nth-of-type({position + 1}) blockquote") }

// `texts` would turn each run of spaces and line breaks into one space, and `name_of` doesn't.
fn drawn(tab: BrowserTab) -> List<Text> {
  List.filled_by(tab.count(css("blockquote")), i => tab.name_of(quotation(i)))
}

test "the screen and the printout have each quotation exactly" {
  (hides_contacts, texts) = each((false, awkward[..]), (true, awkward[1..]))
  tab = open_report(quoting(texts, hides_contacts: hides_contacts))
  tab.set_printing(each(false, true))
  expect drawn(tab) == texts

  // This is the text as it's styled, so it would show a change of case.
  plain = if hides_contacts { 2 } else { 3 }
  expect tab.texts(css("blockquote"))[..plain] == texts[..plain]
}

test "the copy and the download have each quotation exactly" {
  (hides_contacts, texts) = each((false, awkward[..]), (true, awkward[1..]))
  tab = open_report(quoting(texts, hides_contacts: hides_contacts))
  tab.click("Copy as text")
  tab.click("Download the report")
  copied = tab.copied() else ""
  expect texts.filter(text => not copied.contains("    “{text}”\n")) == []
  expect tab.downloads()[0].text() == copied
}

test "a quotation's line breaks show, and a long one isn't cut short" {
  tab = open_report(quoting([
    "One",
    "One\ntwo\n\nfour",
    "Words and words. ".repeat(200),
    "x".repeat(500),
  ]))
  tab.set_printing(each(false, true))
  heights = tab.bounding_boxes(css("blockquote")).map(box => box.height)
  expect heights[1].is_near(4.0 * heights[0], 1.0)
  expect heights[2] > 12.0 * heights[0] and not tab.overflows_horizontally(css("blockquote"))
}

test "a pasted note reaches the report with only the space around it dropped" {
  said = "She said \"no\",  twice.\n\t<i>Then</i> she left."
  (layout, pasted) = each(
    ("Each paragraph", "\n  {said} \n\n"),
    ("Each spreadsheet row", "17\t\"{said.replace("\"", "\"\"")}\"\n"),
  )
  tab = open_wide()
  tab.paste("Call notes", pasted)
  tab.type("A note is", layout)
  if layout == "Each spreadsheet row" { tab.click("Keep these lines together") }
  tab.click("Add 1 note")
  add_heading(tab, "Refusals")
  tab.drag(css(".pile .said"), heading("Refusals"))
  tab.reload()
  tab.click("Report")
  expect drawn(tab) == [said]
}
