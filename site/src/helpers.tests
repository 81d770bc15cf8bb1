// The steps that the page's tests share. rules/helpers.tests builds the outlines that they open.
import json
import test_tabs { BrowserTab, css, open_tab }
import ./rules/helpers as building
import ./rules/outline { Outline }
import ./state/desk { Work }

// Opens the page with room for every pane. The usual browser is that of `open_tab`.
pub fn open_wide(browser: Str = "tab") -> BrowserTab {
  tab = open_tab("/", browser: browser)
  tab.resize(1360, 900)
  tab
}

// Opens the page, and pastes some notes.
pub fn open_with(notes: [Text]) -> BrowserTab {
  tab = open_wide()
  tab.type("Call notes", notes.join("\n"))
  tab.click("Add {notes.size.with_noun("note", "notes")}")
  tab
}

pub fn paste_one_more(tab: BrowserTab, text: Str) { paste_more(tab, [text]) }

pub fn paste_more(tab: BrowserTab, texts: [Text]) {
  tab.click("Paste notes")
  tab.type("Call notes", texts.join("\n"))
  tab.click("Add {texts.size.with_noun("note", "notes")}")
}

// Opens the page on work that was saved earlier.
pub fn open_saved(work: Work) -> BrowserTab {
  tab = open_wide()
  tab.store(:unsent, "work", json.encode(work))
  tab.reload()
  tab
}

pub fn open_report(work: Work) -> BrowserTab {
  tab = open_saved(work)
  tab.click("Report")
  tab
}

pub fn open_sample() -> BrowserTab {
  tab = open_wide()
  tab.click("Try a sample month")
  tab
}

pub fn open_january() -> BrowserTab {
  open_saved(Work { outline: building.january(), themes: ["update"] })
}

// January has been closed, and five notes sorted since. The report has no quotations.
pub fn open_february() -> BrowserTab {
  var work = Work { outline: building.february(), themes: ["update"] }
  work.options.quotes_each = 0
  open_saved(work)
}

pub fn saved_work(tab: BrowserTab) -> Work {
  saved = tab.stored(:unsent, "work") else panic("the work is saved")
  json.try_decode<Work>(saved) else panic("the saved work can be read")
}

pub fn saved_texts(tab: BrowserTab) -> List<Text> {
  saved_work(tab).outline.notes.map((_, it) => it.text)
}

pub fn saved_last_month(tab: BrowserTab) -> List<Text> {
  building.last_month_of(saved_work(tab).outline)
}

// Saves work as another tab would.
pub fn save_heard(tab: BrowserTab, work: Work) { tab.store(:unsent, "work", json.encode(work)) }

// Saves work as another tab would, while this one is asleep and doesn't hear of it.
pub fn save_unheard(tab: BrowserTab, work: Work) {
  tab.store(:unsent, "work", json.encode(work), is_heard: false)
}

pub fn change_unheard(tab: BrowserTab, change: fn(edit Outline)) {
  var work = saved_work(tab)
  change(edit work.outline)
  save_unheard(tab, work)
}

pub fn choose_from_menu(tab: BrowserTab, item: Str) {
  tab.click("More")
  tab.click(item)
}

pub fn close_month(tab: BrowserTab) {
  choose_from_menu(tab, "Start the next month")
  tab.click("Close this month")
}

// The report's text, from the screen that's showing it.
pub fn report_text(tab: BrowserTab) -> Text {
  tab.click("Download the report")
  tab.downloads().last()?.text() else panic("the report is downloaded")
}

// Reads the report's lines without their indents or the gaps, and goes back to sorting.
pub fn report_lines(tab: BrowserTab) -> List<Text> {
  tab.click("Report")
  lines = report_text(tab).lines().map(line => Text(line.trim())).filter(line => line != "")
  tab.click("Sort")
  lines
}

pub fn follow(tab: BrowserTab, phrase: Str) {
  tab.type("A theme of your own", phrase)
  tab.click("Follow")
}

pub fn open_copy(tab: BrowserTab, text: Str) {
  tab.add_file("copy.json", "application/json", text.bytes)
  tab.click("More")
  tab.type(css("input[type=file]"), "copy.json")
}

pub fn heading(title: Str) -> Text { css(".outline .title", text: title) }

pub fn note(text: Str) -> Text { css(".pile .said", text: text) }

pub fn placed(text: Str) -> Text { css(".placed .said", text: text) }

pub fn last_months(text: Str) -> Text { css(".last-month .said", text: text) }

pub fn give_name(tab: BrowserTab, title: Str) {
  tab.type("Name", title)
  tab.click("Save")
}

pub fn add_heading(tab: BrowserTab, title: Str, under: Str? = none) {
  if under is some(parent) {
    change_heading(tab, parent, "Add a heading under it")
  } else {
    tab.click("New heading")
  }

  give_name(tab, title)
}

pub fn change_heading(tab: BrowserTab, title: Str, item: Str) {
  tab.click(heading(title))
  tab.click("Change this heading")
  tab.click(item)
}

// Each row of the outline, such as "Battery 11".
pub fn counted(tab: BrowserTab) -> List<Text> {
  sizes = tab.texts(css(".outline .size"))
  titles = tab.texts(css(".outline .title"))
  List.filled_by(titles.size, i => "{titles[i]} {sizes[i]}")
}
