// Changes to the work as a whole: a new month, a fresh start, and copies in files.
import browser
import json { Json }
import widgets/dialog
import widgets/toasts
import ../rules/closing { Closing }
import ../samples/samples { Sample }
import ./desk { Work }
import ./headings
import ./notes
import ./screens

// The field has no default, so some other program's JSON isn't taken for an empty month.
data Backup { what_customers_said: Work }
Backup is Json { is_saved = true }

const changed_meanwhile = "Nothing was done, as another tab has changed your notes."

fn replace_work(work: Work) {
  desk.change(it => it = Work { ..work, outline: work.outline.renumbered_past(it.outline) })
  show_pile()
}

fn show_pile() {
  notes.clear_selection()
  headings.open(none)
  screens.show(:sort)
  screens.show_side(:pile)
}

// If another tab has begun a month, that's shown instead.
pub fn open_sample(sample: Sample) {
  desk.catch_up()
  if desk.is_blank { replace_work(Work { outline: sample.outline() }) }
}

pub fn download_backup() {
  desk.catch_up()
  text = json.encode(Backup { what_customers_said: desk.work })
  Files.download(File([text], "what-customers-said.json"))
}

pub action open_backup(file: File) {
  skip if running

  text = await Files.read_text(file) else ""
  backup = json.try_decode<Backup>(text)
    else return toasts.show("That file isn't a copy that this page saved.", kind: :error)

  desk.catch_up()
  if desk.is_blank
      or await confirm("Open this copy?", "It takes the place of {all_the_work()}.", "Open") {
    replace_work(backup.what_customers_said)
  }
}

pub action start_next_month() {
  skip if running

  desk.catch_up()
  loop {
    if desk.outline.notes.is_empty() {
      return toasts.show("Another tab has already cleared this month's notes.")
    }

    shown = Closing.of(desk.outline)
    if not await confirm("Start the next month?", shown.detail(), "Close this month") { return }
    desk.catch_up()
    if Closing.of(desk.outline) == shown { break }
    toasts.show(changed_meanwhile)
  }

  desk.change(work => {
    work.title = ""

    // The report's box is ticked whenever it appears.
    if not work.outline.has_last_month() { work.options.is_comparing = true }
    work.outline.close_month()
  })

  show_pile()
}

pub action forget_last_month() {
  skip if running

  desk.catch_up()
  while desk.outline.has_last_month() {
    shown = desk.outline.last_month().keys()
    size = shown.size.with_noun("note", "notes")
    detail = "That erases last month's {size}, with all that they taught. This month's stay."
    if not await confirm("Forget last month?", detail, "Forget") { return }
    desk.catch_up()
    if desk.outline.last_month().keys() == shown {
      return desk.change(work => work.outline.forget_last_month())
    }

    toasts.show(changed_meanwhile)
  }
}

pub action start_over() {
  skip if running

  desk.catch_up()
  if await confirm("Start over?", "That erases {all_the_work()}.", "Erase") {
    replace_work(Work {})
  }
}

fn all_the_work() -> Text {
  "your notes and headings{if desk.outline.has_last_month() { ", and last month" } else { "" }}"
}

fn confirm(title: Str, detail: Str, accept: Str) -> Bool {
  await dialog.confirm(title, detail: detail, accept: accept, is_destructive: true)
}
