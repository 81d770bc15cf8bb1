// Changes to the work as a whole: a new month, a fresh start, and copies in files.
import browser
import json { Json }
import widgets/dialog
import widgets/toasts
import ../samples/samples { Sample }
import ./desk { Work }
import ./headings
import ./notes
import ./screens

// The field has no default, so some other program's JSON isn't taken for an empty month.
data Backup { what_customers_said: Work }
Backup is Json { is_saved = true }

fn replace_work(work: Work) {
  desk.change(it => it = Work { ..work, outline: work.outline.renumbered_past(it.outline) })
  show_pile()
}

fn show_pile() {
  notes.clear_selection()
  headings.open(none)
  screens.show(:sort)
  screens.show_side(:pile)
}

// If another tab has begun a month, that's shown instead.
pub fn open_sample(sample: Sample) {
  desk.catch_up()
  if desk.is_blank { replace_work(Work { outline: sample.outline() }) }
}

pub fn download_backup() {
  desk.catch_up()
  text = json.encode(Backup { what_customers_said: desk.work })
  Files.download(File([text], "what-customers-said.json"))
}

pub action open_backup(file: File) {
  skip if running

  text = await Files.read_text(file) else ""
  backup = json.try_decode<Backup>(text)
    else return toasts.show("That file isn't a copy that this page saved.", kind: :error)

  desk.catch_up()
  if desk.is_blank
      or await confirm(
        "Open this copy?",
        "It takes the place of your notes and headings.",
        "Open",
      ) {
    replace_work(backup.what_customers_said)
  }
}

pub action start_next_month() {
  skip if running

  detail =
    "Your notes are cleared, with all that was learned from them. Your headings and themes stay."
  if not await confirm("Start the next month?", detail, "Clear the notes") { return }
  desk.change(work => {
    work.title = ""
    work.outline.remove_notes(work.outline.notes.keys())
  })

  show_pile()
}

pub action start_over() {
  skip if running

  if await confirm("Start over?", "Your notes and headings are all erased.", "Erase") {
    replace_work(Work {})
  }
}

fn confirm(title: Str, detail: Str, accept: Str) -> Bool {
  await dialog.confirm(title, detail: detail, accept: accept, is_destructive: true)
}
