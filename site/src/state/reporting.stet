// The report as it stands, and the ways to take it away.
import browser
import unicode
import widgets/toasts
import ../rules/comparison { compare }
import ../rules/exports
import ../rules/report { Options }
import ./desk
import ./ideas
import ./learning

pub const usual_title = "What customers said"

pub live options = desk.work.options
live own_title = Text(unicode.trim(desk.work.title))
pub live title = if @own_title.is_blank() { Text(usual_title) } else { @own_title }
pub live lines = report.lines(desk.outline, learning.corpus, @options)

pub live comparison = if @options.is_comparing and desk.outline.has_last_month() {
  some(compare(desk.outline, learning.book.keys, desk.work.themes))
} else {
  none
}

live text = exports.as_text(@title, desk.outline, @lines, ideas.followed_themes, @comparison)

pub fn set_title(title: Str, joins_last_step: Bool) {
  desk.change(work => work.title = title, joins_last_step: joins_last_step)
}

pub fn change_options(make_change: fn(edit Options)) {
  desk.change(work => make_change(edit work.options))
}

pub action copy_text() {
  skip if running

  if await Clipboard.write(@text) {
    toasts.show("Copied the report.", kind: :success)
  } else {
    toasts.show("This browser wouldn't copy it. Download it instead.", kind: :error)
  }
}

pub fn download_text() { Files.download(File([@text], "report.txt")) }

pub fn download_notes() {
  Files.download(File([exports.as_csv(desk.outline)], "notes.csv"))
}
