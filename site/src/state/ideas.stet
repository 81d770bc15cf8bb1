// Proposals about the outline as a whole. They come from the placed notes alone.
import widgets/toasts
import ../rules/outline { NoteId }
import ../rules/splits { Part }
import ../rules/themes
import ../rules/tree { HeadingId, Title }
import ./desk
import ./headings
import ./learning

pub data Split { key heading: HeadingId, parts: List<Part> }

// The split that's being gone over. It's a copy, so it holds still meanwhile.
pub var reviewing: Split? = none

pub live proposed_splits = headings.tree.below(none).filter_map(heading => {
  parts = splits.propose(desk.outline, learning.corpus, learning.book, heading)
  if parts.is_empty() { none } else { some(Split { heading, parts }) }
})

pub live proposed_themes = themes.propose(desk.outline, learning.book, desk.work.themes)

pub live followed_themes =
  desk.work.themes.map(phrase => themes.trace(desk.outline, learning.book.keys, phrase))

// They're in order of size, so following one doesn't move it from under the pointer.
pub live all_themes =
  (@followed_themes + @proposed_themes).sorted_by(theme => (-theme.notes().size, theme.phrase))

pub live count = @proposed_splits.size + @proposed_themes.size

pub fn follow(phrase: Str) {
  var same: Text? = none
  desk.change(work => same = themes.follow(edit work.themes, phrase))
  if same is some(theme) { toasts.show("You already follow “{theme}”.") }
}

pub fn unfollow(phrase: Str) {
  desk.change(work => themes.unfollow(edit work.themes, phrase))
}

pub fn review(split: Split?) { @reviewing = split }

pub fn split(heading: HeadingId, parts: [(Title, List<NoteId>)]) {
  desk.change(work => for (title, ids) in parts { work.outline.split_off(heading, title, ids) })
  toasts.show(
    "Added {parts.size.with_noun("heading", "headings")} under {headings.tree.title(heading)}."
  )
}
