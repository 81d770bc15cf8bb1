// Last month's figures, to set beside this month's. They're kept apart from the report's lines, so
// they can't alter those.
import ./counts
import ./matching { Key, KeyBook }
import ./outline { LastMonthNote, Outline }
import ./tree { HeadingId, is_in_branch }

// `homeless` is how many of the `total` are under headings since removed. `branches` has no figure
// for a new heading.
pub data Comparison {
  total: Int,
  homeless: Int,
  branches: Map<HeadingId, Int>,
  themes: Map<Text, Int>,
}

// How many of last month's notes are under a heading, as the outline stands now.
spec fn last_month_size(outline: Outline, heading: HeadingId) -> Int {
  outline.last_month().values().count(note => is_in_branch(outline.tree, note.home, heading))
}

pub fn compare(outline: Outline, keys: KeyBook, followed: [Text]) -> Comparison {
  spec notes = outline.last_month().values()
  claim result.total == notes.size and result.homeless == notes.count(note => note.home is none)

  // A heading is only called new if it is, and that never hides any of last month's notes.
  claim every id, _ in outline.tree.headings {
    result.branches.get(id)
      == if outline.was_there_last_month(id) or last_month_size(outline, id) > 0 {
        some(last_month_size(outline, id))
      } else {
        none
      }
  }

  // A theme counts every note that has its phrase, even one that's under no heading.
  claim every phrase in followed {
    result.themes.get(phrase) == notes.count(note => keys.mentions(note.text, Key(phrase)))
  }

  last_month = outline.last_month().values()
  var branches = Map<HeadingId, Int>()
  for id, _ in outline.tree.headings {
    size = last_month.count(note => outline.tree.holds(id, note.home))
    if size > 0 or outline.was_there_last_month(id) { branches[id] = size }
  }

  Comparison {
    total: last_month.size,
    homeless: last_month.count(note => note.home is none),
    branches,
    themes: Map.of(followed, phrase => (phrase, mention_count(last_month, keys, phrase))),
  }
}

fn mention_count(notes: [LastMonthNote], keys: KeyBook, phrase: Str) -> Int {
  claim result == notes.count(note => keys.mentions(note.text, Key(phrase)))

  sought = Key(phrase)
  notes.count(note => keys.mentions(note.text, sought))
}

// A reader who adds up last month's figures finds no note twice, and none missing. The total is the
// top headings' figures and the notes under headings since removed.
pub proof fn last_month_adds_up(outline: Outline, place: HeadingId?) {
  spec notes = outline.last_month().values()
  spec own = notes.count(note => note.home == place)
  spec below = outline.tree.children(place).sum(child => last_month_size(outline, child))
  claim own + below
    == if place is some(heading) { last_month_size(outline, heading) } else { notes.size }

  counts.branches_add_up(outline.tree, notes, note => note.home, place)
}

pub fn Comparison.summary(self) -> Text {
  sorted = "Last month: {@total.with_noun("note", "notes")} sorted"
  if @homeless == 0 { return "{sorted}." }
  "{sorted}, {@homeless} of them under headings since removed."
}

pub type Change = up(Int) | down(Int) | same

pub fn Change.between(last: Int, now: Int) -> Change {
  claim match result {
    :up(rise) => rise > 0 and last + rise == now
    :down(fall) => fall > 0 and last - fall == now
    :same => last == now
  }

  if now > last { :up(now - last) } else if now < last { :down(last - now) } else { :same }
}

pub fn Change.label(self) -> Text {
  match self {
    :up(rise) => "up {rise}"
    :down(fall) => "down {fall}"
    :same => "no change"
  }
}
