// What closing a month would do, to tell the person beforehand.
import ./counts
import ./outline { NoteId, Outline }

// `sorted` and `unsorted` count this month's notes. `last_month` are those that the sorted would
// replace.
pub data Closing { sorted: Int, unsorted: Int, last_month: List<NoteId> }

pub fn Closing.of(outline: Outline) -> Closing {
  claim result.sorted == outline.notes.values().count(note => note.home is not none)
  claim result.unsorted == outline.notes.values().count(note => note.home is none)

  sorted = counts.sorted_count(outline)
  Closing { sorted, unsorted: outline.notes.size - sorted, last_month: outline.last_month().keys() }
}

pub fn Closing.detail(self) -> Text {
  sorted = @sorted.with_noun("sorted note is", "sorted notes are")
  unsorted = @unsorted.with_noun("unsorted note is", "unsorted notes are")
  warning = if @last_month.is_empty() {
    ""
  } else if @sorted == 0 {
    " The last month that you have stays as it is."
  } else {
    " Only one month is kept, so the older month will go, with its {@last_month.size.with_noun("note", "notes")}."
  }

  "{sorted} kept as last month, and {unsorted} dropped.{warning} Your headings and themes stay."
}
