// What closing a month would do, to tell the person beforehand.
import ./counts
import ./outline { NoteId, Outline }

// `older` are the notes of the last month that's there now.
pub data Closing { kept: Int, dropped: Int, older: List<NoteId> }

pub fn Closing.of(outline: Outline) -> Closing {
  claim result.kept == outline.notes.values().count(note => note.home is not none)
  claim result.dropped == outline.notes.values().count(note => note.home is none)

  kept = counts.sorted_count(outline)
  Closing { kept, dropped: outline.notes.size - kept, older: outline.last_month().keys() }
}

pub fn Closing.detail(self) -> Text {
  kept = @kept.with_noun("sorted note is", "sorted notes are")
  dropped = @dropped.with_noun("unsorted note is", "unsorted notes are")
  warning = if @older.is_empty() {
    ""
  } else if @kept == 0 {
    " The last month that you have stays as it is."
  } else {
    " Only one month is kept, so the older month will go, with its {@older.size.with_noun("note", "notes")}."
  }

  "{kept} kept as last month, and {dropped} dropped.{warning} Your headings and themes stay."
}
