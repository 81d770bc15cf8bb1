// A theme is a phrase that runs across branches, such as "firmware update". Following one never
// moves a note, or changes a heading's count.
import ./outline { NoteId, Outline }
import ./phrases { PhraseBook }
import ./tree { HeadingId }

const most_proposed = 4

// The placed notes that mention a theme, in one of the top branches.
pub data Strand { key top: HeadingId, notes: List<NoteId> }

// The longest strand comes first.
pub data Theme { key phrase: Text, strands: List<Strand> }

pub fn Theme.notes(self) -> List<NoteId> { @strands.flat_map(strand => copy strand.notes) }

pub fn trace(outline: Outline, book: PhraseBook, phrase: Str) -> Theme {
  sought = phrases.key_of(phrase)
  var by_top = Map.of(outline.tree.children(none), top => (top, List<NoteId>()))
  for id, note in outline.notes {
    home = note.home else continue
    if book.mentions(note.text, sought) { by_top[outline.tree.top(home)].push(id) }
  }

  strands = by_top.map((top, notes) => Strand { top, notes }).filter(it => not it.notes.is_empty())
  Theme { phrase, strands: strands.sorted_by(strand => -strand.notes.size) }
}

// Finds phrases that no one branch owns, apart from those that are followed already.
pub fn propose(outline: Outline, book: PhraseBook, followed: [Text]) -> List<Theme> {
  var taken = followed.map(phrase => phrases.key_of(phrase)), found = List<Theme>()
  for phrase in scattered(outline, book) {
    if found.size == most_proposed { break }
    if taken.any(other => phrases.overlap(other, phrase.key)) { continue }
    taken.push(phrase.key)
    found.push(trace(outline, book, phrase.label))
  }

  found
}

// A pair of words seldom recurs by chance. Nor does one long word, such as アップデート.
fn is_distinctive(phrase: phrases.Phrase) -> Bool { phrase.is_pair or phrase.key.size >= 12 }

// The most scattered phrases come first.
fn scattered(outline: Outline, book: PhraseBook) -> List<phrases.Phrase> {
  placed = outline.notes.values().filter(note => note.home is not none)
  by_branch = outline.tree.children(none).map(top => {
    inside = placed.filter(note => note.home is some(home) and outline.tree.is_within(home, top))
    book.tally(inside.map(note => note.text))
  })

  var scored = List<(Int, phrases.Phrase)>()
  for sought, tally in book.tally(placed.map(note => note.text)) {
    // A phrase in more than a third of the notes is just how the desk writes them.
    if tally.uses < 3 or tally.uses * 3 > placed.size { continue }
    uses = by_branch.filter_map(tallies => tallies.get(sought)?.uses)
    strays = tally.uses - (uses.max() else 0)
    score = if is_distinctive(tally.phrase) { 2 * strays } else { strays }
    if score >= 3 and strays * 5 >= tally.uses * 2 { scored.push((score, tally.phrase)) }
  }

  scored.sorted_by(entry => -entry.0).map(entry => entry.1)
}
