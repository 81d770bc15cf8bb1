// A heading's name, and which of its words a note has more than a scrap of. scoring.stet says why
// that matters.
import ./corpus { Corpus, Vector, likeness }
import ./words { Word }

pub type Name { pub readonly vector: Vector, pieces: List<Word> }

pub fn Name.new(corpus: Corpus, title: Str) -> Name {
  Name { vector: corpus.vector(title), pieces: words.split(title) }
}

// A note's likeness to just those words of the name that it has more than a scrap of.
pub fn Name.likeness_without_scraps(self, corpus: Corpus, note: Vector, said: [Word]) -> F64 {
  whole = likeness(@vector, note)
  if whole == 0.0 { return 0.0 }
  var echoed = List<Word>()
  for at, word in @pieces {
    if @is_echoed(at, said) { echoed.push(word) }
  }

  if echoed.size == @pieces.size { whole } else { likeness(corpus.part_of(@vector, echoed), note) }
}

// Whether one of the words that were said has more than a scrap of this one.
fn Name.is_echoed(self, at: Size, said: [Word]) -> Bool {
  if words.with_its_kana(@pieces, at) is some(whole) {
    return said.map(other => other.folded).join("").contains(whole)
  }

  word = @pieces[at]
  if said.any(other => other.folded == word.folded) { return true }
  halves = halves_of(word)

  // A filler's letters are never compared, so "calling" says nothing for Billing.
  said.any(other => not other.is_filler() and halves.any(half => other.folded.contains(half)))
}

// The shortest parts of a word that are more than scraps. Each is at least half of it, and isn't a
// single kanji unless the word is.
fn halves_of(word: Word) -> List<Text> {
  letters = word.folded.chars.list()
  half = max(letters.size.ceil_div(2), if word.script == :kanji { 2 } else { 1 })
  size = min(half, letters.size)
  List.filled_by(letters.size - size + 1, start => words.text_of(letters[start..start + size]))
}
