// A heading's name is so short that a scrap of it, such as the -ing of Billing, can be most of what
// a note is compared with. So this tells how like it a note is without the scraps.
import ./corpus { Corpus, Vector, likeness }
import ./words { Word }

pub type Name { pub readonly vector: Vector, pieces: List<Word> }

pub fn Name.new(corpus: Corpus, title: Str) -> Name {
  Name { vector: corpus.vector(title), pieces: words.split(title) }
}

// A note's likeness to just those words of the name that it has more than a scrap of.
pub fn Name.firm_likeness(self, corpus: Corpus, note: Vector, said: [Word]) -> F64 {
  loose = likeness(@vector, note)
  if loose == 0.0 { return 0.0 }
  var echoed = List<Word>()
  for at, word in @pieces {
    if @is_echoed(at, said) { echoed.push(word) }
  }

  if echoed.size == @pieces.size { loose } else { likeness(corpus.part_of(@vector, echoed), note) }
}

// Whether one of the words that were said has at least half of this one, and more than a single
// kanji.
fn Name.is_echoed(self, at: Size, said: [Word]) -> Bool {
  if words.with_its_kana(@pieces, at) is some(whole) {
    return said.map(other => other.folded).join("").contains(whole)
  }

  word = @pieces[at]
  if said.any(other => other.folded == word.folded) { return true }
  letters = word.folded.chars.list()
  half = max(letters.size.ceil_div(2), if word.script == :kanji { 2 } else { 1 })
  halves = words.windows(letters, min(half, letters.size), 1.0)

  // A filler's letters are never compared, so "calling" says nothing for Billing.
  said.any(other => not other.is_filler() and halves.any(it => other.folded.contains(it.text)))
}
