// A heading's name is so short that a scrap of it, such as the -ing of Billing, can be most of what
// a note is compared with. So this tells how like it a note is without the scraps.
import ./corpus { Corpus, Vector, likeness }
import ./words { Word }

pub type Name { pub readonly vector: Vector, pieces: List<Word> }

pub fn Name.new(corpus: Corpus, title: Str) -> Name {
  Name { vector: corpus.vector(title), pieces: words.split(title) }
}

// A note's likeness to just those words of the name that it has more than a scrap of.
pub fn Name.firm_likeness(self, corpus: Corpus, text: Str) -> F64 {
  vector = corpus.vector(text)
  if likeness(@vector, vector) == 0.0 { return 0.0 }
  said = words.split(text)
  var echoed = List<Word>()
  for at, word in @pieces {
    is_firm = match words.with_its_kana(@pieces, at) {
      some(whole) => words.fold(text).contains(whole)
      none => is_echoed(word, said)
    }

    if is_firm { echoed.push(word) }
  }

  likeness(corpus.part_of(@vector, echoed), vector)
}

// Whether one of the words that were said has at least half of `word`, and more than a single kanji
// of it. A filler's letters are never compared, so "calling" says nothing for Billing.
fn is_echoed(word: Word, said: [Word]) -> Bool {
  letters = word.folded.chars.list()
  half = max(letters.size.ceil_div(2), if word.script == :kanji { 2 } else { 1 })
  halves = words.windows(letters, min(half, letters.size), 1.0)
  said.any(other => {
    other.folded == word.folded
      or (not other.is_filler() and halves.any(it => other.folded.contains(it.text)))
  })
}
