// Chooses a few notes to speak for many.
import ./corpus { Corpus, Vector, likeness }
import ./outline { Note }

// Starred notes come first. After those, each is the most typical of the notes that don't repeat
// what has been quoted.
pub fn choose(corpus: Corpus, notes: [Note], most: Size) -> List<Text> {
  claim every quote in result {
    any note in notes { note.text == quote }
  }

  claim result.size <= most
  claim if most > 0 and not notes.is_empty() { not result.is_empty() }

  center = corpus.center(notes.map(note => note.text))
  var chosen = List<Text>()
  while chosen.size < most {
    fresh = notes.filter(note => not chosen.has(note.text))
    best =
      fresh.max_by(note => (note.is_starred, merit(corpus, note.text, center, chosen))) else break
    chosen.push(best.text)
  }

  chosen
}

fn merit(corpus: Corpus, text: Str, center: Vector, chosen: [Text]) -> Int {
  vector = corpus.vector(text)
  overlap = chosen.map(other => likeness(vector, corpus.vector(other))).max() else 0.0
  (1000.0 * (likeness(vector, center) - 0.6 * overlap)).to_int_clamped(-1000, 1000)
}
