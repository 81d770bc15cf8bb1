// Chooses a few notes to speak for many.
import ./contacts
import ./corpus { Corpus, Vector, likeness }
import ./outline { Note }

// Starred notes come first. After those, each is the most typical of the notes that don't repeat
// what has been quoted.
pub fn choose(corpus: Corpus, notes: [Note], most: Size, hides_contacts: Bool) -> List<Text> {
  claim every quote in result {
    any note in notes { note.text == quote }
  }

  claim result.size <= most
  claim if hides_contacts {
    every quote in result { not contacts.has_details(quote) }
  }

  // It only falls short when there's nothing else that it may quote.
  claim result.size == most or every note in notes {
    result.has(note.text) or (hides_contacts and contacts.has_details(note.text))
  }

  // A note that can't be quoted still helps to say what's typical.
  center = corpus.center(notes.map(note => note.text))
  quotable = notes.filter(note => not (hides_contacts and contacts.has_details(note.text)))
  var chosen = List<Text>()
  while chosen.size < most {
    fresh = quotable.filter(note => not chosen.has(note.text))
    best =
      fresh.max_by(note => (note.is_starred, merit(corpus, note.text, center, chosen))) else break
    chosen.push(best.text)
  }

  chosen
}

fn merit(corpus: Corpus, text: Str, center: Vector, chosen: [Text]) -> Int {
  vector = corpus.vector(text)
  overlap = chosen.map(other => likeness(vector, corpus.vector(other))).max() else 0.0
  (1000.0 * (likeness(vector, center) - 0.6 * overlap)).to_int_clamped(-1000, 1000)
}
