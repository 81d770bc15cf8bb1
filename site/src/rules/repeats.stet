// Words can't tell a new call from a repeated paste, so the person says which it is.
import ./outline { Note, Outline }

// The answer to the form's question about repeats.
pub table Repeating | label: Str {
  all_new           | "These are all new calls"
  pasted_before     | "I've pasted some of these before"
}

spec fn times(texts: [Text], text: Text) -> Int { texts.count(other => other == text) }

// The notes that come after as many with their text as are there, in the order pasted.
spec fn beyond(pasted: [Text], there: [Text]) -> [Text] {
  text = pasted.last() else return []
  earlier = pasted[..pasted.size - 1]
  beyond(earlier, there) + if times(earlier, text) >= times(there, text) { [text] } else { [] }
}

// What a paste adds to the notes that are `there`, or none if that needs an answer first.
pub fn notes_to_add(pasted: [Text], there: [Text], repeating: Repeating?) -> List<Text>? {
  claim (result is none) == (repeating is none and pasted.any(text => there.has(text)))

  // Nothing is left out unasked.
  claim if result is some(added) and repeating != Repeating.pasted_before { added == pasted }

  // No call is lost: all that's left out is made up for by notes that are there.
  claim if result is some(added) {
    every text: Text {
      times(there, text) + times(added, text) >= times(pasted, text)
    }
  }

  // Nor is a call that was pasted before counted twice.
  claim if result is some(added) and repeating == Repeating.pasted_before {
    every text: Text {
      times(added, text) == max(0, times(pasted, text) - times(there, text))
    }
  }

  // It's the earliest with each text that are left out, and the rest keep their order.
  claim if result is some(added) and repeating == Repeating.pasted_before {
    added == beyond(pasted, there)
  }

  if repeating == Repeating.all_new { return some(copy pasted) }
  added = unmatched(pasted, there)
  if repeating is none and added.size < pasted.size { none } else { added }
}

// Each note that's there is matched with the first pasted one that has its text and no match yet.
pub fn unmatched(pasted: [Text], there: [Text]) -> List<Text> {
  claim result == beyond(pasted, there)
  claim every text: Text {
    times(result, text) == max(0, times(pasted, text) - times(there, text))
  }

  claim if pasted.any(text => there.has(text)) {
    result.size < pasted.size
  } else {
    result == pasted
  }

  var spare = Map<Text, Int>(), found = List<Text>()
  for text in there { spare.get_or_insert(text, 0) += 1 }
  for at, text in pasted {
    invariant every other: Text {
      (spare.get(other) else 0) == max(0, times(there, other) - times(pasted[..at], other))
    }

    invariant found == beyond(pasted[..at], there)

    if edit spare.get(text) is some(count) and count > 0 { count -= 1 } else { found.push(text) }
  }

  found
}

pub fn texts_in(outline: Outline) -> List<Text> { outline.notes.values().map(note => note.text) }

pub fn add_pasted(edit outline: Outline, pasted: [Text], repeating: Repeating?) {
  spec there = (old outline).notes.values()
  spec added = notes_to_add(pasted, there.map(note => note.text), repeating) else []
  claim outline.notes.values() == there + added.map(text => Note { text })

  // No note that's there is moved, rewritten or removed.
  claim every id, note in (old outline).notes { outline.notes.get(id) == note }
  claim identical(outline.tree, (old outline).tree)
  claim identical(outline.last_month(), (old outline).last_month())

  texts = notes_to_add(pasted, texts_in(outline), repeating) else return
  for at, text in texts {
    invariant outline.notes.values() == there + texts[..at].map(earlier => Note { text: earlier })

    outline.add_note(text)
  }
}
