// Words can't tell a new call from a repeated paste, so the person says which it is.

pub table Answer | label: Str {
  all_new        | "These are all new calls"
  pasted_before  | "I've pasted some of these before"
}

spec fn times(texts: [Text], text: Text) -> Int { texts.count(other => other == text) }

// What a paste adds to the notes that are `there`, or none if that needs an answer first.
pub fn notes_to_add(pasted: [Text], there: [Text], answer: Answer?) -> List<Text>? {
  claim (result is none) == (answer is none and pasted.any(text => there.has(text)))
  // Nothing is left out unasked.
  claim if result is some(added) and answer != Answer.pasted_before { added == pasted }
  // No call is lost: all that's left out is made up for by notes that are there.
  claim if result is some(added) {
    every text: Text { times(there, text) + times(added, text) >= times(pasted, text) }
  }

  // Nor is a call that was pasted before counted twice.
  claim if result is some(added) and answer == Answer.pasted_before {
    every text: Text { times(added, text) == max(0, times(pasted, text) - times(there, text)) }
  }

  if answer == Answer.all_new { return some(copy pasted) }
  known = Set.of(there)
  pasted.filter(text => not known.has(text))
}
