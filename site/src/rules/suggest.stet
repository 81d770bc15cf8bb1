// Suggests homes for the notes that are still to sort. teaching.stet gathers each heading's lesson,
// model.stet learns it, scoring.stet scores a note against that, and descent.stet picks the home.
import ./corpus { Corpus, Vector }
import ./descent { Verdict, is_clearly_reached, stops_at }
import ./model { Model, learn }
import ./outline { NoteId, Outline }
import ./scoring { scores_for }
import ./teaching { lessons }
import ./tree { HeadingId, Tree }
import ./words { Word }

// `home` and `rivals` are as in a Verdict. `clues` are the words of the note that led there.
pub data Suggestion {
  home: HeadingId?,
  rivals: List<HeadingId>,
  is_strong: Bool,
  clues: List<Word>,
}

const strong_score = 250

pub table Kind | label: Str {
  strong       | "Strong"
  weak         | "Weak"
  close_call   | "Close call"
  no_match     | "No match"
}

pub fn Suggestion.kind(self) -> Kind {
  // So accepting the strong suggestions never settles a close call.
  claim (result == :close_call) == not @rivals.is_empty()
  claim (result == :strong) == (@is_strong and @home is not none and @rivals.is_empty())

  if not @rivals.is_empty() { return :close_call }
  if @home is none { return :no_match }
  if @is_strong { :strong } else { :weak }
}

// A suggestion goes down for as long as the way is clear, and stops at the first close call.
spec fn follows_scores(
  model: Model,
  corpus: Corpus,
  tree: Tree,
  text: Str,
  suggestion: Suggestion,
) -> Bool {
  opaque

  scores = scores_for(model, corpus, corpus.vector(text), words.split(text))
  is_clearly_reached(tree, scores, suggestion.home)
    and stops_at(tree, scores, suggestion.home, suggestion.rivals)
}

fn judge(model: Model, corpus: Corpus, tree: Tree, text: Str) -> Suggestion {
  claim follows_scores(model, corpus, tree, text, result)

  (vector, said) = (corpus.vector(text), words.split(text))
  scores = scores_for(model, corpus, vector, said)
  Verdict { home, rivals } = descent.descend(tree, scores)
  (best, score) = scores.into_list().max_by(entry => entry.1)
    else return Suggestion { home, rivals, is_strong: false, clues: [] }

  has_lead = home is not none or not rivals.is_empty()
  clues = if has_lead {
    clues_in(corpus, vector, said, model.headings[best].vocabulary())
  } else {
    []
  }

  Suggestion { home, rivals, is_strong: home is not none and score >= strong_score, clues }
}

// The words that did at least a third as much as the most telling one.
fn clues_in(corpus: Corpus, vector: Vector, said: [Word], center: Vector) -> List<Word> {
  shares = corpus.shares(vector, said, center)
  most = shares.map(share => share.1).max() else 0.0
  shares.filter(share => share.1 * 3.0 > most).map(share => share.0)
}

pub fn suggest(outline: Outline, corpus: Corpus) -> Map<NoteId, Suggestion> {
  // Only the notes that are still to sort get a suggestion.
  claim every id: NoteId {
    result.has(id) == (outline.notes.has(id) and outline.home(id) is none)
  }

  // Each is judged by itself, from the lessons alone, so no suggestion bears on another.
  claim every id, suggestion in result {
    suggestion == judge(learn(corpus, lessons(outline)), corpus, outline.tree, outline.text(id))
  }

  // The home that's offered never lies past a close call, or short of a clear lead.
  claim every id, suggestion in result {
    follows_scores(
      learn(corpus, lessons(outline)),
      corpus,
      outline.tree,
      outline.text(id),
      suggestion,
    )
  }

  model = learn(corpus, lessons(outline))
  Map.of(outline.notes_at(none), id => (id, judge(model, corpus, outline.tree, outline.text(id))))
}
