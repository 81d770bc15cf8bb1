// Learns each heading's vocabulary from the notes that are placed, and suggests homes for the rest.
import ./corpus { Corpus, Vector, length_of, likeness, normalize }
import ./descent { Score, Scores, Verdict, is_clearly_reached, least_score, stops_at }
import ./names { Name }
import ./outline { Note, NoteId, Outline }
import ./tree { HeadingId, Tree }
import ./words { Word }

// All that a heading learns from: its name, those of the branches that it's in, and the notes that
// a person has put directly under it, last month or this.
pub data Lesson { heading: HeadingId, name: Text, branch_names: List<Text>, texts: List<Text> }

pub fn lessons(outline: Outline) -> List<Lesson> {
  claim result.map(lesson => lesson.heading) == outline.tree.headings.keys()
  claim every lesson in result {
    lesson.name == name_to_learn(outline.tree, lesson.heading)
      and lesson.branch_names == branch_names(outline.tree, lesson.heading)
      and lesson.texts
        == outline.last_month().values().filter(it => it.home == lesson.heading).map(it => it.text)
          + outline.notes.values()
            .filter(note => note.home == lesson.heading)
            .map(note => note.text)
  }

  last_month = outline.last_month().values()
  outline.tree.headings.keys().map(heading => Lesson {
    heading,
    name: name_to_learn(outline.tree, heading),
    branch_names: branch_names(outline.tree, heading),
    texts: last_month.filter(note => note.home == heading).map(note => note.text)
      + outline.notes.values().filter(note => note.home == heading).map(note => note.text),
  })
}

// The texts of last month that still teach. One under no heading doesn't even say what's rare.
pub fn last_month_examples(outline: Outline) -> List<Text> {
  claim every text: Text {
    result.has(text)
      == any note in outline.last_month().values() { note.text == text and note.home is not none }
  }

  outline.last_month().values().filter(note => note.home is not none).map(note => note.text)
}

// Whatever is still to sort, and wherever it might go, the same placed notes teach the same.
pub proof fn only_placed_notes_teach(a: Outline, b: Outline) {
  require identical(a.tree, b.tree) and placed_notes(a) == placed_notes(b)
  require a.last_month().values() == b.last_month().values()
  claim if lessons(a) returns first {
    if lessons(b) returns second { first == second }
  }

  prove every heading: HeadingId {
    a.notes.values().filter(note => note.home == heading)
      == b.notes.values().filter(note => note.home == heading)
  } by {
    // In each outline, a heading's notes can be found from the placed ones alone.
    is_placed_if_under(a.notes.values(), heading)
    is_placed_if_under(b.notes.values(), heading)
  }
}

// Whatever was left unsorted when a month closed, what's kept to learn from is the same.
pub proof fn dropped_notes_teach_nothing(a: Outline, b: Outline) {
  require identical(a.tree, b.tree) and placed_notes(a) == placed_notes(b)
  require a.last_month().values() == b.last_month().values()
  claim if closed(a) returns first {
    if closed(b) returns second {
      first.notes.is_empty() and first.last_month().values() == second.last_month().values()
    }
  }
}

fn closed(take outline: Outline) -> Outline {
  outline.close_month()
  outline
}

proof fn is_placed_if_under(notes: [Note], heading: HeadingId) {
  claim notes.filter(note => note.home is not none).filter(note => note.home == heading)
    == notes.filter(note => note.home == heading)
}

spec fn placed_notes(outline: Outline) -> [Note] {
  outline.notes.values().filter(note => note.home is not none)
}

fn is_parent(tree: Tree, heading: HeadingId) -> Bool { not tree.children(heading).is_empty() }

fn name_to_learn(tree: Tree, heading: HeadingId) -> Text {
  if is_parent(tree, heading) { "" } else { tree.title(heading) }
}

// A parent's title counts alike for it and for all that's below it. So it draws a note into the
// branch, without competing with the children or choosing between them.
fn branch_names(tree: Tree, heading: HeadingId) -> List<Text> {
  tree.lineage(heading).filter(id => is_parent(tree, id)).map(id => tree.title(id))
}

const branch_name_weight = 0.5

// `share` is how much of the heading's center its own name is.
data Names { own: Name, share: F64, of_branches: List<Name> }

// `examples` lists, for each character sequence, the placed notes that have it and its weight in
// each.
pub type Model {
  centers: Map<HeadingId, Vector> = Map(),
  names: Map<HeadingId, Names> = Map(),
  examples: Map<Int, List<(Size, F64)>> = Map(),
  example_homes: List<HeadingId> = [],
}

spec fn example_count(lessons: [Lesson], heading: HeadingId) -> Int {
  lessons.sum(lesson => if lesson.heading == heading { lesson.texts.size } else { 0 })
}

pub fn learn(corpus: Corpus, lessons: [Lesson]) -> Model {
  claim every heading: HeadingId {
    result.centers.has(heading) == any lesson in lessons { lesson.heading == heading }
  }

  // Each name is learned by its own heading, and each note becomes an example of its own.
  claim every heading: HeadingId { result.names.has(heading) == result.centers.has(heading) }
  claim every heading, learned in result.names {
    any lesson in lessons {
      lesson.heading == heading and identical(learned.own, Name(corpus, lesson.name))
    }
  }

  claim every heading: HeadingId {
    result.example_homes.count(home => home == heading) == example_count(lessons, heading)
  }

  var model = Model {}
  for done, lesson in lessons {
    invariant every heading: HeadingId {
      model.example_homes.count(home => home == heading) == example_count(lessons[..done], heading)
    }

    var center = corpus.sum([lesson.name] + lesson.texts)
    model.names[lesson.heading] = Names {
      own: Name(corpus, lesson.name),
      share: if center.is_empty() { 0.0 } else { 1.0 / length_of(center) },
      of_branches: lesson.branch_names.map(name => Name(corpus, name)),
    }

    normalize(edit center)
    model.centers[lesson.heading] = center
    for added, text in lesson.texts {
      invariant every heading: HeadingId {
        model.example_homes.count(home => home == heading)
          == example_count(lessons[..done], heading)
            + if lesson.heading == heading { added } else { 0 }
      }

      for number, weight in corpus.vector(text) {
        model.examples.get_or_insert(number, []).push((model.example_homes.size, weight))
      }

      model.example_homes.push(lesson.heading)
    }
  }

  model
}

// Scraps of a name only raise a score this far, so they can't make or rival a strong match.
const scrap_ceiling = least_score

fn Model.scores(self, corpus: Corpus, vector: Vector, said: [Word]) -> Scores {
  claim every heading: HeadingId { result.has(heading) == @centers.has(heading) }

  nearest = @nearest(vector)
  var scores = Scores()
  for heading, _ in @centers {
    near = nearest.get(heading) else 0.0
    loose = @score(heading, vector, near, name => likeness(name.vector, vector))
    scores[heading] = if loose <= scrap_ceiling {
      loose
    } else {
      max(
        scrap_ceiling,
        @score(heading, vector, near, name => name.firm_likeness(corpus, vector, said)),
      )
    }
  }

  scores
}

// A score is half the likeness to a heading's name and notes as a whole, and half that to the
// nearest of them. The first is steadier, and the second finds a small subject in a large, mixed
// heading. Each branch's name that the note has then makes up part of what the score lacks.
fn Model.score(
  self,
  heading: HeadingId,
  vector: Vector,
  nearest_note: F64,
  likeness_to: fn(Name) -> F64,
) -> Score {
  learned = @names[heading]
  own = likeness_to(learned.own)
  left_out = likeness(learned.own.vector, vector) - own
  whole = likeness(vector, @centers[heading]) - learned.share * left_out
  var blend = (whole + max(nearest_note, own)) / 2.0
  for name in learned.of_branches {
    blend += (1.0 - blend) * branch_name_weight * likeness_to(name)
  }

  (blend * 1000.0).to_int_clamped(0, 1000)
}

fn Model.nearest(self, vector: Vector) -> Map<HeadingId, F64> {
  var sums = List.filled(@example_homes.size, 0.0)
  for number, weight in vector {
    for (example, other) in @examples.get(number) else continue { sums[example] += weight * other }
  }

  var nearest = Map<HeadingId, F64>()
  for example, sum in sums {
    if sum == 0.0 { continue }
    edit best = nearest.get_or_insert(@example_homes[example], 0.0)
    best = max(best, sum)
  }

  nearest
}

// `home` and `rivals` are as in a Verdict. `clues` are the words of the note that led there.
pub data Suggestion {
  home: HeadingId?,
  rivals: List<HeadingId>,
  is_strong: Bool,
  clues: List<Word>,
}

const strong_score = 250

pub table Kind | label: Str {
  strong       | "Strong"
  weak         | "Weak"
  close_call   | "Close call"
  no_match     | "No match"
}

pub fn Suggestion.kind(self) -> Kind {
  // So accepting the strong suggestions never settles a close call.
  claim (result == :close_call) == not @rivals.is_empty()
  claim (result == :strong) == (@is_strong and @home is not none and @rivals.is_empty())

  if not @rivals.is_empty() { return :close_call }
  if @home is none { return :no_match }
  if @is_strong { :strong } else { :weak }
}

// A suggestion goes down for as long as the way is clear, and stops at the first close call.
spec fn follows_scores(
  model: Model,
  corpus: Corpus,
  tree: Tree,
  text: Str,
  suggestion: Suggestion,
) -> Bool {
  opaque

  scores = model.scores(corpus, corpus.vector(text), words.split(text))
  is_clearly_reached(tree, scores, suggestion.home)
    and stops_at(tree, scores, suggestion.home, suggestion.rivals)
}

fn Model.judge(self, corpus: Corpus, tree: Tree, text: Str) -> Suggestion {
  claim follows_scores(self, corpus, tree, text, result)

  (vector, said) = (corpus.vector(text), words.split(text))
  scores = @scores(corpus, vector, said)
  Verdict { home, rivals } = descent.descend(tree, scores)
  (best, score) = scores.into_list().max_by(entry => entry.1)
    else return Suggestion { home, rivals, is_strong: false, clues: [] }

  has_lead = home is not none or not rivals.is_empty()
  clues = if has_lead { clues_in(corpus, vector, said, @vocabulary(best)) } else { [] }
  Suggestion { home, rivals, is_strong: home is not none and score >= strong_score, clues }
}

fn Model.vocabulary(self, heading: HeadingId) -> Vector {
  var sum = copy @centers[heading]
  for name in @names[heading].of_branches {
    for number, weight in name.vector {
      sum.get_or_insert(number, 0.0) += branch_name_weight * weight
    }
  }

  sum
}

// The words that did at least a third as much as the most telling one.
fn clues_in(corpus: Corpus, vector: Vector, said: [Word], center: Vector) -> List<Word> {
  shares = corpus.shares(vector, said, center)
  most = shares.map(share => share.1).max() else 0.0
  shares.filter(share => share.1 * 3.0 > most).map(share => share.0)
}

pub fn suggest(outline: Outline, corpus: Corpus) -> Map<NoteId, Suggestion> {
  // Only the notes that are still to sort get a suggestion.
  claim every id: NoteId {
    result.has(id) == (outline.notes.has(id) and outline.home(id) is none)
  }

  // Each is judged by itself, from the lessons alone, so no suggestion bears on another.
  claim every id, suggestion in result {
    suggestion == learn(corpus, lessons(outline)).judge(corpus, outline.tree, outline.text(id))
  }

  // The home that's offered never lies past a close call, or short of a clear lead.
  claim every id, suggestion in result {
    follows_scores(
      learn(corpus, lessons(outline)),
      corpus,
      outline.tree,
      outline.text(id),
      suggestion,
    )
  }

  model = learn(corpus, lessons(outline))
  Map.of(outline.notes_at(none), id => (id, model.judge(corpus, outline.tree, outline.text(id))))
}
