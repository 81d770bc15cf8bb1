// What the headings have learned from their lessons, as vectors that a note can be compared with.
import ./corpus { Corpus, Vector, length_of, normalize }
import ./names { Name }
import ./teaching { Lesson }
import ./tree { HeadingId }

// The name of a branch that a heading is in says less than its own name does.
pub const branch_name_weight = 0.5

// What one heading has learned. Its `center` is the sum of its name's vector and its notes', scaled
// to a length of 1. `name_share` is that scale, and so is how much the name counts for in it.
pub data Learned { center: Vector, name: Name, name_share: F64, branch_names: List<Name> }

fn Learned.new(corpus: Corpus, lesson: Lesson) -> Learned {
  var center = corpus.sum([lesson.name] + lesson.texts)
  name_share = if center.is_empty() { 0.0 } else { 1.0 / length_of(center) }
  normalize(edit center)
  Learned {
    center,
    name: Name(corpus, lesson.name),
    name_share,
    branch_names: lesson.branch_names.map(name => Name(corpus, name)),
  }
}

// `examples` lists, for each character sequence, the placed notes that have it and its weight in
// each.
pub type Model {
  pub readonly headings: Map<HeadingId, Learned> = Map(),
  examples: Map<Int, List<(Size, F64)>> = Map(),
  example_homes: List<HeadingId> = [],
}

spec fn example_count(lessons: [Lesson], heading: HeadingId) -> Int {
  lessons.sum(lesson => if lesson.heading == heading { lesson.texts.size } else { 0 })
}

pub fn learn(corpus: Corpus, lessons: [Lesson]) -> Model {
  claim every heading: HeadingId {
    result.headings.has(heading) == any lesson in lessons { lesson.heading == heading }
  }

  // Each name is learned by its own heading, and each note becomes an example of its own.
  claim every heading, learned in result.headings {
    any lesson in lessons {
      lesson.heading == heading and identical(learned.name, Name(corpus, lesson.name))
    }
  }

  claim every heading: HeadingId {
    result.example_homes.count(home => home == heading) == example_count(lessons, heading)
  }

  var model = Model {}
  for done, lesson in lessons {
    invariant every heading: HeadingId {
      model.example_homes.count(home => home == heading) == example_count(lessons[..done], heading)
    }

    model.headings[lesson.heading] = Learned(corpus, lesson)
    for added, text in lesson.texts {
      invariant every heading: HeadingId {
        model.example_homes.count(home => home == heading)
          == example_count(lessons[..done], heading)
            + if lesson.heading == heading { added } else { 0 }
      }

      for number, weight in corpus.vector(text) {
        model.examples.get_or_insert(number, []).push((model.example_homes.size, weight))
      }

      model.example_homes.push(lesson.heading)
    }
  }

  model
}

// For each heading, a vector's likeness to the nearest of its notes, unless that's 0.
pub fn Model.nearest(self, vector: Vector) -> Map<HeadingId, F64> {
  var sums = List.filled(@example_homes.size, 0.0)
  for number, weight in vector {
    for (example, other) in @examples.get(number) else continue { sums[example] += weight * other }
  }

  var nearest = Map<HeadingId, F64>()
  for example, sum in sums {
    if sum == 0.0 { continue }
    edit best = nearest.get_or_insert(@example_homes[example], 0.0)
    best = max(best, sum)
  }

  nearest
}

// All that draws a note to a heading, for finding the note's words that did.
pub fn Learned.vocabulary(self) -> Vector {
  var sum = copy @center
  for name in @branch_names {
    for number, weight in name.vector {
      sum.get_or_insert(number, 0.0) += branch_name_weight * weight
    }
  }

  sum
}
