// What the headings have learned from their lessons, as vectors that a note can be compared with.
import ./corpus { Corpus, Vector, length_of, normalize }
import ./names { Name }
import ./teaching { Lesson }
import ./tree { HeadingId }

pub const branch_name_weight = 0.5

// `share` is how much of the heading's center its own name is.
pub data Names { own: Name, share: F64, of_branches: List<Name> }

// `examples` lists, for each character sequence, the placed notes that have it and its weight in
// each.
pub type Model {
  pub readonly centers: Map<HeadingId, Vector> = Map(),
  pub readonly names: Map<HeadingId, Names> = Map(),
  examples: Map<Int, List<(Size, F64)>> = Map(),
  example_homes: List<HeadingId> = [],
}

spec fn example_count(lessons: [Lesson], heading: HeadingId) -> Int {
  lessons.sum(lesson => if lesson.heading == heading { lesson.texts.size } else { 0 })
}

pub fn learn(corpus: Corpus, lessons: [Lesson]) -> Model {
  claim every heading: HeadingId {
    result.centers.has(heading) == any lesson in lessons { lesson.heading == heading }
  }

  // Each name is learned by its own heading, and each note becomes an example of its own.
  claim every heading: HeadingId { result.names.has(heading) == result.centers.has(heading) }
  claim every heading, learned in result.names {
    any lesson in lessons {
      lesson.heading == heading and identical(learned.own, Name(corpus, lesson.name))
    }
  }

  claim every heading: HeadingId {
    result.example_homes.count(home => home == heading) == example_count(lessons, heading)
  }

  var model = Model {}
  for done, lesson in lessons {
    invariant every heading: HeadingId {
      model.example_homes.count(home => home == heading) == example_count(lessons[..done], heading)
    }

    var center = corpus.sum([lesson.name] + lesson.texts)
    model.names[lesson.heading] = Names {
      own: Name(corpus, lesson.name),
      share: if center.is_empty() { 0.0 } else { 1.0 / length_of(center) },
      of_branches: lesson.branch_names.map(name => Name(corpus, name)),
    }

    normalize(edit center)
    model.centers[lesson.heading] = center
    for added, text in lesson.texts {
      invariant every heading: HeadingId {
        model.example_homes.count(home => home == heading)
          == example_count(lessons[..done], heading)
            + if lesson.heading == heading { added } else { 0 }
      }

      for number, weight in corpus.vector(text) {
        model.examples.get_or_insert(number, []).push((model.example_homes.size, weight))
      }

      model.example_homes.push(lesson.heading)
    }
  }

  model
}

pub fn Model.nearest(self, vector: Vector) -> Map<HeadingId, F64> {
  var sums = List.filled(@example_homes.size, 0.0)
  for number, weight in vector {
    for (example, other) in @examples.get(number) else continue { sums[example] += weight * other }
  }

  var nearest = Map<HeadingId, F64>()
  for example, sum in sums {
    if sum == 0.0 { continue }
    edit best = nearest.get_or_insert(@example_homes[example], 0.0)
    best = max(best, sum)
  }

  nearest
}

pub fn Model.vocabulary(self, heading: HeadingId) -> Vector {
  var sum = copy @centers[heading]
  for name in @names[heading].of_branches {
    for number, weight in name.vector {
      sum.get_or_insert(number, 0.0) += branch_name_weight * weight
    }
  }

  sum
}
