// Scores a note against what each heading has learned.
//
// A heading's name is so short that a scrap of it, such as the -ing of Billing, can be most of what
// a note is compared with. So scraps may raise a score to the faintest match, and no further.
import ./corpus { Corpus, Vector, likeness }
import ./descent { Score, Scores, least_score }
import ./model { Learned, Model, branch_name_weight }
import ./tree { HeadingId }
import ./words { Word }

const scrap_ceiling = least_score

// `vector` and `said` are those of the note.
pub fn scores_for(model: Model, corpus: Corpus, vector: Vector, said: [Word]) -> Scores {
  claim every heading: HeadingId { result.has(heading) == model.headings.has(heading) }

  nearest = model.nearest(vector)
  var scores = Scores()
  for heading, learned in model.headings {
    evidence = Evidence(learned, vector, nearest.get(heading) else 0.0)

    // Looking for scraps is slow, and most headings score too low for them to matter.
    score = evidence.score()
    scores[heading] = if score <= scrap_ceiling {
      score
    } else {
      max(scrap_ceiling, evidence.without_scraps(learned, corpus, vector, said).score())
    }
  }

  scores
}

// A note's likeness to each thing that one heading has learned.
data Evidence { center: F64, nearest_note: F64, name: F64, branch_names: List<F64> }

fn Evidence.new(learned: Learned, vector: Vector, nearest_note: F64) -> Evidence {
  Evidence {
    center: likeness(vector, learned.center),
    nearest_note,
    name: likeness(learned.name.vector, vector),
    branch_names: learned.branch_names.map(name => likeness(name.vector, vector)),
  }
}

fn Evidence.without_scraps(
  self,
  learned: Learned,
  corpus: Corpus,
  vector: Vector,
  said: [Word],
) -> Evidence {
  name = learned.name.likeness_without_scraps(corpus, vector, said)
  scraps = @name - name
  Evidence {
    // The name is one of the texts that the center is made of, so its scraps counted there too.
    center: @center - learned.name_share * scraps,
    nearest_note: @nearest_note,
    name,
    branch_names: learned.branch_names.map(it => it.likeness_without_scraps(corpus, vector, said)),
  }
}

// A score is half the likeness to a heading's name and notes as a whole, and half that to the
// nearest of them. The first is steadier, and the second finds a small subject in a large, mixed
// heading. Each branch's name that the note has then makes up part of what the score lacks.
fn Evidence.score(self) -> Score {
  var blend = (@center + max(@nearest_note, @name)) / 2.0
  for name in @branch_names { blend += (1.0 - blend) * branch_name_weight * name }
  (blend * 1000.0).to_int_clamped(0, 1000)
}
