// Scores a note against what each heading has learned.
import ./corpus { Corpus, Vector, likeness }
import ./descent { Score, Scores, least_score }
import ./model { Model, branch_name_weight }
import ./names { Name }
import ./tree { HeadingId }
import ./words { Word }

// Scraps of a name only raise a score this far, so they can't make or rival a strong match.
const scrap_ceiling = least_score

pub fn scores_for(model: Model, corpus: Corpus, vector: Vector, said: [Word]) -> Scores {
  claim every heading: HeadingId { result.has(heading) == model.centers.has(heading) }

  nearest = model.nearest(vector)
  var scores = Scores()
  for heading, _ in model.centers {
    near = nearest.get(heading) else 0.0
    loose = score(model, heading, vector, near, name => likeness(name.vector, vector))
    scores[heading] = if loose <= scrap_ceiling {
      loose
    } else {
      max(
        scrap_ceiling,
        score(model, heading, vector, near, name => name.firm_likeness(corpus, vector, said)),
      )
    }
  }

  scores
}

// A score is half the likeness to a heading's name and notes as a whole, and half that to the
// nearest of them. The first is steadier, and the second finds a small subject in a large, mixed
// heading. Each branch's name that the note has then makes up part of what the score lacks.
fn score(
  model: Model,
  heading: HeadingId,
  vector: Vector,
  nearest_note: F64,
  likeness_to: fn(Name) -> F64,
) -> Score {
  learned = model.names[heading]
  own = likeness_to(learned.own)
  left_out = likeness(learned.own.vector, vector) - own
  whole = likeness(vector, model.centers[heading]) - learned.share * left_out
  var blend = (whole + max(nearest_note, own)) / 2.0
  for name in learned.of_branches {
    blend += (1.0 - blend) * branch_name_weight * likeness_to(name)
  }

  (blend * 1000.0).to_int_clamped(0, 1000)
}
