// Walks down the outline toward the best match, and stops where it can't tell which way to go.
import ./tree { HeadingId, Tree, is_under }

// How like a heading's own notes a note is, in thousandths.
pub type Score = Int where 0 <= it <= 1000
pub type Scores = Map<HeadingId, Score>

// Anything less than this is chance.
const least_score = 120

// `home` is none if there's nothing to suggest. `rivals` are the children that were too close to
// call, with the best first.
pub data Verdict { home: HeadingId?, rivals: List<HeadingId> = [] }

// A branch is as good as the best heading in it.
pub fn strength(tree: Tree, scores: Scores, branch: HeadingId) -> Score {
  claim every id, score in scores {
    if is_under(tree, id, branch) { score <= result }
  }

  claim result == 0 or any id, score in scores { is_under(tree, id, branch) and score == result }

  var best: Score = 0
  for id, score in scores {
    if score > best and tree.is_within(id, branch) { best = score }
  }

  best
}

// Two branches are too close to call unless one is over a third stronger than the other.
fn is_clear_lead(leader: Score, other: Score) -> Bool { 3 * leader > 4 * other }

spec fn leads_its_siblings(tree: Tree, scores: Scores, id: HeadingId) -> Bool {
  every other, heading in tree.headings {
    other == id
      or heading.parent != tree.parent(id)
      or 3 * strength(tree, scores, id) > 4 * strength(tree, scores, other)
  }
}

pub fn descend(tree: Tree, scores: Scores) -> Verdict {
  claim tree.has_place(result.home)

  // It never goes past a close call, at any level.
  claim every step: HeadingId {
    if result.home is some(home) and is_under(tree, home, step) {
      leads_its_siblings(tree, scores, step)
    }
  }

  var home: HeadingId? = none
  loop {
    match contenders(tree, scores, home) {
      [] => return Verdict { home }
      [winner] => home = winner
      rivals => return Verdict { home, rivals }
    }
  }
}

// The strongest child of a place, and any that it doesn't clearly lead. There are none if the place
// itself is the better match, or if nothing matches.
fn contenders(tree: Tree, scores: Scores, place: HeadingId?) -> List<HeadingId> {
  claim every id in result { tree.has(id) and tree.parent(id) == place }
  claim if result is [winner] { leads_its_siblings(tree, scores, winner) }

  children = tree.children(place)
  leader = children.max_by(child => strength(tree, scores, child)) else return []
  best = strength(tree, scores, leader)
  if best < least_score { return [] }
  if place is some(parent) and (scores.get(parent) else 0) >= best { return [] }

  close = children.filter(
    child => child != leader and not is_clear_lead(best, strength(tree, scores, child))
  )
  [leader] + close.sorted_by(child => -strength(tree, scores, child))
}
