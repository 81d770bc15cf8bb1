// Walks down the outline toward the best match, and stops where it can't tell which way to go.
import ./tree { HeadingId, Tree, is_under }

// How like a heading's own notes a note is, in thousandths.
pub type Score = Int where 0 <= it <= 1000
pub type Scores = Map<HeadingId, Score>

// Anything less than this is chance.
pub const least_score = 120

// `home` is none if there's nothing to suggest. `rivals` are the children that were too close to
// call, with the best first.
pub data Verdict { home: HeadingId?, rivals: List<HeadingId> = [] }

// A branch is as good as the best heading in it.
pub fn strength(tree: Tree, scores: Scores, branch: HeadingId) -> Score {
  claim every id, score in scores {
    if is_under(tree, id, branch) { score <= result }
  }

  claim result == 0 or any id, score in scores { is_under(tree, id, branch) and score == result }

  var best: Score = 0
  for id, score in scores {
    if score > best and tree.is_within(id, branch) { best = score }
  }

  best
}

// Two branches are too close to call unless one is over a third stronger than the other.
fn is_clear_lead(leader: Score, other: Score) -> Bool { 3 * leader > 4 * other }

spec fn leads_its_siblings(tree: Tree, scores: Scores, id: HeadingId) -> Bool {
  every other, heading in tree.headings {
    other == id
      or heading.parent != tree.parent(id)
      or 3 * strength(tree, scores, id) > 4 * strength(tree, scores, other)
  }
}

// Whether a heading's branch matches by more than chance, and better than its parent's own notes.
spec fn draws(tree: Tree, scores: Scores, id: HeadingId) -> Bool {
  strength(tree, scores, id) >= least_score
    and not (tree.parent(id) is some(parent)
      and (scores.get(parent) else 0) >= strength(tree, scores, id))
}

// Each step down to `home` was a clear one, so the way there passes no close call.
pub spec fn is_clearly_reached(tree: Tree, scores: Scores, home: HeadingId?) -> Bool {
  tree.has_place(home) and every step: HeadingId {
    if home is some(inner) and is_under(tree, inner, step) {
      draws(tree, scores, step) and leads_its_siblings(tree, scores, step)
    }
  }
}

// No sibling clearly leads this heading.
spec fn is_in_the_running(tree: Tree, scores: Scores, id: HeadingId) -> Bool {
  every other in tree.children(tree.parent(id)) {
    3 * strength(tree, scores, other) <= 4 * strength(tree, scores, id)
  }
}

// If any child of `place` draws the note, `ids` are all those in the running. Otherwise it's empty.
spec fn are_contenders(tree: Tree, scores: Scores, place: HeadingId?, ids: [HeadingId]) -> Bool {
  children = tree.children(place)
  if every child in children { not draws(tree, scores, child) } { return ids.is_empty() }
  every id: HeadingId {
    ids.has(id) == (children.has(id) and is_in_the_running(tree, scores, id))
  }
}

// There's no clear step down from `place`, and the rivals are the children that are too close.
pub spec fn stops_at(tree: Tree, scores: Scores, place: HeadingId?, rivals: [HeadingId]) -> Bool {
  are_contenders(tree, scores, place, rivals) and every child in tree.children(place) {
    not (draws(tree, scores, child) and leads_its_siblings(tree, scores, child))
  }
}

pub fn descend(tree: Tree, scores: Scores) -> Verdict {
  claim is_clearly_reached(tree, scores, result.home)
  claim stops_at(tree, scores, result.home, result.rivals)

  var home: HeadingId? = none
  loop {
    match contenders(tree, scores, home) {
      [] => return Verdict { home }
      [winner] => home = winner
      rivals => return Verdict { home, rivals }
    }
  }
}

// The strongest child of a place, and any that it doesn't clearly lead. There are none if the place
// itself is the better match, or if nothing matches.
fn contenders(tree: Tree, scores: Scores, place: HeadingId?) -> List<HeadingId> {
  claim every id in result { tree.has(id) and tree.parent(id) == place }
  claim if result is [winner] {
    draws(tree, scores, winner) and leads_its_siblings(tree, scores, winner)
  } else {
    stops_at(tree, scores, place, result)
  }

  children = tree.children(place)
  leader = children.max_by(child => strength(tree, scores, child)) else return []
  best = strength(tree, scores, leader)
  if best < least_score { return [] }
  if place is some(parent) and (scores.get(parent) else 0) >= best { return [] }

  close = children.filter(
    child => child != leader and not is_clear_lead(best, strength(tree, scores, child))
  )
  found = [leader] + close.sorted_by(child => -strength(tree, scores, child))
  prove draws(tree, scores, leader)
  prove every id: HeadingId { found.has(id) == (id == leader or close.has(id)) }
  prove every id in children {
    is_in_the_running(tree, scores, id) == (3 * best <= 4 * strength(tree, scores, id))
  }

  prove are_contenders(tree, scores, place, found)
  if close.first() is some(rival) {
    prove every child in children { not leads_its_siblings(tree, scores, child) } by {
      prove tree.headings.has(leader) and tree.headings.has(rival)
      cases child == leader
    }
  } else {
    prove every child in children {
      child == leader or 3 * best > 4 * strength(tree, scores, child)
    }

    prove leads_its_siblings(tree, scores, leader)
  }

  found
}
