// Finds groups of similar texts, by joining the two most alike until none are alike enough.
import ./corpus { Corpus, likeness }

// Joining takes cubic time, so in a long list only this many texts form the groups.
const most_seeds = 80

const least_likeness = 0.07

// Returns positions in `texts`, with the largest group first. A text that's like no others is in no
// group, and none is in two.
pub fn find(corpus: Corpus, texts: [Text], least_size: Size) -> List<List<Size>> {
  seed_count = min(texts.size, most_seeds)
  seeds = List.filled_by(seed_count, i => Size(i * texts.size / seed_count))
  var groups = join_alike(corpus, seeds.map(at => texts[at]))
    .filter(group => group.size >= least_size)
    .map(group => group.map(i => seeds[i]))

  centers = groups.map(group => corpus.center(group.map(at => texts[at])))
  for at, text in texts {
    if seeds.has(at) { continue }
    scores = centers.map(center => likeness(corpus.vector(text), center))
    best = scores.max() else break
    if best > 2.0 * least_likeness and scores.find(best) is some(nearest) {
      groups[nearest].push(at)
    }
  }

  groups.map(group => group.sorted()).sorted_by(group => -group.size)
}

fn join_alike(corpus: Corpus, texts: [Text]) -> List<List<Size>> {
  vectors = texts.map(text => corpus.vector(text))
  var groups: List<List<Size>> = List.filled_by(texts.size, i => [i])

  // Each link is the mean likeness between the texts of two groups.
  var links = vectors.map(a => vectors.map(b => likeness(a, b)))

  // Whatever all the texts share, such as their heading's own word, mustn't join them.
  bar = max(least_likeness, 1.1 * mean_between(links))
  while strongest_link(links, bar) is some((kept, gone)) {
    share = F64(groups[gone].size) / F64(groups[kept].size + groups[gone].size)
    for other in 0..groups.size {
      links[kept][other] += (links[gone][other] - links[kept][other]) * share
      links[other][kept] = links[kept][other]
    }

    joining = groups.remove(gone)
    groups[kept].extend(joining)
    _ = links.remove(gone)
    for edit row in links { _ = row.remove(gone) }
  }

  groups
}

fn mean_between(links: [List<F64>]) -> F64 {
  var sum = 0.0
  for a, row in links {
    for b in 0..a { sum += row[b] }
  }

  sum / F64(max(links.size * (links.size - 1) / 2, 1))
}

// The earlier group comes first.
fn strongest_link(links: [List<F64>], bar: F64) -> (Size, Size)? {
  var best = bar, found: (Size, Size)? = none
  for later, row in links {
    for earlier in 0..later {
      if row[earlier] > best {
        best = row[earlier]
        found = (earlier, later)
      }
    }
  }

  found
}
