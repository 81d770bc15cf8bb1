// Proposes new headings for one whose notes are about several things. A proposal changes nothing.
import ./clusters
import ./corpus { Corpus }
import ./matching { Key }
import ./outline { NoteId, Outline }
import ./phrases { Phrase, PhraseBook }
import ./tree { HeadingId }

const least_notes = 3
const least_core = 5
const most_parts = 5

pub data Part { name: Text, notes: List<NoteId> }

// Returns two parts or more, or else none.
pub fn propose(
  outline: Outline,
  corpus: Corpus,
  book: PhraseBook,
  heading: HeadingId,
) -> List<Part> {
  claim never uses Outline.last_month
  claim result.size != 1
  claim every part in result {
    every id in part.notes { outline.home(id) == heading }
  }

  ids = outline.notes_at(heading)
  if ids.size < 2 * least_notes { return [] }

  // A part isn't named for the heading that it's in, a heading that's there, or another part.
  tree = outline.tree
  var taken = (tree.lineage(heading) + tree.children(heading)).map(id => Key(tree.title(id)))
  var parts = List<Part>()
  texts = ids.map(id => outline.text(id))
  for group in clusters.find(corpus, texts, least_notes) {
    if parts.size == most_parts or group.size * 12 < ids.size { break }
    (name, members) = named(book, texts, group, taken) else continue
    taken.push(name.key)
    parts.push(Part { name: phrases.as_title(name.label), notes: members.map(at => ids[at]) })
  }

  if parts.size >= 2 { parts } else { [] }
}

// A group is only worth proposing if it has a phrase that the other notes seldom use. Returns that,
// and the members that it speaks for.
fn named(book: PhraseBook, texts: [Text], group: [Size], taken: [Key]) -> (Phrase, List<Size>)? {
  members = Set.of(group)
  rest = List
    .filled_by(texts.size, at => Size(at))
    .filter(at => not members.has(at))
    .map(at => texts[at])
  for tally in book.telling(group.map(at => texts[at]), rest, 4) {
    sought = tally.phrase.key
    if taken.any(title => title.includes(sought)) { continue }
    if rest.count(text => book.keys.mentions(text, sought)) * 4 > tally.uses { continue }
    if tally.uses * 3 >= group.size * 2 { return (tally.phrase, copy group) }

    // The group is loose, but enough of it shares the phrase to make a part without the others.
    if tally.uses >= max(least_core, group.size / 3) {
      return (tally.phrase, group.filter(at => book.keys.mentions(texts[at], sought)))
    }
  }

  none
}
