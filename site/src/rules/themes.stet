// A theme is a phrase that runs across branches, such as "firmware update". Following one never
// moves a note, or changes a heading's count.
import ./matching { Key, KeyBook }
import ./outline { NoteId, Outline }
import ./phrases { PhraseBook }
import ./tree { HeadingId, is_in_branch }

const most_proposed = 4

// The placed notes that mention a theme, in one of the top branches.
pub data Strand { key top: HeadingId, notes: List<NoteId> }

// The longest strand comes first.
pub data Theme { key phrase: Text, strands: List<Strand> }

pub fn Theme.notes(self) -> List<NoteId> {
  claim result.size == @strands.sum(strand => strand.notes.size)

  @strands.flat_map(strand => copy strand.notes)
}

// The notes that have a phrase, wherever they are.
fn mentioning(outline: Outline, keys: KeyBook, phrase: Str) -> List<NoteId> {
  claim every id in result { outline.notes.has(id) }
  claim every id, note in outline.notes { result.has(id) == keys.mentions(note.text, Key(phrase)) }

  claim every later in 0..result.size {
    every earlier in 0..later { result[earlier] != result[later] }
  }

  sought = Key(phrase)
  outline.notes.keys().filter(id => keys.mentions(outline.notes[id].text, sought))
}

pub fn trace(outline: Outline, keys: KeyBook, phrase: Str) -> Theme {
  spec sought = mentioning(outline, keys, phrase)
  claim result.phrase == phrase
  claim never uses Outline.last_month

  // A strand has just the notes in its branch that have the phrase.
  claim every strand in result.strands {
    outline.tree.parent(strand.top) is none
      and strand.notes
        == sought.filter(id => is_in_branch(outline.tree, outline.home(id), strand.top))
  }

  // Each placed note that has the phrase is counted once, and no unsorted one is.
  claim every id in sought {
    outline.home(id) is none
      or any strand in result.strands { is_in_branch(outline.tree, outline.home(id), strand.top) }
  }

  claim result.strands.sum(strand => strand.notes.size)
    == sought.count(id => outline.home(id) is not none)

  ids = mentioning(outline, keys, phrase)
  var by_top = Map.of(outline.tree.children(none), top => (top, List<NoteId>()))
  for i, id in ids {
    invariant every top: HeadingId {
      by_top.has(top) == (outline.tree.has(top) and outline.tree.parent(top) is none)
    }

    invariant every top, notes in by_top {
      notes == ids[..i].filter(it => is_in_branch(outline.tree, outline.home(it), top))
    }

    invariant by_top.values().sum(notes => notes.size)
      == ids[..i].count(it => outline.home(it) is not none)

    home = outline.home(id) else continue
    by_top[outline.tree.top(home)].push(id)
  }

  gathered = by_top.map((top, notes) => Strand { top, notes })
  strands = gathered.filter(it => not it.notes.is_empty())
  prove gathered.sum(it => it.notes.size) == by_top.values().sum(notes => notes.size)
  prove strands.sum(it => it.notes.size) == gathered.sum(it => it.notes.size)
  prove every top, notes in by_top {
    notes.is_empty() or any strand in strands { strand.top == top }
  }

  ranked = strands.sorted_by(strand => -strand.notes.size)
  prove every id in ids {
    outline.home(id) is none
      or any strand in ranked { is_in_branch(outline.tree, outline.home(id), strand.top) }
  } by {
    if outline.home(id) is some(home) {
      top = outline.tree.top(home)
      prove by_top.has(top)
        and by_top[top].has(id)
        and is_in_branch(outline.tree, outline.home(id), top)
      prove any strand in ranked { strand.top == top }
    }
  }

  Theme { phrase, strands: ranked }
}

// If the phrase is taken for a theme that's followed already, that one is returned and stays.
pub fn follow(edit followed: List<Text>, phrase: Str) -> Text? {
  spec key = Key(phrase)
  claim (result is none) == (old followed).all(theme => Key(theme) != key)

  // No theme is removed, respelled or moved.
  claim followed == if result is none { old followed + [Text(phrase)] } else { old followed }

  sought = Key(phrase)
  if followed.first_where(theme => Key(theme) == sought) is some(same) { return same }
  followed.push(phrase)
  none
}

pub fn unfollow(edit followed: List<Text>, phrase: Str) {
  // Every other theme stays, even one that counts just the same notes.
  claim followed == (old followed).filter(theme => theme != phrase)

  followed.retain(theme => theme != phrase)
}

// Finds phrases that no one branch owns, apart from those that are followed already.
pub fn propose(outline: Outline, book: PhraseBook, followed: [Text]) -> List<Theme> {
  claim never uses Outline.last_month

  var taken = followed.map(phrase => Key(phrase)), found = List<Theme>()
  for phrase in scattered(outline, book) {
    if found.size == most_proposed { break }
    if taken.any(other => other.overlaps(phrase.key)) { continue }
    taken.push(phrase.key)
    found.push(trace(outline, book.keys, phrase.label))
  }

  found
}

// A pair of words seldom recurs by chance. Nor does one long word, such as アップデート.
fn is_distinctive(phrase: phrases.Phrase) -> Bool { phrase.is_pair or phrase.key.is_long() }

// The most scattered phrases come first.
fn scattered(outline: Outline, book: PhraseBook) -> List<phrases.Phrase> {
  placed = outline.notes.values().filter(note => note.home is not none)
  by_branch = outline.tree.children(none).map(top => {
    inside = placed.filter(note => outline.tree.holds(top, note.home))
    book.tally(inside.map(note => note.text))
  })

  var scored = List<(Int, phrases.Phrase)>()
  for sought, tally in book.tally(placed.map(note => note.text)) {
    // A phrase in more than a third of the notes is just how the desk writes them.
    if tally.uses < 3 or tally.uses * 3 > placed.size { continue }
    uses = by_branch.filter_map(tallies => tallies.get(sought)?.uses)
    strays = tally.uses - (uses.max() else 0)
    score = if is_distinctive(tally.phrase) { 2 * strays } else { strays }
    if score >= 3 and strays * 5 >= tally.uses * 2 { scored.push((score, tally.phrase)) }
  }

  scored.sorted_by(entry => -entry.0).map(entry => entry.1)
}
