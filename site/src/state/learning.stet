// What the page has learned. All of it is worked out afresh from the outline, and none is kept.
import widgets/toasts
import ../rules/corpus { Corpus }
import ../rules/outline { NoteId }
import ../rules/phrases { PhraseBook }
import ../rules/suggest { Kind }
import ../rules/teaching
import ../rules/tree { HeadingId }
import ./desk
import ./headings
import ./notes

// Moving a note doesn't change these, so it doesn't rebuild the corpus either.
live texts = desk.outline.notes.map((_, note) => note.text)
live last_month_texts = desk.outline.last_month().map((_, note) => note.text)
live last_month_examples = teaching.last_month_examples(desk.outline)

// Quotations and splits go by this month's words alone, and only suggestions by last month's too.
pub live corpus = Corpus(@texts)

live corpus_of_both = if @last_month_examples.is_empty() {
  @corpus
} else {
  Corpus(@last_month_examples + @texts)
}

// A book only saves working out phrases again, so what it holds alters no answer.
pub live book = PhraseBook(@last_month_texts + @texts)
pub live suggestions = suggest.suggest(desk.outline, @corpus_of_both)

// For each heading, the notes that are suggested for somewhere in its branch.
pub live waiting = Map.of(headings.tree.headings.keys(), id => (id, suggested_for(id)))

fn suggested_for(branch: HeadingId) -> List<NoteId> {
  @suggestions.filter_map((id, suggestion) => {
    if headings.tree.holds(branch, suggestion.home) { some(id) } else { none }
  })
}

// The phrases that set some notes apart from this month's other placed notes.
pub fn vocabulary(ids: [NoteId], most: Size) -> List<phrases.Tally> {
  chosen = Set.of(ids)
  others = desk.outline.notes.filter((id, note) => note.home is not none and not chosen.has(id))
  @book.telling(ids.map(id => notes.text(id)), others.map((_, note) => note.text), most)
}

// The phrases that set a branch's notes apart from the other placed notes, in both months.
pub fn learned_by(branch: HeadingId, most: Size) -> List<phrases.Tally> {
  var inside = List<Text>(), others = List<Text>()
  for (text, home) in desk.outline.last_month().map((_, note) => (note.text, note.home))
      + desk.outline.notes.map((_, note) => (note.text, note.home)) {
    if home is none { continue }
    if headings.tree.holds(branch, home) { inside.push(text) } else { others.push(text) }
  }

  @book.telling(inside, others, most)
}

pub fn kind(id: NoteId) -> Kind { @suggestions.get(id)?.kind() else :no_match }

// Puts one note under a heading that was offered for it.
pub fn accept_one(id: NoteId, home: HeadingId) { accept(Map.of_pairs([(id, home)])) }

// Accepts the homes as they were shown, all at once, so that none of them alters another.
pub fn accept_all(ids: [NoteId]) {
  homes = Map.of_pairs(ids.filter_map(id => (id, try (try @suggestions.get(id)).home)))
  accept(homes)
  toasts.show("Accepted {homes.size.with_noun("suggestion", "suggestions")}.")
}

fn accept(homes: Map<NoteId, HeadingId>) {
  desk.change(work => work.outline.accept(homes))
  notes.deselect(homes.keys())
}
