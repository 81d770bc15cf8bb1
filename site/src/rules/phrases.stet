// Picks readable phrases to label ideas with: proposed themes, a split's parts and a heading's
// words. Character sequences find what's alike, but nobody could read them.
import unicode
import ./matching { Key, KeyBook }
import ./words { Word }

// `label` is as someone wrote it.
pub data Phrase { key: Key, label: Text, is_pair: Bool = false }

// How many of some texts have a phrase.
pub data Tally { phrase: Phrase, uses: Int }

// The keys and the phrases of some texts, which are only worked out once.
pub type PhraseBook { pub readonly keys: KeyBook, phrases: Map<Text, List<Phrase>> }

pub fn PhraseBook.new(texts: [Text]) -> PhraseBook {
  PhraseBook { keys: KeyBook(texts), phrases: Map.of(texts, text => (text, phrases_in(text))) }
}

pub fn phrases_in(text: Str) -> List<Phrase> {
  pieces = words.split(text)
  var found = Map<Key, Phrase>()
  for i, word in pieces {
    if label_at(text, pieces, i) is some(label) {
      key = Key(label)
      found[key] = Phrase { key, label }
    }

    if pieces.get(i + 1) is some(next)
        and next.gap != :punctuation
        and is_topic(word)
        and is_topic(next) {
      pair = text[word.from..next.to]
      key = Key(pair)
      found[key] = Phrase { key, label: pair, is_pair: true }
    }
  }

  found.values()
}

// These help to compare notes, but wouldn't name a subject.
const vague_words: List<Text> = [
  "day", "days", "week", "weeks", "month", "months", "hour", "hours", "minute", "minutes", "second",
  "seconds", "time", "times", "four", "five", "ten", "left", "right", "fine", "work", "works",
  "working",
]

fn is_topic(word: Word) -> Bool {
  if vague_words.has(word.folded) { return false }
  letters = word.folded.chars.list().count(c => unicode.is_letter(c))
  not word.is_filler()
    and word.script != :hiragana
    and letters >= if word.script == :spaced { 3 } else { 2 }
}

const verb_endings = "くぐむぶつ"

fn label_at(text: Str, pieces: [Word], index: Size) -> Text? {
  word = pieces[index]
  if is_topic(word) { return text[word.from..word.to] }
  if word.is_filler() { return none }

  if word.script == :kanji { return words.with_its_kana(pieces, index) }

  // A run of hiragana is mostly grammar, but it may end with a verb such as ちらつく.
  letters = word.folded.chars.list().map(c => "{c}")
  if word.script != :hiragana or letters.size < 4 { return none }
  if verb_endings.contains(letters[letters.size - 1]) {
    letters[letters.size - 4..].join("")
  } else {
    none
  }
}

pub fn PhraseBook.tally(self, texts: [Text]) -> Map<Key, Tally> {
  var tallies = Map<Key, Tally>()
  for text in texts {
    for phrase in @phrases.get(text) else phrases_in(text) {
      edit tally = tallies.get_or_insert(phrase.key, Tally { phrase, uses: 0 })
      tally.uses += 1
      if is_plainer(phrase.label, tally.phrase.label) { tally.phrase = phrase }
    }
  }

  tallies
}

// The shortest spelling is best, and then one in lower case, which sorts later.
fn is_plainer(label: Str, other: Str) -> Bool {
  label.size < other.size or (label.size == other.size and label > other)
}

// The phrases that are common in `group` and rare in `others`, with the most telling first.
pub fn PhraseBook.telling(self, group: [Text], others: [Text], most: Size) -> List<Tally> {
  elsewhere = @tally(others)
  ranked = @tally(group)
    .values()
    .filter(
      it => it.uses >= min(2, group.size) and it.uses > (elsewhere.get(it.phrase.key)?.uses else 0)
    )
    .sorted_by(it => {
      all_uses = it.uses + (elsewhere.get(it.phrase.key)?.uses else 0)
      (-100 * it.uses * it.uses / all_uses, -it.phrase.key.length())
    })

  var chosen = List<Tally>()
  for tally in ranked {
    if chosen.size == most { break }
    if not chosen.any(it => it.phrase.key.overlaps(tally.phrase.key)) { chosen.push(tally) }
  }

  chosen
}

// A label with a capital letter, to offer as a heading's title.
pub fn as_title(label: Str) -> Text {
  first = unicode.first_graphemes(label, 1)
  "{unicode.upper(first)}{label[first.size..]}"
}
