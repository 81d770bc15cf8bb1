// Character sequences find what's alike, but nobody could read them. Phrases put it into words.
import unicode
import ./stems { stem }
import ./words { Word }

// `key` is the same for "Cracked glass" and "cracks glass", and `label` is as someone wrote it.
pub data Phrase { key: Text, label: Text, is_pair: Bool = false }

// How many of some texts have a phrase.
pub data Tally { phrase: Phrase, uses: Int }

data Entry { key: Text, phrases: List<Phrase> }

// The phrases of each of some texts, which are only worked out once.
pub type PhraseBook { entries: Map<Text, Entry> }
  claim every text, entry in @entries { entry.key == key_of(text) }

pub fn PhraseBook.new(texts: [Text]) -> PhraseBook {
  PhraseBook {
    entries: Map.of(texts, text => (text, Entry { key: key_of(text), phrases: phrases_in(text) })),
  }
}

// A text's words, each followed by its + or % if it has one, and by | if other punctuation comes
// before the next.
pub fn key_of(text: Str) -> Text {
  pieces = words.split(text)
  var key = ""
  for i, word in pieces {
    next = pieces.get(i + 1)
    (sign, rest) = cut_sign(text[word.to..(next?.from else text.size)])
    is_broken = next is not none and not unicode.trim_where(rest, words.is_space).is_empty()
    key.add("{word_key(word)}{sign}{if is_broken { "|" } else { "" }}")
  }

  key
}

fn cut_sign(gap: Str) -> (Text, Str) {
  first = "{gap.chars.next() else return ("", gap)}"
  sign = unicode.nfkc(first)
  if sign is "+" | "%" { (sign, gap[first.size..]) } else { ("", gap) }
}

const gap_marks = ascii_set("+%|")

// Whether a text has a phrase's words in a row, going by their keys. A Japanese word can match
// inside a longer one, but "app" doesn't match "happens".
fn has_phrase(text: Str, phrase: Str) -> Bool {
  if text.contains(phrase) { return true }
  if not (text.has('+') or text.has('%')) { return false }
  for at in 0..text.size {
    if starts_with_phrase(text.bytes[at..], phrase) { return true }
  }

  false
}

fn starts_with_phrase(text: [u8], phrase: [u8]) -> Bool {
  var at = 0, sought = 0
  while sought < phrase.size {
    if text.get(at) != phrase[sought] { return false }
    (gap_end, sought_end) = (text.skip(at + 1, gap_marks), phrase.skip(sought + 1, gap_marks))
    gap = text[at + 1..gap_end]
    fits = match phrase[sought + 1..sought_end] {
      [] => sought_end == phrase.size or not gap.has('|')
      ['|'] => not gap.is_empty()
      [sign, ..] => gap.first() == sign
    }

    if not fits { return false }
    at = gap_end
    sought = sought_end
  }

  true
}

fn word_key(word: Word) -> Text {
  if word.script != :spaced { return word.folded }
  " {stem(word.folded)} "
}

pub fn PhraseBook.mentions(self, text: Str, key: Str) -> Bool {
  claim result == (key != "" and has_phrase(key_of(text), key))

  key != "" and has_phrase(@entries.get(text)?.key else key_of(text), key)
}

// The words of a text that are part of a phrase, to highlight.
pub fn words_of(text: Str, phrase: Str) -> List<Word> {
  sought = words.split(phrase).map(word_key)
  words.split(text).filter(word => sought.any(key => word_key(word).contains(key)))
}

pub fn phrases_in(text: Str) -> List<Phrase> {
  pieces = words.split(text)
  var found = Map<Text, Phrase>()
  for i, word in pieces {
    if label_at(text, pieces, i) is some(label) {
      found[key_of(label)] = Phrase { key: key_of(label), label }
    }

    if pieces.get(i + 1) is some(next)
        and next.gap != :punctuation
        and is_topic(word)
        and is_topic(next) {
      pair = text[word.from..next.to]
      found[key_of(pair)] = Phrase { key: key_of(pair), label: pair, is_pair: true }
    }
  }

  found.values()
}

// These help to compare notes, but wouldn't name a subject.
const vague_words: List<Text> = [
  "day", "days", "week", "weeks", "month", "months", "hour", "hours", "minute", "minutes", "second",
  "seconds", "time", "times", "four", "five", "ten", "left", "right", "fine", "work", "works",
  "working",
]

fn is_topic(word: Word) -> Bool {
  if vague_words.has(word.folded) { return false }
  letters = word.folded.chars.list().count(c => unicode.is_letter(c))
  not word.is_filler()
    and word.script != :hiragana
    and letters >= if word.script == :spaced { 3 } else { 2 }
}

const verb_endings = "くぐむぶつ"

fn label_at(text: Str, pieces: [Word], index: Size) -> Text? {
  word = pieces[index]
  if is_topic(word) { return text[word.from..word.to] }
  if word.is_filler() { return none }

  if word.script == :kanji { return words.with_its_kana(pieces, index) }

  // A run of hiragana is mostly grammar, but it may end with a verb such as ちらつく.
  letters = word.folded.chars.list().map(c => "{c}")
  if word.script != :hiragana or letters.size < 4 { return none }
  if verb_endings.contains(letters[letters.size - 1]) {
    letters[letters.size - 4..].join("")
  } else {
    none
  }
}

pub fn PhraseBook.tally(self, texts: [Text]) -> Map<Text, Tally> {
  var tallies = Map<Text, Tally>()
  for text in texts {
    for phrase in @entries.get(text)?.phrases else phrases_in(text) {
      edit tally = tallies.get_or_insert(phrase.key, Tally { phrase, uses: 0 })
      tally.uses += 1
      if is_plainer(phrase.label, tally.phrase.label) { tally.phrase = phrase }
    }
  }

  tallies
}

// The shortest spelling is best, and then one in lower case, which sorts later.
fn is_plainer(label: Str, other: Str) -> Bool {
  label.size < other.size or (label.size == other.size and label > other)
}

// The phrases that are common in `group` and rare in `others`, with the most telling first.
pub fn PhraseBook.telling(self, group: [Text], others: [Text], most: Size) -> List<Tally> {
  elsewhere = @tally(others)
  ranked = @tally(group)
    .values()
    .filter(
      it => it.uses >= min(2, group.size) and it.uses > (elsewhere.get(it.phrase.key)?.uses else 0)
    )
    .sorted_by(it => {
      all_uses = it.uses + (elsewhere.get(it.phrase.key)?.uses else 0)
      (-100 * it.uses * it.uses / all_uses, -it.phrase.key.size)
    })

  var chosen = List<Tally>()
  for tally in ranked {
    if chosen.size == most { break }
    if not chosen.any(it => overlap(it.phrase.key, tally.phrase.key)) { chosen.push(tally) }
  }

  chosen
}

pub fn overlap(a: Str, b: Str) -> Bool { a.contains(b) or b.contains(a) }

// A label with a capital letter, to offer as a heading's title.
pub fn as_title(label: Str) -> Text {
  first = unicode.first_graphemes(label, 1)
  "{unicode.upper(first)}{label[first.size..]}"
}
