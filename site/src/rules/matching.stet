// Decides whether a note has a phrase, which sets each theme's figures in the report.
import unicode
import ./stems { stem }
import ./words { Word }

// What a text is matched by. It's the same for "Cracked glass" and "cracks glass".
//
// `spelling` is the text's words in a row, without their endings. A word of a spaced script has a
// space on each side, so "app" doesn't match "happens", while a Japanese word can match inside a
// longer one. Each word is followed by its marks, so "S24+, 画面" is spelled " s24 +|画面".
pub type Key { spelling: Text }

// A word's marks are its + or % if it has one, and then | if other punctuation comes before the
// next word.
data Marks { sign: u8?, has_punctuation: Bool }

const mark_bytes = ascii_set("+%|")

pub fn Key.new(text: Str) -> Key {
  pieces = words.split(text)
  var spelling = ""
  for i, word in pieces {
    next = pieces.get(i + 1)
    (sign, rest) = cut_sign(text[word.to..(next?.from else text.size)])
    has_punctuation = next is not none and not unicode.trim_where(rest, words.is_space).is_empty()
    spelling.add("{spelling_of(word)}{sign}{if has_punctuation { "|" } else { "" }}")
  }

  Key { spelling }
}

fn spelling_of(word: Word) -> Text {
  if word.script != :spaced { return word.folded }
  " {stem(word.folded)} "
}

fn cut_sign(gap: Str) -> (Text, Str) {
  first = "{gap.chars.next() else return ("", gap)}"
  sign = unicode.nfkc(first)
  if sign is "+" | "%" { (sign, gap[first.size..]) } else { ("", gap) }
}

pub fn Key.has_words(self) -> Bool { @spelling != "" }

// A rough measure of how much a key says. It's 3 for each Japanese character, and for an English
// word it's 2 more than the letters of its stem.
pub fn Key.length(self) -> Size { @spelling.size }

// That's four Japanese characters, or a stem of ten letters.
const least_long_length = 12

pub fn Key.is_long(self) -> Bool { @length() >= least_long_length }

// Whether the other key is part of this one, with the very same signs and punctuation.
pub fn Key.includes(self, other: Key) -> Bool { @spelling.contains(other.spelling) }

pub fn Key.overlaps(self, other: Key) -> Bool { @includes(other) or other.includes(self) }

// Whether a note has a phrase's words in a row, with marks that will do for the phrase's.
fn has_phrase(note: Key, phrase: Key) -> Bool {
  if note.includes(phrase) { return true }

  // Only a note with a sign can have marks that will do, and yet aren't the same.
  if not (note.spelling.has('+') or note.spelling.has('%')) { return false }
  (found, sought) = (note.spelling.bytes, phrase.spelling.bytes)
  for at, byte in found {
    if sought.first() == byte and starts_with_phrase(found[at..], sought) { return true }
  }

  false
}

// Goes along the two spellings together, and stops wherever either has marks to compare those.
fn starts_with_phrase(note: [u8], phrase: [u8]) -> Bool {
  var note_rest = note, phrase_rest = phrase
  while not phrase_rest.is_empty() {
    size = size_before_marks(note_rest, phrase_rest) else return false
    (found, note_next) = cut_marks(note_rest[size..])
    (sought, phrase_next) = cut_marks(phrase_rest[size..])
    if not will_do(found, sought, phrase_next.is_empty()) { return false }
    note_rest = note_next
    phrase_rest = phrase_next
  }

  true
}

// How far it is to the next marks in either, or to the phrase's end. It's none if they differ
// first.
fn size_before_marks(note: [u8], phrase: [u8]) -> Size? {
  for at, sought in phrase {
    found = try note.get(at)
    if mark_bytes.has(found) or mark_bytes.has(sought) { return at }
    if found != sought { return none }
  }

  phrase.size
}

fn cut_marks(spelling: [u8]) -> (Marks, [u8]) {
  marks = spelling[..spelling.skip(0, mark_bytes)]
  sign = if marks is [first, ..] and first != '|' { some(first) } else { none }
  (Marks { sign, has_punctuation: marks.has('|') }, spelling[marks.size..])
}

// Whether the marks that are `found` in a note will do for those that a phrase has at that place.
fn will_do(found: Marks, sought: Marks, is_phrase_end: Bool) -> Bool {
  // A phrase's sign has to be in the note, so "S24+" doesn't count "S24".
  if sought.sign is not none { return found.sign == sought.sign }

  // Other punctuation is all alike, and a sign passes for it, so "2.1" counts "2/1" and "2+1".
  if sought.has_punctuation { return found.has_punctuation or found.sign is not none }

  // Words that run on in the phrase have to in the note, so "cold weather" doesn't count "cold.
  // Weather". A sign doesn't part them, and anything may follow the last.
  not found.has_punctuation or is_phrase_end
}

// The keys of some texts, which are only worked out once.
pub type KeyBook { keys: Map<Text, Key> }
  claim every text, key in @keys { key == Key(text) }

pub fn KeyBook.new(texts: [Text]) -> KeyBook {
  KeyBook { keys: Map.of(texts, text => (text, Key(text))) }
}

pub fn KeyBook.mentions(self, text: Str, phrase: Key) -> Bool {
  claim result == (phrase.has_words() and has_phrase(Key(text), phrase))

  phrase.has_words() and has_phrase(@keys.get(text) else Key(text), phrase)
}

// The words of a text that are part of a phrase, to highlight.
pub fn words_of(text: Str, phrase: Str) -> List<Word> {
  sought = words.split(phrase).map(spelling_of)
  words.split(text).filter(word => sought.any(part => spelling_of(word).contains(part)))
}
