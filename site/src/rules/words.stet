// Cuts a note into pieces without a dictionary. A piece ends at a space, at punctuation, or where
// the script changes, which is roughly where a Japanese word does.
import unicode

// `spaced` is any script that puts spaces between words, and `unspaced` is one such as Thai.
pub type Script = spaced | kanji | katakana | hiragana | unspaced

// What lies between a word and the one before it.
pub type Gap = nothing | space | punctuation

// `from` and `to` are byte positions in the note. `folded` has no case, width or inner punctuation.
pub data Word { from: Size, to: Size, folded: Text, script: Script, gap: Gap }

// These don't end a word if a letter follows, as in "won't" and "Wi-Fi".
const joiners = ['\'', '’', '＇', '-', '\u{2010}', '\u{2011}', '﹣', '－']

// Words that any call note may have, whatever it's about.
const filler_list: Str = embed "fillers.txt"
const fillers = Set.of(unicode.words(fold(filler_list)).map(word => Text(word)))

// Makes text comparable, so that "ＷｉＦｉ", "Wi-Fi" and "wifi" are all the same.
pub fn fold(text: Str) -> Text {
  unicode.lower(unicode.nfkc(text))
    .replace("'", "")
    .replace("’", "")
    .replace("-", "")
    .replace("\u{2010}", "")
}

pub fn Word.is_filler(self) -> Bool { fillers.has(@folded) }

fn script_of(c: Char) -> Script? {
  if Int(c) < 128 {
    return if c is 'a'..='z' | 'A'..='Z' | '0'..='9' { :spaced } else { none }
  }

  if c is 'ー' | 'ｰ' | 'ﾞ' | 'ﾟ' { return :katakana }
  if not (unicode.is_letter(c) or unicode.is_digit(c) or is_mark(c)) { return none }
  match unicode.script(c) {
    :han => :kanji
    :katakana => :katakana
    :hiragana => :hiragana
    :thai | :lao | :khmer | :myanmar => :unspaced
    else => :spaced
  }
}

fn is_mark(c: Char) -> Bool { Int(c) >= 128 and unicode.mark_category(c) is not none }

pub fn is_space(c: Char) -> Bool { c == ' ' or unicode.category(c) == :space_separator }

pub fn split(text: Str) -> List<Word> {
  var words = List<Word>(), gap = Gap.punctuation, at = 0
  while at < text.size {
    c = text[at..].chars.next() else break
    script = script_of(c) else {
      gap = if gap != :punctuation and is_space(c) { :space } else { :punctuation }
      at += "{c}".size
      continue
    }

    to = at + word_size(text[at..], script)
    words.push(Word { from: at, to, folded: fold(text[at..to]), script, gap })
    gap = :nothing
    at = to
  }

  words
}

// How many bytes the word at the start of `text` has.
fn word_size(text: Str, script: Script) -> Size {
  for (at, c) in unicode.char_indices(text) {
    if script_of(c) == script or is_mark(c) { continue }
    next = text[at + "{c}".size..].chars.next()
    is_inside = script == :spaced and joiners.has(c) and script_of(next else ' ') == Script.spaced
    if not is_inside { return at }
  }

  text.size
}

const particles = "がをにはのでともへやか"

// A lone kanji may need the kana after it to be read as a word, as in 割れ.
pub fn with_its_kana(words: [Word], index: Size) -> Text? {
  (word, next) = (words[index], try words.get(index + 1))
  if word.script != :kanji or word.folded.char_count() > 1 { return none }
  kana = "{try next.folded.chars.next()}"
  is_stem = next.script == :hiragana and next.gap == :nothing and not particles.contains(kana)
  if is_stem { "{word.folded}{kana}" } else { none }
}

// A character sequence, and how much it says compared with a whole word.
pub data Sequence { text: Text, weight: F64 }

// The character sequences that begin in one word. They're what notes are compared by, so that
// "charger" resembles "charging", a slip of the keys costs little, and Japanese needs no spaces.
pub fn sequences_at(words: [Word], index: Size) -> List<Sequence> {
  word = words[index]
  if word.is_filler() { return [] }
  if word.script == :spaced { return spaced_sequences(word.folded) }

  letters = word.folded.chars.list()
  weight = match word.script {
    :kanji => 0.7
    :hiragana => 0.25  // These are mostly grammar.
    else => 1.0 / F64(max(letters.size, 1)).sqrt()
  }

  singles = if word.script == :kanji { windows(letters, 1, 0.45) } else { [] }
  singles + windows(letters, 2, weight) + windows(seam(words, index), 2, 0.25)
}

// The last character of a word and the first of the next, if nothing comes between them.
fn seam(words: [Word], index: Size) -> List<Char> {
  next = words.get(index + 1) else return []
  if next.gap != :nothing or next.script == :spaced { return [] }
  [words[index].folded.chars.list().last() else ' ', next.folded.chars.next() else ' ']
}

// A long word has more sequences than a short one, so each of them weighs less.
fn spaced_sequences(word: Str) -> List<Sequence> {
  letters = " {word} ".chars.list()
  windows(letters, 4, 1.0 / F64(max(letters.size - 3, 1)).sqrt())
}

fn windows(letters: [Char], length: Size, weight: F64) -> List<Sequence> {
  List.filled_by(max(letters.size - length + 1, 0), start => {
    Sequence { text: text_of(letters[start..start + length]), weight }
  })
}

pub fn text_of(letters: [Char]) -> Text { letters.map(c => "{c}").join("") }

// A stretch of a note, which may be one to highlight.
pub data Stretch { text: Text, is_marked: Bool }

// Cuts a text into stretches, to mark some of its own words, which have to be in order.
pub fn highlight(text: Str, marked: [Word]) -> List<Stretch> {
  var stretches = List<Stretch>(), at = 0
  for word in marked {
    stretches.push(Stretch { text: text[at..word.from], is_marked: false })
    stretches.push(Stretch { text: text[word.from..word.to], is_marked: true })
    at = word.to
  }

  stretches + [Stretch { text: text[at..], is_marked: false }]
}
