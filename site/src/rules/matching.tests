fn mentions(text: Str, phrase: Str) -> Bool { KeyBook([text]).mentions(text, Key(phrase)) }

expect mentions("Since the Firmware Updates", "firmware update")
expect mentions("自動アップデート後に", "アップデート") and mentions("満充電まで", "充電")
expect not mentions("It happens", "app") and not mentions("Was cold. Weather", "cold weather")
expect not mentions("Anything", "!!")

// The edges of what's long enough to be proposed as a theme by itself.
expect Key("アップデ").is_long() and not Key("アップ").is_long()
expect Key("smartwatch").is_long() and not Key("backlight").is_long()

expect Key("S24+, 画面").spelling == " s24 +|画面"

test "a text is all highlighted for a phrase that's the whole of it" (text: Text) {
  expect words_of(text, text) == words.split(text)
}

test "no character of a word can be taken for a mark, or leaves nothing behind" {
  var misread = List<Char>()
  for code in 0..0x20000 {
    c = Char.of(code) else continue
    for word in words.split("{c}") {
      if word.folded == "" or word.folded.bytes.find_in(mark_bytes) is not none { misread.push(c) }
    }
  }

  expect misread == []
}

type Letter = Char where 'a' <= it <= 'z'
type Stem = List<Letter> where 3 <= it.size <= 6

test "a regular plural has its singular's key" (stem: Stem) {
  start = stem.map(c => "{c}").join("")
  endings = [
    ("t", "ts"), ("e", "es"), ("er", "ers"), ("ing", "ings"), ("eed", "eeds"), ("ry", "ries"),
    ("ay", "ays"), ("ie", "ies"), ("ch", "ches"), ("x", "xes"), ("ss", "sses"), ("ns", "nses"),
    ("se", "ses"),
  ]
  expect endings.filter(((one, many)) => Key("{start}{one}") != Key("{start}{many}")) == []
}

test "each character that's a form of a hyphen, an apostrophe or a space is read as that" {
  var misread = List<Char>()
  for code in 128..0x10000 {
    c = Char.of(code) else continue
    plain = unicode.nfkc("{c}").replace("\u{2010}", "-")
    if plain is "-" | "'" | " " and Key("wi{c}fi") != Key("wi{plain}fi") { misread.push(c) }
  }

  expect misread == []
}

expect Set.of(
  ["glass", "glad", "less", "lens", "class", "clay", "press", "prey"].map(it => Key(it))
).size == 8

table Term | text: Str {
  model    | "S24"
  number   | "80"
  screen   | "画面"
}

table Sign     | text: Str | meaning: Str {
  unsigned     | ""        | ""
  plus         | "+"       | "+"
  wide_plus    | "＋"      | "+"
  percent      | "%"       | "%"
  wide_percent | "％"      | "%"
}

table Between | text: Str {
  space       | " "
  comma       | ", "
  slash       | "/"
  loose_plus  | " + "
}

data Token { term: Term, sign: Sign, after: Between }
type Tokens = List<Token> where 1 <= it.size <= 3

fn written(tokens: [Token]) -> Text {
  tokens.map(it => "{it.term.text}{it.sign.text}{it.after.text}").join("")
}

// A slow model for one word of a theme. Its sign has to be in the note too. Other punctuation is
// all alike, and a sign passes for it.
fn stands_for(sought: Token, found: Token, is_last: Bool) -> Bool {
  if sought.term != found.term { return false }
  if sought.sign != :unsigned { return sought.sign.meaning == found.sign.meaning }
  if is_last { return true }
  if sought.after == :space { return found.after == :space }
  found.after != :space or found.sign != :unsigned
}

test "a theme's sign has to be in the note, and a note's needn't be in the theme" (
  theme: Tokens,
  others: Tokens,
  start: Tokens,
) {
  // The note has the theme's words somewhere, with signs and punctuation of its own.
  note = start
    + List.filled_by(theme.size, i => Token { ..others[i % others.size], term: theme[i].term })
  is_there = List
    .filled_by(note.size - theme.size + 1, at => {
      List.filled_by(theme.size, i => stands_for(theme[i], note[at + i], i == theme.size - 1))
    })
    .any(fits => not fits.has(false))

  expect mentions(written(note), written(theme)) == is_there
}

test mentions {
  "Galaxy S24+ cracked", "S24 cracked" => true
  "Galaxy S24 + case", "S24+"          => false
  "Galaxy S24 + case", "S24 +"         => true
  "Stops at 180%", "80%"               => false
  "残量８０％から", "80%"              => true
  "予備電池+ケース", "電池+"           => true
  "電池切れ+", "電池+"                 => false
  "Bought on 2/1", "2.1"               => true
  "Bought 2+1", "2.1"                  => true
  "Waited 80 minutes", "£80"           => true
}

// The spellings of a word with a plain -ing or -ed.
fn forms_of(word: Str) -> List<Text> {
  if word.ends_with("ee") { return ["{word}d", "{word}ing"] }
  if word.strip_suffix("e") is some(start) { return ["{word}d", "{word}ing", "{start}ing"] }
  ["{word}ed", "{word}ing"]
}

// These are put together, so that words often end as if they had an ending already.
table Syllable | text: Str {
  b            | "b"
  str          | "str"
  a            | "a"
  e            | "e"
  y            | "y"
  ed           | "ed"
  er           | "er"
  ing          | "ing"
  se           | "se"
  ss           | "ss"
  ias          | "ias"
}

type Syllables = List<Syllable> where 1 <= it.size <= 4

test "a plain -ing or -ed doesn't alter a word's key" (syllables: Syllables) {
  start = each("ab", "spr")
  word = "{start}{syllables.map(it => it.text).join("")}"
  expect forms_of(word).filter(form => Key(form) != Key(word)) == []
}

// Each line's words count together, and apart from those of every other line.
const families: List<Text> = [
  "use uses used using", "us", "user users", "die dies died", "dye dyed dyeing", "dying",
  "tie tied", "age aged aging ageing", "owe owed owing", "eye eyed eyeing", "pee peed peeing",
  "go going", "do doing", "be being", "bed", "cc cced ccing", "see seeing", "seed seeded",
  "fee fees", "feed feeding feeder", "need needed needing", "bleed bleeds bleeding bleeder",
  "speed speeding speeded", "agree agreed agreeing", "free freed freeing", "string stringing",
  "ring ringing", "red", "the", "thing things", "she", "shed", "try tried trying",
  "interfere interfered interfering", "precede preceded preceding", "focus focused focusing",
  "charge charged charging charger", "setting settings", "settee", "car", "career", "engine",
  "engineer engineered", "Japan", "Japanese",
]

test "real words count with their own forms, and not with words that only look like them" {
  expect families.filter(it => Set.of(unicode.words(it).map(word => Key(word))).size != 1) == []
  expect Set.of(families.map(family => Key(family.cut(' ').0))).size == families.size
}
