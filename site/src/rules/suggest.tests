import ../samples/samples { Sample }
import ./helpers { add_chain, add_heading, corpus_of, file_under }
import ./tree { Title }

fn suggestions(outline: Outline) -> Map<NoteId, Suggestion> { suggest(outline, corpus_of(outline)) }

test "a heading with no notes yet learns from its title" {
  var outline = Outline()
  battery = add_heading(edit outline, "Battery")
  flat = outline.add_note("The battery is flat")
  dim = outline.add_note("The screen is dim")

  found = suggestions(outline)
  expect found[flat].home == battery and found[flat].clues.map(word => word.folded) == ["battery"]
  expect found[dim].home is none and found[dim].clues == []
}

test "a heading at any depth learns from its notes, and from its title" {
  var outline = Outline()
  above = add_chain(edit outline, each(0..6))
  battery = add_heading(edit outline, "Battery", parent: above)
  screen = add_heading(edit outline, "Screen", parent: above)
  file_under(edit outline, battery, ["Swollen casing"])
  by_note = outline.add_note("Swollen")
  by_title = outline.add_note("Screen")

  found = suggestions(outline)
  expect found[by_note].home == battery and found[by_title].home == screen
}

test "a large heading learns from its first note and its last" {
  var outline = Outline()
  other = add_heading(edit outline, "Other")
  file_under(
    edit outline,
    other,
    ["Swollen casing"] + List.filled_by(300, i => "Ticket {i}") + ["Frayed cable"],
  )
  first = outline.add_note("Swollen casing again")
  last = outline.add_note("Frayed cable again")

  found = suggestions(outline)
  expect found[first].home == other and found[last].home == other
}

test "a suggestion teaches nothing until it's accepted" {
  var outline = Outline()
  battery = add_heading(edit outline, "Battery")
  bridge = outline.add_note("Battery swollen")
  far = outline.add_note("Swollen casing")

  expect suggestions(outline)[bridge].home == battery
  expect suggestions(outline)[far].home is none
  outline.accept(Map.of([bridge], id => (id, battery)))
  expect suggestions(outline)[far].home == battery
  expect not suggestions(outline).has(bridge)

  // Once the note is taken out again, what it taught is forgotten.
  outline.place([bridge], none)
  expect suggestions(outline)[far].home is none
}

test "a note gets the same suggestion alone as among all the others to sort" (sample: Sample) {
  set_time_limit(120s)
  outline = sample.outline()
  corpus = corpus_of(outline)
  for id, suggestion in suggest(outline, corpus) {
    var alone = copy outline
    alone.remove_notes(outline.notes_at(none).filter(other => other != id))
    expect suggest(alone, corpus).values() == [suggestion]
  }
}

test "a note that suits two children alike stops at their parent, however deep that is" {
  var outline = Outline()
  above = add_chain(edit outline, each(0..5))
  connection = add_heading(edit outline, "接続", parent: above)
  bluetooth = add_heading(edit outline, "Bluetooth", parent: connection)
  wifi = add_heading(edit outline, "Wi-Fi", parent: connection)
  file_under(edit outline, bluetooth, ["イヤホンの通信が途切れる"])
  file_under(edit outline, wifi, ["ルーターの通信が途切れる"])
  vague = outline.add_note("よく通信が途切れる")
  clear = outline.add_note("ルーターが見つからない")

  found = suggestions(outline)
  expect found[vague].home == connection and found[vague].rivals.sorted() == [bluetooth, wifi]
  expect found[clear].home == wifi and found[clear].rivals == []
}

test "most of a sample's notes get the home that a person chose" (sample: Sample) {
  outline = sample.outline()
  answers = Map.of(sample.read().1, remark => (remark.text, remark.answer))
  var right = 0, astray = 0, strong_and_astray = 0
  found = suggestions(outline)
  for id, suggestion in found {
    answer = answers[outline.text(id)]
    if suggestion.home == answer { right += 1 }
    home = suggestion.home else continue
    if answer is some(chosen) and outline.tree.is_within(chosen, home) { continue }
    astray += 1
    if suggestion.is_strong { strong_and_astray += 1 }
  }

  expect right * 4 >= found.size * 3
  expect astray * 10 <= found.size
  expect strong_and_astray == 0
}

// No two of these, or of the words in the test below, have a character sequence in common.
table Subject | word: Str {
  cable       | "cable"
  swollen     | "swollen"
  overnight   | "overnight"
  plug        | "plug"
  heat        | "発熱"
  adapter     | "アダプター"
}

type Wording = List<Subject> where 1 <= it.size <= 3
type Wordings = List<Wording> where it.size <= 4

// `inside` chooses an earlier heading for its parent.
data Child { inside: u8, title: Wording, notes: Wordings }
type Children = List<Child> where it.size <= 5

fn spelled(wording: Wording) -> Text { wording.map(subject => subject.word).join(" ") }

test "a note that has only a heading's name goes to that heading, whatever is below it" (
  children: Children,
  unsorted: Wordings,
  is_japanese: Bool,
) {
  name: Title = if is_japanese { "電池" } else { "Battery" }
  var outline = Outline()
  named = add_heading(edit outline, name, parent: add_chain(edit outline, children.size % 2))
  var branch: List<HeadingId> = [named]
  for child in children {
    title = Title.of(spelled(child.title)) else panic("it has a word")
    id = add_heading(edit outline, title, parent: branch[Int(child.inside) % branch.size])
    file_under(edit outline, id, child.notes.map(wording => spelled(wording)))
    branch.push(id)
  }

  for wording in unsorted { outline.add_note(spelled(wording)) }
  note = outline.add_note("{name} smells")
  suggestion = suggestions(outline)[note]
  expect suggestion.home == named
  expect suggestion.clues.map(word => word.folded) == [name.lower_ascii()]
}

test "in the sample month, a few letters of a new heading's name make no note strong for it" {
  (title, text) = each(
    (Title.of("Overheating"), "Loses about 30% overnight on standby."),
    (Title.of("Pricing"), "Just rang to thank Priya for her patience."),
  )
  var outline = Sample.english.outline()
  added = add_heading(edit outline, title else panic("it has a word"))
  found = suggestions(outline).filter((id, _) => outline.text(id) == text).values()
  expect found.map(it => it.home == added and it.kind() == :strong) == [false]
}

// A word is made of the first of `letters`, and `others` is a run of different ones.
table Alphabet | letters: Str                   | others: Str {
  latin        | "bcdfghjklmnpqr"               | "xz"
  katakana     | "アイウエオカキクケコサシスセ" | "ワン"
  kanji        | "発熱異常画面故障配送返金充電" | "遅延"
}

type WordSize = Size where 2 <= it <= 14

// Some letters in a row from a word, with or without others round them.
data Scrap { start: u8, size: u8, has_before: Bool, has_after: Bool }
type Scraps = List<Scrap> where 1 <= it.size <= 4

fn letters_of(alphabet: Alphabet, from: Int, to: Int) -> Text {
  alphabet.letters.chars.list()[from..to].map(c => "{c}").join("")
}

// It has under half of the word, or just one letter.
fn scrap_of(alphabet: Alphabet, word_size: WordSize, scrap: Scrap) -> Text {
  size = 1 + Int(scrap.size) % max(1, (word_size - 1) / 2)
  start = Int(scrap.start) % (word_size - size + 1)
  before = if scrap.has_before { alphabet.others } else { "" }
  after = if scrap.has_after { alphabet.others } else { "" }
  "{before}{letters_of(alphabet, start, start + size)}{after}"
}

test "scraps of a word in a name are never strong, however many, and the word itself is" (
  alphabet: Alphabet,
  word_size: WordSize,
  scraps: Scraps,
  has_more_words: Bool,
  has_note: Bool,
  is_parent: Bool,
  has_word: Bool,
) {
  word = letters_of(alphabet, 0, word_size)
  title = Title.of(if has_more_words { "Noisy {word}" } else { word }) else panic("it has a word")
  var outline = Outline()
  named = add_heading(edit outline, title, parent: add_chain(edit outline, scraps.size % 3))
  if has_note { file_under(edit outline, named, ["Swollen"]) }
  if is_parent { _ = add_heading(edit outline, "Video", parent: named) }
  scrappy = outline.add_note(scraps.map(scrap => scrap_of(alphabet, word_size, scrap)).join(" "))
  whole = if has_word { some(outline.add_note(word)) } else { none }

  found = suggestions(outline)
  expect found[scrappy].kind() != :strong
  if whole is some(id) {
    expect found[id].kind() == :strong and found[id].home == named
  }
}

// What a note gets when it's alone with an empty heading.
fn kind_for(title: Title, text: Str) -> Kind {
  var outline = Outline()
  _ = add_heading(edit outline, title)
  note = outline.add_note(text)
  suggestions(outline)[note].kind()
}

test kind_for {
  "Billing", "Billed twice"              => :strong
  "Billing", "Calling about the buzzing" => :weak
  "Touchscreen", "Touch is slow"         => :weak
  "Headphones", "Phone"                  => :strong
  "Bluetooth", "Blutooth"                => :strong
  "Billing error", "Buzzing"             => :weak
  "音", "音が出ない"                     => :strong
  "音の問題", "音が出ない"               => :strong
  "割れ", "画面が割れた"                 => :strong
  "割れ", "割引が効かない"               => :weak
  "配送の遅延", "起動の遅さ"             => :weak
  "発熱", "熱い"                         => :weak
}

// How many notes get the home that a person chose, and how many of those are strong.
fn marks_for(sample: Sample) -> (Int, Int) {
  outline = sample.outline()
  answers = Map.of(sample.read().1, remark => (remark.text, remark.answer))
  right = suggestions(outline).filter((id, it) => it.home == answers[outline.text(id)])
  (right.size, right.count((_, it) => it.kind() == :strong))
}

// A change to the scores may raise these, but mustn't lower them.
test marks_for {
  :english  => (51, 37)
  :japanese => (30, 26)
}
