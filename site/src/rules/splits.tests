import ../samples/samples { Sample }
import ./helpers { add_heading, file_under }

// Such as "Screen: Touch 4".
fn proposals(outline: Outline) -> List<Text> {
  texts = outline.notes.map((_, note) => note.text)
  corpus = Corpus(texts)
  book = PhraseBook(texts)
  outline.tree.below(none)
    .flat_map(id => {
      propose(outline, corpus, book, id)
        .map(part => "{outline.tree.title(id)}: {part.name} {part.notes.size}")
    })
    .sorted()
}

test "in each sample, only the mixed heading is split" {
  expect proposals(Sample.english.outline())
    == ["Screen: Crack 4", "Screen: Flicker 4", "Screen: Touch 4"]
  expect proposals(Sample.japanese.outline())
    == ["画面: ちらつく 3", "画面: ガラス 3", "画面: タッチ 3"]
}

test "notes that all say the same aren't split, and nor are those with nothing in common" {
  var outline = Outline()
  file_under(edit outline, add_heading(edit outline, "Same"), List.filled(9, Text("Battery flat")))
  file_under(edit outline, add_heading(edit outline, "Other"), [
    "Loud", "Dim", "Late", "Bent", "Wet", "!", "?",
  ])
  expect proposals(outline) == []
}

test "a long heading is split whole, and notes that aren't placed play no part" {
  var outline = Outline()
  screen = add_heading(edit outline, "Screen")
  for i in 0..100 {
    file_under(edit outline, screen, ["Screen cracked {i}", "Screen flicker {i + 100}"])
    if i < 50 { outline.add_note("Screen touch {i + 200}") }
  }

  expect proposals(outline) == ["Screen: Screen cracked 100", "Screen: Screen flicker 100"]
}

test "no text is in two groups" (texts: List<Text>) {
  positions = clusters.find(Corpus(texts), texts + texts, 2).flat_map(group => copy group)
  expect Set.of(positions).size == positions.size
}

test "once a sample is all sorted, a heading about one thing still isn't split" {
  var (outline, remarks) = Sample.english.read()
  for remark in remarks {
    outline.place([outline.add_note(remark.text)], remark.answer)
  }

  expect proposals(outline).all(part => part.starts_with("Screen: ") or part.starts_with("Sound: "))
  expect proposals(outline).count(part => part.starts_with("Screen: ")) == 3
}
