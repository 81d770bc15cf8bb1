test "each sample has notes that are placed, and notes to sort" {
  english = Sample.english.outline()
  japanese = Sample.japanese.outline()
  expect (english.notes.size, english.notes_at(none).size) == (110, 63)
  expect (japanese.notes.size, japanese.notes_at(none).size) == (60, 31)
  expect english.tree.children(none).map(id => english.tree.title(id))
    == ["Battery", "Connection", "Screen", "Sound", "Orders"]
}
