fn labels(text: Str) -> List<Text> { phrases_in(text).map(phrase => phrase.label) }

expect labels("The USB port is loose, 100%") == ["USB", "USB port", "port", "loose"]

expect labels("充電ケーブルが割れて画面がちらつく")
  == ["充電", "充電ケーブル", "ケーブル", "割れ", "画面", "ちらつく"]

test "a group's vocabulary is what it says often and the others don't" {
  group: List<Text> = ["Cracked glass on tablet", "A crack in the tablet", "Cracks by the hinge"]
  others: List<Text> = ["Tablet is slow", "Tablet is hot"]
  found = PhraseBook(group + others).telling(group, others, 5)
  expect found.map(tally => (tally.phrase.label, tally.uses)) == [("crack", 3)]
}

test "any text has phrases that can be worked out" (text: Text) {
  expect phrases_in(text).all(phrase => phrase.key == Key(phrase.label))
}
