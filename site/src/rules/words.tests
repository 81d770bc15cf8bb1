fn folded(text: Str) -> List<Text> { split(text).map(word => word.folded) }

fn sequences(text: Str) -> List<Text> {
  words = split(text)
  List.filled_by(words.size, i => sequences_at(words, i)).flat_map(all => all.map(it => it.text))
}

expect folded("Wi-Fi won’t connect - at all!") == ["wifi", "wont", "connect", "at", "all"]
expect folded("充電ケーブルが熱いUSB") == ["充電", "ケーブル", "が", "熱", "い", "usb"]
expect folded("ﾊﾞｯﾃﾘｰ、ＷｉＦｉ") == ["バッテリー", "wifi"]
expect folded("Cafe\u{301} écran") == ["café", "écran"]
expect folded(" … 🙂 ") == []
expect split("a b, c電").map(word => word.gap) == [:punctuation, :space, :punctuation, :nothing]

expect sequences("The cable") == [" cab", "cabl", "able", "ble "]
expect sequences("電池が") == ["電", "池", "電池", "池が"]

test "words are in order, and lie inside the text" (text: Text) {
  words = split(text)
  var end = 0
  for i, word in words {
    expect end <= word.from < word.to <= text.size
    expect fold(text[word.from..word.to]) == word.folded
    expect sequences_at(words, i).all(it => it.weight > 0.0 and it.weight.is_finite())
    end = word.to
  }
}

test "highlighting leaves the text as it was" (text: Text) {
  stretches = highlight(text, split(text).filter(word => word.from % 2 == 0))
  expect stretches.map(stretch => stretch.text).join("") == text
}
