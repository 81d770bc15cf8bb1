// Which of the others is most like the first text.
fn nearest(texts: [Text]) -> Text {
  corpus = Corpus(texts)
  texts[1..].max_by(text => likeness(corpus.vector(texts[0]), corpus.vector(text))) else ""
}

expect nearest(["Charger is broken", "Charging is slow", "The screen is dim"]) == "Charging is slow"
expect nearest(["blutooth fails", "Bluetooth drops", "Battery is flat"]) == "Bluetooth drops"

expect nearest(["充電ができません", "昨日から充電されない", "返品ができません"])
  == "昨日から充電されない"

test "the words that every note has make nothing alike" {
  corpus = Corpus(["Customer says that it is loud", "Customer says that it is dim", "!!!"])
  loud = corpus.vector("Customer says that it is loud")
  expect likeness(loud, corpus.vector("Customer says that it is dim")) == 0.0
  expect likeness(loud, corpus.vector("!!!")) == 0.0
  expect likeness(loud, loud).is_near(1.0, 0.000001)
}

test "likeness is from 0 to 1" (a: Text, b: Text) {
  corpus = Corpus([a, b])
  expect 0.0 <= likeness(corpus.vector(a), corpus.center([a, b])) <= 1.000001
}
