// Turns texts into vectors that can be compared. A corpus is made from the notes' words alone, and
// knows nothing of where they are, or of where they might go.
import ./words { Word }

// A weight for each character sequence that a text has, by the sequence's number in the corpus.
pub type Vector = Map<Int, F64>

pub type Corpus { numbers: Map<Text, Int>, rarities: List<F64>, vectors: Map<Text, Vector> }

pub fn Corpus.new(texts: [Text]) -> Corpus {
  var numbers = Map<Text, Int>(), uses = List<Int>(), plain = Map<Text, Vector>()
  for text in texts {
    if plain.has(text) { continue }
    var vector = Vector()
    for sequence in sequences_of(text) {
      number = numbers.get_or_insert(sequence.text, uses.size)
      if number == uses.size { uses.push(0) }
      if not vector.has(number) { uses[number] += 1 }
      vector[number] = sequence.weight
    }

    plain[text] = vector
  }

  rarities = uses.map(count => rarity(count, plain.size))
  for _, edit vector in plain { weigh(edit vector, rarities) }
  Corpus { numbers, rarities, vectors: plain }
}

fn sequences_of(text: Str) -> List<words.Sequence> { sequences_in(words.split(text)) }

fn sequences_in(pieces: [Word]) -> List<words.Sequence> {
  List.filled_by(pieces.size, i => i).flat_map(i => words.sequences_at(pieces, i))
}

// A sequence that most notes have says little. One that's in a single note can't match another, so
// it's kept from drowning those that can.
fn rarity(uses: Int, texts: Int) -> F64 {
  (1.0 + F64(texts) / F64(uses + 1)).ln() * if uses == 1 { 0.5 } else { 1.0 }
}

fn weigh(edit vector: Vector, rarities: [F64]) {
  for number, edit weight in vector { weight *= rarities[number] }
  normalize(edit vector)
}

// The text needn't be one of the corpus's own, but only the sequences that those have will count.
pub fn Corpus.vector(self, text: Str) -> Vector {
  if @vectors.get(text) is some(known) { return known }
  var vector = Vector()
  for sequence in sequences_of(text) {
    if @numbers.get(sequence.text) is some(number) { vector[number] = sequence.weight }
  }

  weigh(edit vector, @rarities)
  vector
}

// The part of a text's vector that comes from some of its words.
pub fn Corpus.part_of(self, vector: Vector, pieces: [Word]) -> Vector {
  numbers = sequences_in(pieces).filter_map(sequence => @numbers.get(sequence.text))
  vector.filter((number, _) => numbers.has(number))
}

// The middle of some texts, which is near what they have in common.
pub fn Corpus.center(self, texts: [Text]) -> Vector {
  var center = @sum(texts)
  normalize(edit center)
  center
}

pub fn Corpus.sum(self, texts: [Text]) -> Vector {
  var sum = Vector()
  for text in texts {
    for number, weight in @vector(text) { sum.get_or_insert(number, 0.0) += weight }
  }

  sum
}

// How much each word of a text adds to its likeness to `target`.
pub fn Corpus.shares(self, vector: Vector, pieces: [Word], target: Vector) -> List<(Word, F64)> {
  List.filled_by(pieces.size, i => {
    numbers = words.sequences_at(pieces, i).filter_map(sequence => @numbers.get(sequence.text))
    (pieces[i], numbers.sum(n => (vector.get(n) else 0.0) * (target.get(n) else 0.0)))
  })
}

pub fn length_of(vector: Vector) -> F64 { likeness(vector, vector).sqrt() }

pub fn normalize(edit vector: Vector) {
  length = length_of(vector)
  for _, edit weight in vector { weight /= length }
}

// From 0, for nothing in common, to 1. It's quickest with the shorter vector first.
pub fn likeness(a: Vector, b: Vector) -> F64 {
  var sum = 0.0
  for number, weight in a { sum += weight * (b.get(number) else 0.0) }
  sum
}
