// Takes the regular endings off an English word, so that all its forms come out the same.

// Shorter stems would be shared by words that have nothing in common.
const least_size = 3

// A plural's s comes off first, so "settings" goes the same way as "setting". The last two steps
// bring "lenses" to "lens", and "battery" to "batteries".
pub fn stem(word: Str) -> Text {
  // A word may only seem to have an ending, as "bleed" does. It loses that too, so it meets
  // "bleeding" whichever it is.
  var rest = without_s(word)
  while without_ending(rest) is some(start) { rest = start }
  short = without_s(short_verb(rest) else rest)
  if short.strip_suffix("y") is some(start) { "{start}i" } else { short }
}

fn without_s(word: Str) -> Str {
  start = word.strip_suffix("s") else return word
  if start.ends_with("s") or start.size < least_size { word } else { start }
}

// A double e stays whole, so "agreed" meets "agree", and "settee" doesn't meet "setting".
fn without_ending(word: Str) -> Str? {
  if word.ends_with("ee") { return none }
  ending = try ["ing", "ed", "er", "e"].first_where(it => word.ends_with(it))
  start = word[..word.size - ending.size]
  if start.size < least_size { return none }
  if ending != "ing" and start.ends_with("e") { word[..start.size + 1] } else { start }
}

const two_letter_verbs: List<Text> = ["be", "do", "go", "cc", "dm", "id", "ok", "pm"]
const vowels = ascii_set("aeiouy")

// These aren't forms of "fee", "see", "dye" and so on.
const lookalikes: List<Text> = ["deed", "feed", "heed", "need", "reed", "seed", "weed", "dying"]

// If an ending follows just two letters, the verb has mostly lost an e, so "used" is "use" and not
// "us". With no vowel there, as in "thing" and "shed", it isn't an ending.
fn short_verb(word: Str) -> Text? {
  start = try (word.strip_suffix("ing") else word.strip_suffix("ed"))
  if two_letter_verbs.has(start) { return start }
  if start.size != 2 or start.bytes.find_in(vowels) is none or lookalikes.has(word) { return none }
  "{start}e"
}
