test "these have contact details" {
  expect has_details(
    each(
      "Flat by noon, call 07700 900123",
      "(555) 010-4477",
      "+44 (0) 20 - 7946 0018",
      "Order 1234567890",
      "555.010.4477",
      "折り返しは０９０ー００００ー１２３４まで",
      "（０３）\u{3000}００００－１２３４",
      "Errors 12345, then call 07700 900123",
      "Flat by noon, mail jo@example.com",
      "ｊｏ＠ｅｘａｍｐｌｅ．ｃｏｍに返信",
      "2@3",
      "@ home, or a@b",
      "josé@example.com",
      "jose\u{301}@example.com",
      "07700\u{200b}900123",
    )
  )
}

test "these have none" {
  expect not has_details(
    each(
      "",
      "@",
      "Order 123456789",
      "Down to 5% @ noon",
      "Bought 2026-12-24, model X200",
      "Errors 12345, 67890",
      "エラー１２３４５・６７８９０",
      "12345 -- 67890",
      "12345x67890",
      "@example and jo@",
      "jo.@example.com",
      "田中＠東京",
      "да@нет",
      "Jo Smith, 12 High Street",
    )
  )
}

test "up to three of any space, dash, dot or round bracket may come between digits" {
  for c in " \u{3000}\u{a0}\t\n-－﹣−ーｰ‐‑‒–—―.．()（）".chars {
    for width in 0..=4 {
      gap = "{c}".repeat(width)
      expect has_details("12345{gap}67890") == (width <= 3)
      expect has_details("1{gap}".repeat(10)) == (width <= 3)
      expect not has_details("{gap}1".repeat(9) + gap)
    }
  }
}

test "each ASCII character, and its full-width form, plays just the part that it should" {
  for code in 0x21..=0x7e {
    plain = Char(u8(code))
    is_digit = plain is '0'..='9'
    is_alphanumeric = plain is '0'..='9' | 'a'..='z' | 'A'..='Z'
    for c in [plain, Char.of(code + 0xfee0) else panic("it has a full-width form")] {
      expect has_details("123456789{c}") == is_digit
      expect has_details("12345 {c} 67890") == (is_digit or plain is '-' | '.' | '(' | ')')
      expect has_details("{c}@a") == is_alphanumeric and has_details("a@{c}") == is_alphanumeric
      expect has_details("a{c}b") == (plain == '@')
    }
  }
}

// A slow model of the rule in README.md, for text that has only the pieces below.
fn slowly_has_details(text: Str) -> Bool {
  var plain = text.replace("７", "7").replace("＠", "@").replace("ｊ", "j")
  for separator in ["-", "ー", ".", "(", "）"] { plain = plain.replace(separator, " ") }
  if ["j@j", "j@7", "7@j", "7@7"].any(address => plain.contains(address)) { return true }
  for _ in 0..2 {
    for gap in [" ", "  ", "   "] { plain = plain.replace("7{gap}7", "77") }
  }

  plain.contains("7777777777")
}

const pieces: List<Text> = [
  "7", "７", "77", "777", "7777", "77777", " ", "-", "ー", ".", "(", "）", " - ", "@", "＠", "j",
  "ｊ", ",", "電",
]

test "any text gets the slow model's answer" (choices: List<u8>) {
  // Every stretch is tried, since a long text nearly always has contact details somewhere.
  parts = choices.map(choice => pieces[Int(choice) % pieces.size])
  for from in 0..parts.size {
    for to in from..=min(from + 16, parts.size) {
      text = parts[from..to].join("")
      expect has_details(text) == slowly_has_details(text)
    }
  }
}

test "no words around a phone number or an address hide it" (before: Text, after: Text) {
  expect has_details("{before}{each("07700 900123", "jo@example.com")}{after}")
}
