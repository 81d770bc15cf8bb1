// Finds phone numbers and email addresses, by their shape alone.
import unicode

const fewest_digits = 10
const widest_gap = 3

// A `separator` may stand between a phone number's digits, and a `letter` is a Latin one.
type Kind = digit | separator | letter | at_sign | other

fn kind_of(c: Char) -> Kind {
  match c {
    '@' | '＠' => :at_sign
    '.' | '．' | '(' | '（' | ')' | '）' => :separator
    '-' | '－' | '﹣' | '−' | 'ー' | 'ｰ' | '\u{2010}'..='\u{2015}' => :separator
    _ if c.is_space() or unicode.category(c) == :space_separator => :separator
    _ if unicode.is_digit(c) => :digit
    _ if unicode.is_letter(c) and unicode.script(c) == :latin => :letter
    else => :other
  }
}

// To a reader, an accent is part of its letter, and an invisible character isn't there.
fn kinds_in(text: Str) -> List<Kind> {
  text.chars.list()
    .filter(c => unicode.mark_category(c) is none and not unicode.is_default_ignorable(c))
    .map(kind_of)
}

pub fn has_details(text: Str) -> Bool {
  kinds = kinds_in(text)
  has_phone_number(kinds) or has_email_address(kinds)
}

fn has_phone_number(kinds: [Kind]) -> Bool {
  var digits = 0, gap = 0
  for kind in kinds {
    if kind == :digit {
      digits += 1
      gap = 0
      if digits == fewest_digits { return true }
    } else if kind == :separator and gap < widest_gap {
      gap += 1
    } else {
      digits = 0
    }
  }

  false
}

fn has_email_address(kinds: [Kind]) -> Bool {
  for at in 1..kinds.size - 1 {
    if kinds[at] == :at_sign
        and kinds[at - 1] is :letter | :digit
        and kinds[at + 1] is :letter | :digit {
      return true
    }
  }

  false
}
