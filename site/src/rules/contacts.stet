// Finds phone numbers and email addresses, by their shape alone.
import unicode

const fewest_digits = 10
const widest_gap = 3

// A `separator` may stand between a phone number's digits, and a `letter` is a Latin one.
type Kind = digit | separator | letter | at_sign | other

fn kind_of(c: Char) -> Kind {
  match c {
    '@' | '＠' => :at_sign
    '.' | '．' | '(' | '（' | ')' | '）' => :separator
    '-' | '－' | '﹣' | '−' | 'ー' | 'ｰ' | '\u{2010}'..='\u{2015}' => :separator
    _ if c.is_space() or unicode.category(c) == :space_separator => :separator
    _ if unicode.is_digit(c) => :digit
    _ if unicode.is_letter(c) and unicode.script(c) == :latin => :letter
    else => :other
  }
}

// To a reader, an accent is part of its letter, and an invisible character isn't there.
fn kinds_in(text: Str) -> List<Kind> {
  text.chars.list()
    .filter(c => unicode.mark_category(c) is none and not unicode.is_default_ignorable(c))
    .map(kind_of)
}

// Whether `count` digits end at `last`, with at most three separators between one and the next.
spec fn ends_digits(kinds: [Kind], last: Int, count: Int) -> Bool {
  decreases count

  0 <= last < kinds.size
    and kinds[last] == :digit
    and (count <= 1 or any before in max(last - 4, 0)..last {
      ends_digits(kinds, before, count - 1)
        and every between in before + 1..last { kinds[between] == :separator }
    })
}

spec fn shows_phone_number(kinds: [Kind]) -> Bool {
  any last in 0..kinds.size { ends_digits(kinds, last, 10) }
}

spec fn shows_email_address(kinds: [Kind]) -> Bool {
  any left in 0..kinds.size - 2 {
    kinds[left] is :letter | :digit
      and kinds[left + 1] == :at_sign
      and kinds[left + 2] is :letter | :digit
  }
}

pub fn has_details(text: Str) -> Bool {
  claim result == (shows_phone_number(kinds_in(text)) or shows_email_address(kinds_in(text)))

  kinds = kinds_in(text)
  has_phone_number(kinds) or has_email_address(kinds)
}

fn has_phone_number(kinds: [Kind]) -> Bool {
  claim result == shows_phone_number(kinds)

  var digits = 0, gap = 0
  for at, kind in kinds {
    invariant 0 <= digits < 10 and 0 <= gap <= 3

    // A number that could go on has just `digits` digits so far, and then `gap` separators.
    invariant if digits > 0 {
      gap < at
        and every between in at - gap..at { kinds[between] == :separator }
        and every count in 1..=10 { ends_digits(kinds, at - gap - 1, count) == (count <= digits) }
    } else {
      every last in max(at - 4, 0)..at {
        kinds[last] != :digit or any between in last + 1..at { kinds[between] != :separator }
      }
    }

    if kind == :digit {
      digits += 1
      gap = 0
      if digits == fewest_digits { return true }
    } else if kind == :separator and gap < widest_gap {
      gap += 1
    } else {
      digits = 0
    }
  }

  false
}

fn has_email_address(kinds: [Kind]) -> Bool {
  claim result == shows_email_address(kinds)

  for at in 1..kinds.size - 1 {
    if kinds[at] == :at_sign
        and kinds[at - 1] is :letter | :digit
        and kinds[at + 1] is :letter | :digit {
      return true
    }
  }

  false
}
