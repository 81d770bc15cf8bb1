import ./helpers { add_heading, callbacks, corpus_of, file_under, star }

fn month() -> Outline {
  var outline = Outline()
  sound = add_heading(edit outline, "Sound")
  battery = add_heading(edit outline, "Battery")
  _ = add_heading(edit outline, "Empty", parent: battery)
  drains = add_heading(edit outline, "Drains", parent: battery)
  file_under(edit outline, sound, ["Hiss", "Hiss"])
  file_under(edit outline, battery, ["Swollen"])
  file_under(edit outline, drains, [
    "Flat by noon",
    "Drains overnight",
    "Drains overnight, fast",
    "Drains fast",
  ])
  outline.add_note("Battery drains, but isn't sorted")
  outline
}

fn report(outline: Outline, options: Options) -> List<Line> {
  lines(outline, corpus_of(outline), options)
}

fn rows(lines: [Line]) -> List<Text> {
  lines.map(it => "{it.number} {it.title} {it.count}/{it.own}")
}

test "headings are numbered by size, or as they're arranged" {
  expect rows(report(month(), Options {}))
    == ["1 Battery 5/1", "1.1 Drains 4/4", "1.2 Empty 0/0", "2 Sound 2/2"]
  expect rows(report(month(), Options { is_largest_first: false }))
    == ["1 Sound 2/2", "2 Battery 5/1", "2.1 Empty 0/0", "2.2 Drains 4/4"]
  expect rows(report(month(), Options { has_subheadings: false }))
    == ["1 Battery 5/5", "2 Sound 2/2"]
}

test "the most typical note is quoted, then a different one, and none twice" {
  expect report(month(), Options {}).map(line => line.quotes)
    == [["Swollen"], ["Drains overnight, fast", "Flat by noon"], [], ["Hiss"]]
}

test "a starred note is quoted first, but only in its own branch" {
  var outline = month()
  for id, note in copy outline.notes {
    if note.text == "Flat by noon" or note.home is none { outline.set_starred(id, true) }
  }

  expect report(outline, Options { quotes_each: 1, has_subheadings: false })
      .map(line => line.quotes)
    == [["Flat by noon"], ["Hiss"]]
}

test "every heading of any outline has just one line" (parents: List<u8>, is_largest_first: Bool) {
  var outline = Outline(), ids = List<HeadingId>()
  for parent in parents[..min(parents.size, 12)] {
    ids.push(
      add_heading(edit outline, "A", parent: ids.get(Int(parent) % (ids.size + 1)).map(id => id))
    )
  }

  expect report(outline, Options { is_largest_first }).map(line => line.heading).sorted() == ids
}

// Each entry is a heading: a number that chooses its parent, and one for how many notes it has.
type Shape = List<(u8, u8)> where it.size <= 12

fn shaped(shape: Shape) -> Outline {
  var outline = Outline(), ids = List<HeadingId>()
  for (parent, notes) in shape {
    // Counting back from the newest heading makes deep outlines likely.
    id = add_heading(
      edit outline,
      "A",
      parent: ids.reversed().get(Int(parent) % (ids.size + 1)).map(it => it),
    )
    file_under(edit outline, id, List.filled_by(Int(notes) % 4, i => "Note {i} of {Int(id)}"))
    ids.push(id)
  }

  outline
}

test "each line comes under its parent's, and is numbered on from its siblings" (
  shape: Shape,
  is_largest_first: Bool,
) {
  outline = shaped(shape)

  // The latest line at each depth, and its place among its siblings.
  var path = List<(Line, Int)>()
  for line in report(outline, Options { is_largest_first }) {
    var position = 1
    if path.get(line.depth) is some((sibling, before)) {
      position = before + 1
      is_made_later = sibling.heading < line.heading
      expect if is_largest_first and sibling.count != line.count {
        sibling.count > line.count
      } else {
        is_made_later
      }
    }

    expect line.depth <= path.size
    path.truncate(line.depth)
    expect path.last()?.0.heading == outline.tree.parent(line.heading)
    path.push((line, position))
    expect line.number == path.map(step => "{step.1}").join(".")
  }
}

test "a starred note with contact details is passed over, and the other starred ones come first" {
  var outline = callbacks()
  other = each("Flat after an hour", "Drains overnight")
  star(edit outline, "Flat by noon, call 07700 900123")
  star(edit outline, other)
  expect report(outline, Options { quotes_each: 1 })[0].quotes == [other]
}

test "a heading whose own notes all have contact details is counted, and isn't quoted" {
  var outline = Outline()
  orders = add_heading(edit outline, "Orders")
  late = add_heading(edit outline, "Late", parent: orders)
  file_under(edit outline, orders, ["Order 1234567890", "Mail jo@example.com"])
  file_under(edit outline, late, ["Still waiting", "Call 07700 900123"])
  expect rows(report(outline, Options {})) == ["1 Orders 4/2", "1.1 Late 2/2"]
  expect report(outline, Options {}).map(line => line.quotes) == [[], ["Still waiting"]]
  expect report(outline, Options { has_subheadings: false })[0].quotes == ["Still waiting"]
}

const endings: List<Text> = ["", " again", ", call 07700 900123", ", mail jo@example.com"]

fn is_private(text: Str) -> Bool { text.contains("900123") or text.contains("@") }

// Each of the `calls` has a number that chooses its heading, one for its words, and its star.
test "keeping contact details out only replaces the quotations that have them" (
  shape: Shape,
  calls: List<(u8, u8, Bool)>,
  options: Options,
) {
  var outline = shaped(shape)
  homes = outline.tree.headings.keys()
  for (home, words, is_starred) in calls {
    id = outline.add_note("Fault {Int(words) / 4 % 3}{endings[Int(words) % 4]}")
    outline.place([id], homes.get(Int(home) % (homes.size + 1)).map(it => it))
    outline.set_starred(id, is_starred)
  }

  unticked = report(outline, Options { ..options, hides_contacts: false })
  ticked = report(outline, Options { ..options, hides_contacts: true })
  expect ticked.size == unticked.size
  for i, line in ticked {
    expect line == Line { ..unticked[i], quotes: line.quotes }
    expect not line.quotes.any(quote => is_private(quote))
    if not unticked[i].quotes.any(quote => is_private(quote)) { expect line == unticked[i] }

    others = outline.notes.values().filter(note => {
      note.home is some(home)
        and (home == line.heading
          or (not options.has_subheadings and outline.tree.top(home) == line.heading))
        and not is_private(note.text)
    })

    expect line.quotes.size == min(options.quotes_each, Set.of(others.map(it => it.text)).size)
    starred = Set.of(others.filter(it => it.is_starred).map(it => it.text))
    expect line.quotes[..min(starred.size, line.quotes.size)].all(quote => starred.has(quote))
  }
}

test "a share is within half a percent, and is only 0% or 100% if it's none or all" {
  for whole in 1..=250 {
    for part in 0..=whole {
      match percent(part, whole) {
        "0%" => expect part == 0
        "100%" => expect part == whole
        "<1%" => expect 0 < 200 * part < whole
        ">99%" => expect 0 < 200 * (whole - part) <= whole
        shown => {
          number = shown.strip_suffix("%")?.to_int() else panic("{shown} isn't a share")
          expect 2 * (number * whole - 100 * part).abs() <= whole
        }
      }
    }
  }
}

expect [(0, 0), (1, 3), (2, 3), (1, 8), (3, 3)].map(((a, b)) => percent(a, b))
  == ["0%", "33%", "67%", "13%", "100%"]

expect percent(1, 300) == "<1%" and percent(299, 300) == ">99%"
