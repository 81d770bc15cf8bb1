import ./corpus { Corpus }
import ./outline { Outline }
import ./tree { HeadingId, Title }

pub fn add_heading(edit outline: Outline, title: Title, parent: HeadingId? = none) -> HeadingId {
  outline.add_heading(title, parent) else panic("the parent is there")
}

// Adds headings that are each inside the one before, and returns the innermost.
pub fn add_chain(edit outline: Outline, levels: Int) -> HeadingId? {
  var innermost: HeadingId? = none
  for _ in 0..levels {
    innermost = add_heading(edit outline, "Other", parent: innermost)
  }

  innermost
}

pub fn corpus_of(outline: Outline) -> Corpus { Corpus(outline.notes.map((_, note) => note.text)) }

// Adds notes, and places them by hand.
pub fn file_under(edit outline: Outline, heading: HeadingId, texts: [Text]) {
  for text in texts { outline.place([outline.add_note(text)], heading) }
}

// The month that the tests of last month begin with.
pub fn january() -> Outline {
  var outline = Outline()
  power = add_heading(edit outline, "Power")
  battery = add_heading(edit outline, "Battery", parent: power)
  charging = add_heading(edit outline, "Charging", parent: power)
  screen = add_heading(edit outline, "Screen")
  orders = add_heading(edit outline, "Orders")
  file_under(edit outline, battery, ["Flat by noon", "Flat since the update"])
  file_under(edit outline, charging, ["Won't charge"])
  file_under(edit outline, screen, ["Dim since the update", "Cracked glass"])
  file_under(edit outline, orders, ["Courier lost my parcel"])
  outline.add_note("Cracked glass, zebra")
  outline
}

pub fn february() -> Outline {
  var outline = january()
  outline.close_month()
  for (title, text) in february_notes { file_under(edit outline, titled(outline, title), [text]) }
  outline
}

pub const february_notes: List<(Text, Text)> = [
  ("Battery", "Drains overnight"),
  ("Charging", "Won't charge"),
  ("Charging", "Loose port"),
  ("Charging", "Slow since the update"),
  ("Screen", "Flickers since the update"),
]

// The month that the tests of contact details begin with.
pub fn callbacks() -> Outline {
  var outline = Outline()
  battery = add_heading(edit outline, "Battery")
  screen = add_heading(edit outline, "Screen")
  file_under(edit outline, battery, [
    "Flat by noon, call 07700 900123",
    "Flat by noon, mail jo@example.com",
    "Flat after an hour",
    "Drains overnight",
  ])
  file_under(edit outline, screen, ["Dim outdoors", "Cracked glass"])
  star(edit outline, "Cracked glass")
  outline.add_note("Ring 07700 900456")
  outline
}

pub fn star(edit outline: Outline, text: Str) {
  id = outline.notes.keys().first_where(it => outline.text(it) == text)
    else panic("there's a note that says {text}")
  outline.set_starred(id, true)
}

pub fn titled(outline: Outline, title: Str) -> HeadingId {
  outline.tree.headings.keys().first_where(id => outline.tree.title(id) == title)
    else panic("there's a heading called {title}")
}

// Each of last month's notes, such as "Power › Battery: Flat by noon".
pub fn last_month_of(outline: Outline) -> List<Text> {
  outline.last_month()
    .map((_, note) => "{note.home.map(id => outline.tree.path(id)) else "Nowhere"}: {note.text}")
}

// All that a person can see of an outline.
pub fn contents(outline: Outline) -> (List<(Text, Bool)>, List<(Text, Text?, Bool)>, List<Text>) {
  tree = outline.tree
  (
    (tree.below(none) + tree.headings.keys().sorted()).map(
      id => (tree.path(id), outline.was_there_last_month(id))
    ),
    outline.notes.map(
      (_, note) => (note.text, note.home.map(id => tree.path(id)), note.is_starred)
    ),
    last_month_of(outline),
  )
}
