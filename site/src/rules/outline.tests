import ../samples/samples { Sample }
import ./helpers { add_heading, contents }

test "a suggestion that's out of date doesn't move a note that has been placed since" {
  var outline = Outline()
  battery = add_heading(edit outline, "Battery")
  screen = add_heading(edit outline, "Screen")
  dim = outline.add_note("Dims when the battery is low")
  flat = outline.add_note("Flat by noon")
  suggested = Map.of([dim, flat], id => (id, battery))

  outline.place([dim], screen)
  outline.accept(suggested)
  expect outline.home(dim) == screen and outline.home(flat) == battery
}

test "nothing goes under a heading that has been removed" {
  var outline = Outline()
  battery = add_heading(edit outline, "Battery")
  flat = outline.add_note("Flat by noon")

  outline.remove_heading(battery)
  outline.place([flat], battery)
  outline.accept(Map.of([flat], id => (id, battery)))
  expect outline.notes_at(none) == [flat]
}

test "a removed heading's notes go up a level, and then back to be sorted" {
  var outline = Outline()
  battery = add_heading(edit outline, "Battery")
  drains = add_heading(edit outline, "Drains", parent: battery)
  flat = outline.add_note("Flat by noon")
  outline.place([flat], drains)

  outline.remove_heading(drains)
  expect outline.home(flat) == battery
  outline.remove_heading(battery)
  expect outline.notes_at(none) == [flat]
}

test "an outline reads back as it was saved" {
  var outline = Outline()
  flat = outline.add_note("電池が \"すぐ\" 切れる")
  outline.place([flat], add_heading(edit outline, "電池"))
  outline.set_starred(flat, true)
  expect json.try_decode<Outline>(json.encode(outline)) == outline
}

test "a split leaves a note that has since been moved elsewhere" {
  var outline = Outline()
  screen = add_heading(edit outline, "Screen")
  safety = add_heading(edit outline, "Safety")
  crack = outline.add_note("Cracked")
  shard = outline.add_note("Cut by cracked glass")
  outline.place([crack], screen)
  outline.place([shard], safety)

  outline.split_off(screen, "Cracks", [crack, shard])
  expect outline.home(crack) == outline.tree.children(screen)[0] and outline.home(shard) == safety
}

test "an outline is the same once it's renumbered, and doing it again doesn't inflate its ids" {
  var original = each(Sample.english, Sample.japanese).outline()
  original.move_heading(HeadingId(7), none, HeadingId(1))
  original.remove_heading(HeadingId(1))
  original.remove_notes([NoteId(1), NoteId(9)])
  original.set_starred(NoteId(5), true)

  var outline = copy original
  for _ in 0..70 { outline = outline.renumbered_past(outline) }
  expect contents(outline) == contents(original)
  expect outline.renumbered_past(Outline()).notes.keys().first() == NoteId(1)
}
