import ../samples/samples { Sample }
import ./helpers { add_heading, contents, file_under, january, last_month_of, titled }

test "a suggestion that's out of date doesn't move a note that has been placed since" {
  var outline = Outline()
  battery = add_heading(edit outline, "Battery")
  screen = add_heading(edit outline, "Screen")
  dim = outline.add_note("Dims when the battery is low")
  flat = outline.add_note("Flat by noon")
  suggested = Map.of([dim, flat], id => (id, battery))

  outline.place([dim], screen)
  outline.accept(suggested)
  expect outline.home(dim) == screen and outline.home(flat) == battery
}

test "nothing goes under a heading that has been removed" {
  var outline = Outline()
  battery = add_heading(edit outline, "Battery")
  flat = outline.add_note("Flat by noon")

  outline.remove_heading(battery)
  outline.place([flat], battery)
  outline.accept(Map.of([flat], id => (id, battery)))
  expect outline.notes_at(none) == [flat]
}

test "a removed heading's notes go up a level, and then back to be sorted" {
  var outline = Outline()
  battery = add_heading(edit outline, "Battery")
  drains = add_heading(edit outline, "Drains", parent: battery)
  flat = outline.add_note("Flat by noon")
  outline.place([flat], drains)

  outline.remove_heading(drains)
  expect outline.home(flat) == battery
  outline.remove_heading(battery)
  expect outline.notes_at(none) == [flat]
}

test "an outline reads back as it was saved" {
  var outline = Outline()
  flat = outline.add_note("電池が \"すぐ\" 切れる")
  outline.place([flat], add_heading(edit outline, "電池"))
  outline.set_starred(flat, true)
  expect json.try_decode<Outline>(json.encode(outline)) == outline
}

test "a split leaves a note that has since been moved elsewhere" {
  var outline = Outline()
  screen = add_heading(edit outline, "Screen")
  safety = add_heading(edit outline, "Safety")
  crack = outline.add_note("Cracked")
  shard = outline.add_note("Cut by cracked glass")
  outline.place([crack], screen)
  outline.place([shard], safety)

  outline.split_off(screen, "Cracks", [crack, shard])
  expect outline.home(crack) == outline.tree.children(screen)[0] and outline.home(shard) == safety
}

test "an outline is the same once it's renumbered, and doing it again doesn't inflate its ids" {
  var original = each(Sample.english, Sample.japanese).outline()
  original.move_heading(HeadingId(7), none, HeadingId(1))
  original.remove_heading(HeadingId(1))
  original.remove_notes([NoteId(1), NoteId(9)])
  original.set_starred(NoteId(5), true)

  var outline = copy original
  for _ in 0..70 { outline = outline.renumbered_past(outline) }
  expect contents(outline) == contents(original)
  expect outline.renumbered_past(Outline()).notes.keys().first() == NoteId(1)
}

test "closing a month keeps its sorted notes, unless it has none" {
  var outline = january()
  outline.close_month()
  expect outline.notes.is_empty()
  expect last_month_of(outline) == [
    "Power › Battery: Flat by noon",
    "Power › Battery: Flat since the update",
    "Power › Charging: Won't charge",
    "Screen: Dim since the update",
    "Screen: Cracked glass",
    "Orders: Courier lost my parcel",
  ]

  sound = add_heading(edit outline, "Sound")
  before = contents(outline)
  outline.add_note("Hiss")
  outline.close_month()
  expect contents(outline) == before and not outline.was_there_last_month(sound)

  file_under(edit outline, sound, ["Hiss", "Hiss"])
  outline.close_month()
  expect last_month_of(outline) == ["Sound: Hiss", "Sound: Hiss"]
    and outline.was_there_last_month(sound)
  outline.forget_last_month()
  expect not outline.has_last_month()
}

fn rearranged() -> Outline {
  var outline = january()
  outline.close_month()
  outline.rename_heading(titled(outline, "Screen"), "Display")
  outline.move_heading(titled(outline, "Display"), titled(outline, "Battery"), none)
  outline.remove_heading(titled(outline, "Charging"))
  outline.remove_heading(titled(outline, "Orders"))
  file_under(edit outline, add_heading(edit outline, "Orders"), ["Late"])
  outline
}

test "last month's notes follow their headings" {
  expect last_month_of(rearranged()) == [
    "Power › Battery: Flat by noon",
    "Power › Battery: Flat since the update",
    "Power: Won't charge",
    "Power › Battery › Display: Dim since the update",
    "Power › Battery › Display: Cracked glass",
    "Nowhere: Courier lost my parcel",
  ]
}

test "last month, and which headings are new, outlast saving and renumbering" {
  outline = rearranged()
  expect json.try_decode<Outline>(json.encode(outline)) == outline
  other = each(Outline(), Sample.english.outline(), rearranged())
  expect contents(outline.renumbered_past(other)) == contents(outline)
}

test "last month is saved and read under the names that people's work already has" {
  saved = `{"tree":{"headings":[[1,{"title":"Sound","depth":0}],[2,{"title":"Screen","depth":0}]],`
    + `"order":[1,2],"next_id":3},"notes":[],"kept_notes":[[2,{"text":"Hiss","home":1}]],`
    + `"old_headings":[1],"next_id":3}`
  outline = json.try_decode<Outline>(saved) else panic("it can be read")
  expect last_month_of(outline) == ["Sound: Hiss"] and json.encode(outline) == saved
  expect outline.tree.below(none).map(id => outline.was_there_last_month(id)) == [true, false]
}
