import ../samples/samples { Sample }
import ./helpers { add_chain, add_heading, file_under }

fn book_of(outline: Outline) -> PhraseBook { PhraseBook(outline.notes.map((_, note) => note.text)) }

fn proposed(sample: Sample, followed: [Text]) -> List<Text> {
  outline = sample.outline()
  propose(outline, book_of(outline), followed).map(theme => "{theme.phrase} {theme.notes().size}")
}

test "the samples' scattered themes are found, and no branch's own words are" {
  expect proposed(:english, []) == ["firmware update 6", "cold weather 3"]
  expect proposed(:japanese, []) == ["アップデート 4"]
}

test "a theme that's followed isn't proposed again, in whole or in part" {
  expect proposed(:english, ["Firmware updates"]) == ["cold weather 3"]
}

test "a theme is traced through the placed notes, by top branch" {
  outline = Sample.english.outline()
  theme = trace(outline, book_of(outline).keys, "firmware update")
  expect theme.strands.map(it => "{outline.tree.title(it.top)} {it.notes.size}")
    == ["Battery 2", "Connection 2", "Screen 1", "Sound 1"]

  // Only notes that are still to sort mention this.
  expect trace(outline, book_of(outline).keys, "password").strands == []
}

test "a note counts once toward a theme, however deep it is and however often it has the phrase" {
  var outline = Outline()
  shallow = add_heading(edit outline, "Shallow")
  deep = add_heading(edit outline, "Deep", parent: add_chain(edit outline, each(1..5)))
  file_under(edit outline, shallow, ["App crash, and another app crash", "The app is fine"])
  file_under(edit outline, deep, ["App crashes", "App crashes", "APP CRASHED", "It happens"])
  outline.add_note("App crash, not sorted yet")

  theme = trace(outline, book_of(outline).keys, "app crash")
  expect theme.strands.map(it => "{outline.tree.title(it.top)} {it.notes.size}")
    == ["Other 3", "Shallow 1"]
  expect theme.notes().size == 4
  expect trace(outline, book_of(outline).keys, "?!").strands == []
}

test "a theme counts its phrase in the plural, and however its hyphens and spaces were typed" {
  var outline = Outline()
  file_under(edit outline, add_heading(edit outline, "All"), [
    "Both batteries leak",
    "Lost her settings",
    "Wi\u{2011}Fi drops",
    "Ｗｉ－Ｆｉが遅い",
    "Since the firmware\u{a0}update",
  ])

  phrases_followed = ["battery", "setting", "Wi-Fi", "firmware update"]
  expect phrases_followed.map(it => trace(outline, book_of(outline).keys, it).notes().size)
    == [1, 1, 2, 1]
}
