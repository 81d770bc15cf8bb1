import ./helpers { add_heading, file_under }

test "a note counts under each heading above it, and follows its heading when that moves" {
  var outline = Outline()
  battery = add_heading(edit outline, "Battery")
  charging = add_heading(edit outline, "Charging", parent: battery)
  cable = add_heading(edit outline, "Cable", parent: charging)
  parts = add_heading(edit outline, "Parts")
  file_under(edit outline, battery, ["Swollen"])
  file_under(edit outline, charging, ["Slow", "Slow"])
  file_under(edit outline, cable, ["Frayed", "Bent", "Short", "Missing"])
  outline.add_note("Not sorted")

  expect [battery, charging, cable, parts].map(id => count(outline, id)) == [7, 6, 4, 0]
  outline.move_heading(cable, parts, none)
  expect [battery, charging, cable, parts].map(id => count(outline, id)) == [3, 2, 4, 4]
}
