import ./helpers { add_heading }
import ./outline { Outline }

fn paths_for(typed: Str) -> List<Text> {
  var outline = Outline()
  _ = add_heading(edit outline, "Headphones")
  repairs = add_heading(edit outline, "Repairs")
  phone = add_heading(edit outline, "PHONE")
  _ = add_heading(edit outline, "Re-cover", parent: phone)
  _ = add_heading(edit outline, "Phone case")
  _ = add_heading(edit outline, "Ｐｈｏｎｅ", parent: repairs)
  _ = add_heading(edit outline, "Recover")
  _ = add_heading(edit outline, "予備バッテリー")
  _ = add_heading(edit outline, "バッテリー")
  headings_for(outline.tree, typed).map(id => outline.tree.path(id))
}

expect paths_for(each("phone", "ｐＨＯＮＥ"))
  == ["Repairs › Ｐｈｏｎｅ", "PHONE", "Headphones", "Phone case", "PHONE › Re-cover"]

expect paths_for("phon")
  == ["Headphones", "Repairs › Ｐｈｏｎｅ", "PHONE", "Phone case", "PHONE › Re-cover"]

expect paths_for("recover") == ["Recover", "PHONE › Re-cover"]
expect paths_for("ﾊﾞｯﾃﾘｰ") == ["バッテリー", "予備バッテリー"]
expect paths_for("").size == 9 and paths_for("zebra") == []
