// Finds headings by what's typed. Enter takes the first, so their order matters.
import unicode
import ./tree { HeadingId, Tree }
import ./words

// Unlike a search, this heeds hyphens, since Re-cover and Recover can be different headings.
fn is_named(tree: Tree, id: HeadingId, typed: Str) -> Bool {
  unicode.name_key(unicode.nfkc(tree.title(id))) == unicode.name_key(unicode.nfkc(typed))
}

pub fn headings_for(tree: Tree, typed: Str) -> List<HeadingId> {
  // The headings that have just that name come first, at any depth, in the outline's order.
  spec exact = tree.below(none).filter(id => is_named(tree, id, typed))
  claim result.size >= exact.size and result[..exact.size] == exact

  sought = words.fold(typed)
  all = tree.below(none)
  named = all.filter(id => is_named(tree, id, typed))
  others = all.filter(id => not named.has(id) and words.fold(tree.path(id)).contains(sought))

  // A heading whose own title matches comes before one that only has it in its path.
  named + others.sorted_by(id => not words.fold(tree.title(id)).contains(sought))
}
