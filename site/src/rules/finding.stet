// Finds headings by what's typed. Enter takes the first, so their order matters.
import unicode
import ./tree { HeadingId, Tree }
import ./words

// Unlike a search, this heeds hyphens, since Re-cover and Recover can be different headings.
fn is_named(tree: Tree, id: HeadingId, typed: Str) -> Bool {
  unicode.name_key(unicode.nfkc(tree.title(id))) == unicode.name_key(unicode.nfkc(typed))
}

pub fn headings_for(tree: Tree, typed: Str) -> List<HeadingId> {
  // The headings that have just that name come first, at any depth, in the outline's order.
  spec named = tree.below(none).filter(id => is_named(tree, id, typed))
  claim result.size >= named.size and result[..named.size] == named

  sought = words.fold(typed)
  matching = tree.below(none).filter(id => words.fold(tree.path(id)).contains(sought))

  // A heading whose own title matches comes before one that only has it in its path.
  matching.sorted_by(id => not words.fold(tree.title(id)).contains(sought))
}
