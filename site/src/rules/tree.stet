// The headings, and how they nest. Nothing here knows about notes.
import json { Json }

pub type HeadingId = distinct Int
pub type Title = Text where not it.is_blank(), "can't be blank"
pub type Depth = Int where it >= 0

pub data Heading { title: Title, parent: HeadingId?, depth: Depth }

// `order` only says how siblings are sorted, so a mistake in it can't lose a heading.
pub type Tree {
  pub readonly headings: Map<HeadingId, Heading> = Map(),
  order: List<HeadingId> = [],
  pub readonly next_id: Int = 1,
}
  // Each heading is one deeper than its parent, so none can be inside itself.
  claim every _, heading in @headings { is_rooted(@headings, heading) }
  claim every id, _ in @headings { Int(id) < @next_id }
  // A new heading never gets an id that has been used.
  claim every pub method {
    @keeps_ids_of(old self)
      and every id, _ in @headings { (old @headings).has(id) or not (old self).has_used(id) }
  }
  claim every pub method except [rename] {
    every id, heading in @headings {
      if (old @headings).get(id) is some(was) { heading.title == was.title }
    }
  }

pub Tree is Json

fn is_rooted(headings: Map<HeadingId, Heading>, heading: Heading) -> Bool {
  parent = heading.parent else return heading.depth == 0
  headings.get(parent) is some(above) and heading.depth - 1 == above.depth
}

pub fn Tree.new() -> Tree { Tree {} }

pub fn Tree.has(self, id: HeadingId) -> Bool { @headings.has(id) }

// Whether an id has been given out, even to a heading that has since gone.
pub fn Tree.has_used(self, id: HeadingId) -> Bool { Int(id) < @next_id }

pub fn Tree.keeps_ids_of(self, earlier: Tree) -> Bool { @next_id >= earlier.next_id }

// A place is a heading, or none for the top of the outline.
pub fn Tree.has_place(self, place: HeadingId?) -> Bool {
  if place is some(id) { @has(id) } else { true }
}

pub fn Tree.parent(self, id: HeadingId) -> HeadingId? { (try @headings.get(id)).parent }

pub fn Tree.title(self, id: HeadingId) -> Text { @headings.get(id)?.title else "" }

pub fn Tree.depth(self, id: HeadingId) -> Int { @headings.get(id)?.depth else 0 }

// The definition that the claims go by: `inner` is `outer`, or its parent is within `outer`.
pub spec fn is_under(tree: Tree, inner: HeadingId, outer: HeadingId) -> Bool {
  decreases tree.depth(inner)
  claim if result and inner != outer { tree.depth(inner) > tree.depth(outer) }

  inner == outer or (tree.parent(inner) is some(parent) and is_under(tree, parent, outer))
}

// Whether a note with this home, of either month, is under a heading, directly or further down.
pub spec fn is_in_branch(tree: Tree, home: HeadingId?, branch: HeadingId) -> Bool {
  home is some(inner) and is_under(tree, inner, branch)
}

// Whether `home` is a heading that's strictly below `place`.
pub spec fn is_below(tree: Tree, home: HeadingId?, place: HeadingId?) -> Bool {
  inner = home else return false
  outer = place else return true
  inner != outer and is_under(tree, inner, outer)
}

// Returns the heading and those above it, from the bottom up.
pub fn Tree.lineage(self, id: HeadingId) -> List<HeadingId> {
  decreases @depth(id)
  claim terminates
  claim every outer: HeadingId { result.has(outer) == is_under(self, id, outer) }

  parent = @parent(id) else return [id]
  [id] + @lineage(parent)
}

pub fn Tree.is_within(self, inner: HeadingId, outer: HeadingId) -> Bool {
  decreases @depth(inner)
  claim terminates
  claim result == is_under(self, inner, outer)

  inner == outer or (@parent(inner) is some(parent) and @is_within(parent, outer))
}

// Whether a heading's branch has the notes with this home. No branch has those with none.
pub fn Tree.holds(self, branch: HeadingId, home: HeadingId?) -> Bool {
  claim result == is_in_branch(self, home, branch)

  home is some(inner) and @is_within(inner, branch)
}

// The heading at the top of this one's branch.
pub fn Tree.top(self, id: HeadingId) -> HeadingId {
  decreases @depth(id)
  claim terminates
  claim every outer: HeadingId {
    (outer == result) == (@parent(outer) is none and is_under(self, id, outer))
  }

  claim @has(result) == @has(id)

  @top(@parent(id) else return id)
}

// Such as "Battery › Charging".
pub fn Tree.path(self, id: HeadingId) -> Text {
  @lineage(id).reversed().map(step => @title(step)).join(" › ")
}

pub fn Tree.children(self, place: HeadingId?) -> List<HeadingId> {
  claim is_permutation(result, @headings.keys().filter(id => @parent(id) == place))
  claim every id: HeadingId { result.has(id) == (@has(id) and @parent(id) == place) }

  @headings.keys().filter(id => @parent(id) == place).sorted_by(id => @order.find(id) else 0)
}

// Every heading below a place, in the order that an outline is read.
pub fn Tree.below(self, place: HeadingId?) -> List<HeadingId> {
  claim every id: HeadingId {
    result.count(other => other == id) == Int(@has(id) and is_below(self, id, place))
  }

  children = @children(place)
  var found = List<HeadingId>()
  for i, child in children {
    invariant every id: HeadingId {
      found.count(other => other == id) == children[..i].count(top => is_under(self, id, top))
    }

    found.push(child)
    found.append(@below(child))
  }

  prove every id: HeadingId {
    found.count(other => other == id) == Int(@has(id) and is_below(self, id, place))
  } by {
    one_branch_has(self, id, place)
  }

  found
}

// Adds a heading as the last of its siblings. Returns none if the parent isn't there.
pub fn Tree.add(edit self, title: Title, parent: HeadingId?) -> HeadingId? {
  claim (result is none) == not (old self).has_place(parent)
  claim if result is some(id) {
    not (old self).has(id) and @has(id) and @parent(id) == parent and @title(id) == title
  }

  claim every id, heading in old @headings { @headings.get(id) == heading }

  if not @has_place(parent) { return none }
  id = HeadingId(@next_id)
  depth = @depth_under(parent)
  @next_id += 1
  @headings[id] = Heading { title, parent, depth }
  @order.push(id)
  id
}

fn Tree.depth_under(self, place: HeadingId?) -> Int {
  if place is some(parent) { @depth(parent) + 1 } else { 0 }
}

pub fn Tree.rename(edit self, id: HeadingId, title: Title) {
  claim every other: HeadingId { @has(other) == (old self).has(other) }
  claim every other, heading in old @headings {
    @headings.get(other) == if other == id { Heading { ..heading, title } } else { heading }
  }

  if edit @headings.get(id) is some(heading) { heading.title = title }
}

// Moves a heading with all that it holds, to just before a sibling or else last. A move into its
// own branch is refused.
pub fn Tree.move(edit self, id: HeadingId, parent: HeadingId?, before: HeadingId?) -> Bool {
  spec is_inside = parent is some(target) and is_under(old self, target, id)
  claim result == ((old self).has(id) and (old self).has_place(parent) and not is_inside)
  claim if result { @parent(id) == parent } else { identical(self, old self) }
  claim every other: HeadingId { @has(other) == (old self).has(other) }
  claim every other: HeadingId { other == id or @parent(other) == (old self).parent(other) }

  if not @has(id) or not @has_place(parent) { return false }
  if parent is some(target) and @is_within(target, id) { return false }

  var moved = @deepened(id, @depth_under(parent) - @depth(id))
  moved[id].parent = parent
  @headings = moved
  @order.retain(other => other != id)
  @order.insert(@order.find_where(other => some(other) == before) else @order.size, id)
  true
}

// Removes a heading. Its children take its place.
pub fn Tree.remove(edit self, id: HeadingId) {
  claim every other: HeadingId { @has(other) == (other != id and (old self).has(other)) }
  claim every other, heading in @headings {
    heading.parent == (old self).parent(if (old self).parent(other) == id { id } else { other })
  }

  if not @has(id) { return }
  children = @children(id)
  @headings = @without(id)
  @order.retain(other => not children.has(other))
  @order = @order.flat_map(other => if other == id { copy children } else { [other] })
}

// Makes sure that no later heading gets an id that `other` has used.
pub fn Tree.retire_ids_of(edit self, other: Tree) {
  claim @keeps_ids_of(other) and identical(@headings, old @headings)

  @next_id = max(@next_id, other.next_id)
}

// The id that a heading has in `renumbered_past(other)`.
pub fn Tree.id_past(self, id: HeadingId, other: Tree) -> HeadingId {
  require @has(id)

  HeadingId(other.next_id + (@headings.position(id) else panic("the heading is there")))
}

// The same tree, with ids that `other` has never used.
pub fn Tree.renumbered_past(self, other: Tree) -> Tree {
  claim every id, _ in @headings { result.has(@id_past(id, other)) }
  claim every id, _ in result.headings { not other.has_used(id) }
  claim result.next_id == other.next_id + @headings.size

  var headings = Map<HeadingId, Heading>()
  for i in 0..@headings.size {
    invariant every id: HeadingId { headings.has(id) == (0 <= Int(id) - other.next_id < i) }
    invariant every id, heading in headings {
      was = @headings.value_at(Int(id) - other.next_id)
      heading.depth == was.depth
        and heading.parent == was.parent.map(parent => @id_past(parent, other))
    }

    heading = @headings.value_at(i)
    parent = heading.parent.map(id => @id_past(id, other))
    headings[HeadingId(other.next_id + i)] = Heading { ..heading, parent }
  }

  Tree {
    headings,
    order: @order.filter(id => @has(id)).map(id => @id_past(id, other)),
    next_id: other.next_id + @headings.size,
  }
}

// A copy of the headings in which one branch's depths have changed.
fn Tree.deepened(self, branch: HeadingId, levels: Int) -> Map<HeadingId, Heading> {
  require @depth(branch) + levels >= 0
  claim every id: HeadingId { result.has(id) == @has(id) }
  claim every id, heading in result {
    heading.title == @title(id)
      and heading.parent == @parent(id)
      and heading.depth == @depth(id) + if is_under(self, id, branch) { levels } else { 0 }
  }

  var headings = @headings
  for id, edit heading in headings {
    if @is_within(id, branch) { heading.depth += levels }
  }

  headings
}

// A copy of the headings in which one is gone, and all that was below it is a level higher.
fn Tree.without(self, removed: HeadingId) -> Map<HeadingId, Heading> {
  claim every id: HeadingId { result.has(id) == (id != removed and @has(id)) }
  claim every _, heading in result { is_rooted(result, heading) }
  claim every id, heading in result {
    heading.title == @title(id)
      and heading.parent == @parent(if @parent(id) == removed { removed } else { id })
  }

  headings = Map.of(@headings.keys().filter(id => id != removed), id => (id, @raised(id, removed)))
  prove every id, heading in headings { is_rooted(headings, heading) } by {
    stays_rooted(self, id, removed)
  }

  headings
}

fn Tree.raised(self, id: HeadingId, removed: HeadingId) -> Heading {
  require @has(id) and id != removed

  Heading {
    title: @headings[id].title,
    parent: if @parent(id) == removed { @parent(removed) } else { @parent(id) },
    depth: @depth(id) - if @is_within(id, removed) { 1 } else { 0 },
  }
}

proof fn stays_rooted(tree: Tree, id: HeadingId, removed: HeadingId) {
  require tree.has(id) and id != removed

  spec heading = tree.raised(id, removed)
  claim if heading.parent is some(parent) {
    tree.has(parent)
      and parent != removed
      and heading.depth - 1 == tree.raised(parent, removed).depth
  } else {
    heading.depth == 0
  }
}

pub proof fn is_listed_once(tree: Tree, id: HeadingId, place: HeadingId?) {
  claim tree.children(place).count(child => id == child)
    == Int(tree.has(id) and tree.parent(id) == place)

  if tree.headings.position(id) is some(at) {
    count_differs_at(
      tree.headings.keys(),
      at,
      other => tree.parent(other) == place and id == other,
      _ => false,
    )
  }
}

// A walk through each child's branch in turn meets every heading below a place just once.
pub proof fn one_branch_has(tree: Tree, inner: HeadingId, place: HeadingId?) {
  claim tree.children(place).count(child => is_under(tree, inner, child))
    == Int(tree.has(inner) and is_below(tree, inner, place))

  if tree.has(inner) { one_child_is_above(tree, inner, place) }
}

// Going up from a heading, the path passes through just one of a higher place's children.
proof fn one_child_is_above(tree: Tree, inner: HeadingId, place: HeadingId?) {
  require tree.has(inner)
  decreases tree.depth(inner)
  claim tree.headings.keys().count(id => tree.parent(id) == place and is_under(tree, inner, id))
    == Int(is_below(tree, inner, place))

  if tree.parent(inner) is some(parent) { one_child_is_above(tree, parent, place) }
  count_differs_at(
    tree.headings.keys(),
    tree.headings.position(inner) else 0,
    id => tree.parent(id) == place and is_under(tree, inner, id),
    id => tree.parent(id) == place
      and tree.parent(inner) is some(parent)
      and is_under(tree, parent, id),
  )
}
