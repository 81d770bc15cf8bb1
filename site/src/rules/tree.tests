fn add(edit tree: Tree, title: Title, parent: HeadingId? = none) -> HeadingId {
  tree.add(title, parent) else panic("the parent is there")
}

fn paths(tree: Tree) -> List<Text> { tree.below(none).map(id => tree.path(id)) }

test "a heading moves with all that it holds" {
  var tree = Tree()
  power = add(edit tree, "Power")
  battery = add(edit tree, "Battery")
  charging = add(edit tree, "Charging", parent: battery)
  cable = add(edit tree, "Cable", parent: power)

  expect tree.move(battery, power, cable)
  expect paths(tree) == ["Power", "Power › Battery", "Power › Battery › Charging", "Power › Cable"]
  expect tree.depth(charging) == 2 and tree.top(charging) == power
}

test "a heading can't go inside itself" {
  var tree = Tree()
  battery = add(edit tree, "Battery")
  charging = add(edit tree, "Charging", parent: battery)

  expect not tree.move(battery, charging, none) and not tree.move(battery, battery, none)
  expect paths(tree) == ["Battery", "Battery › Charging"]
}

test "a removed heading's children take its place" {
  var tree = Tree()
  battery = add(edit tree, "Battery")
  _ = add(edit tree, "Screen")
  charging = add(edit tree, "Charging", parent: battery)
  _ = add(edit tree, "Cable", parent: charging)
  _ = add(edit tree, "Drains", parent: battery)

  tree.remove(battery)
  expect paths(tree) == ["Charging", "Charging › Cable", "Drains", "Screen"]
}

test "a saved tree that has a loop in it isn't read" {
  saved = `{"headings":[[1,{"title":"A","parent":1,"depth":1}]],"next_id":2}`
  expect json.try_decode<Tree>(saved) is none
  expect json.try_decode<Tree>(saved.replace(`"parent":1,"depth":1`, `"depth":0`)) is not none
}
