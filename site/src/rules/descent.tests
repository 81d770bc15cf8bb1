// Connection has Bluetooth and Wi-Fi under it, and Screen is beside it.
const connection = HeadingId(1)
const bluetooth = HeadingId(2)
const wifi = HeadingId(3)
const screen = HeadingId(4)

fn verdict(scores: [Score]) -> Verdict {
  var tree = Tree()
  _ = tree.add("Connection", none)
  _ = tree.add("Bluetooth", connection)
  _ = tree.add("Wi-Fi", connection)
  _ = tree.add("Screen", none)
  descend(tree, Map.of([0, 1, 2, 3], i => (HeadingId(i + 1), scores[i])))
}

test "a clear match goes all the way down" {
  expect verdict([0, 100, 400, 100]) == Verdict { home: wifi }
  expect verdict([0, 300, 401, 100]) == Verdict { home: wifi }
  expect verdict([0, 0, 0, 120]) == Verdict { home: screen }
}

test "children that are too close to call leave the note with their parent" {
  expect verdict([0, 300, 400, 100]) == Verdict { home: connection, rivals: [wifi, bluetooth] }
  expect verdict([0, 400, 400, 100]) == Verdict { home: connection, rivals: [bluetooth, wifi] }
}

test "a close call at the top suggests no home" {
  expect verdict([0, 0, 400, 390]) == Verdict { home: none, rivals: [connection, screen] }
}

test "a parent whose own notes are the best match keeps the note" {
  expect verdict([500, 100, 400, 0]) == Verdict { home: connection }
}

test "a faint match suggests nothing" {
  expect verdict([0, 0, 119, 0]) == Verdict { home: none }
  expect descend(Tree(), Map()) == Verdict { home: none }
}
