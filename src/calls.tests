fn bar(label: Str, depth: Size, start: Size, end: Size) -> Bar {
  Bar { label, place: Place { line: 1, column: 1 }, depth, start, end }
}

// Slices:  0  1  2  3  4  5  6  7
//             [a    ][b    ]   [c]
fn three_callers() -> CallTree {
  var tree = CallTree()
  tree.add(bar("a", 0, 1, 3))
  tree.add(bar("b", 0, 3, 5))
  tree.add(bar("c", 0, 6, 7))
  tree
}

test "a bar's caller is the one that encloses it in the row above" {
  var tree = three_callers()
  tree.add(bar("x", 1, 1, 3))
  tree.add(bar("y", 1, 3, 4))
  tree.add(bar("z", 1, 6, 7))
  tree.add(bar("w", 2, 3, 4))
  expect tree.calls.map(call => call.caller) == [none, none, none, 0, 1, 2, 4]
}

test "a bar that straddles two callers is rejected, whether or not they touch" {
  var tree = three_callers()
  expect tree.add(bar("x", 1, 2, 4)) fails :straddles("a", "b")
  expect tree.add(bar("x", 1, 1, 5)) fails :straddles("a", "b")
  expect tree.add(bar("x", 1, 4, 7)) fails :straddles("b", "c")
}

test "a bar that outlasts its caller, or has none, is rejected" {
  var tree = three_callers()
  expect tree.add(bar("x", 1, 0, 2)) fails :sticks_out("a")
  expect tree.add(bar("x", 1, 4, 6)) fails :sticks_out("b")
  expect tree.add(bar("x", 1, 5, 6)) fails :no_caller
  expect tree.add(bar("x", 1, 7, 8)) fails :no_caller
  expect tree.add(bar("x", 2, 1, 2)) fails :no_caller
}
