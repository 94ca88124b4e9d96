import ./lines { Place }

test "calls of one routine share an account, and unresolved ones never do" {
  unresolved: Routine = :unresolved("b~", Place { line: 3, column: 4 })
  routines: List<Routine> = [:named("ble"), unresolved, :named("ble"), unresolved, :named("draw")]
  expect by_routine(routines).numbers == [0, 1, 0, 2, 3]
}

test "calls are matched across charts by their whole paths" {
  top = "slice: 1 s\nA| 1 | 1 | 1 |\n"
  grouped = by_path(
    chart.read(top + " [a ][b ][a ]\n [x ][x ][x ]"),
    chart.read(top + " [b ][x ][c ]\n [x ]    [x ]"),
  )
  expect grouped.before == [0, 1, 0, 2, 3, 2]
  expect grouped.after == [1, 4, 5, 3, 6]
}

test "an unresolved bar and its callees match nothing, even in the same chart read twice" {
  twin = chart.read("slice: 1 s\nA| 1 |\n [a ]\n [b~]\n [c ]")
  grouped = by_path(twin, twin)
  expect grouped.before == [0, 1, 2] and grouped.after == [0, 3, 4]
}
