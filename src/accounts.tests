import ./calls { Place }

test "calls of one routine share an account, and unresolved ones never do" {
  unresolved: Routine = :unresolved("b~", Place { line: 3, column: 4 })
  routines: List<Routine> = [:named("ble"), unresolved, :named("ble"), unresolved, :named("draw")]
  expect by_routine(routines).numbers == [0, 1, 0, 2, 3]
}
