fn chart_of(rows: [Str]) -> Chart {
  chart.read("slice: 1 ns\nnA| 1    | 2    | 4    | 8    |\n" + rows.join("\n"))
}

// Lists the excerpt's calls, each with its depth, and then its charges.
fn summary(path: Str, rows: [Str]) -> Text {
  whole = chart_of(rows)
  cut = excerpt(whole, read_path(path, whole))
  var text = ""
  for at, call in cut.tree.calls {
    text.add("{call.bar.depth} {cut.naming.routines[at].title()}, ")
  }

  text + cut.charges.map(charge => "{charge}").join(" ")
}

test "an excerpt has the calls with the whole path, and all that's beneath them" {
  rows = ["  [a                  ][b    ]", "  [b           ][c    ]", "  [b    ]       [b    ]"]
  expect summary("a > b", rows) == "0 b, 1 b, 1 2 0 0"
  expect summary("a > b > b", rows) == "0 b, 1 0 0 0"
  expect summary("b", rows) == "0 b, 0 0 0 8"
  expect summary(each("c", "", "a > ", " > a", "a>b", "A", "(idle)"), rows) fails :no_call
}

test "a path can't be counted if an unresolved one may be it" {
  rows = ["  [ab   ][a~   ][ab   ][x~   ]", "  [cd   ][cd   ][c~   ][cd   ]"]
  expect summary("ab", rows) fails :doubtful(Place { line: 3, column: 10 })
  expect summary("ab > cd", rows) fails :doubtful(Place { line: 4, column: 10 })
  expect summary("ab > ce", rows) fails :doubtful(Place { line: 4, column: 17 })
}

test "an unresolved bar that can't have the path doesn't stop the count" {
  rows = [
    "  [ab   ][a~   ][a~   ][ab   ]",
    "  [cd   ]       [ef   ][c~   ]",
    "  [z~   ]",
    "legend:",
    "c~ = cx",
    "c~ = y",
  ]
  expect summary("ab > cd", rows) == "0 cd, 1 z~ (unresolved at 5:3), 1 0 0 0"
  expect summary("ab > y", rows) fails :doubtful(Place { line: 4, column: 24 })
}

test "a name in a path may hold the separator" {
  drawn = chart_of(["  [é > b][x > y][x    ]", "  [c    ]       [y    ]"])
  expect read_path("é > b > c", drawn) == ["é > b", "c"]
  expect read_path("x > y", drawn) == ["x", "y"]
}
