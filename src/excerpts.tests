// Reads a PATH as --per does, and checks the excerpt or the refusal that it leads to.

fn chart_of(rows: [Str]) -> Chart {
  chart.read("slice: 1 ns\nnA| 1    | 2    | 4    | 8    |\n" + rows.join("\n"))
}

// Lists the excerpt's calls, each with its depth, and then its charges.
fn summary(path: Str, rows: [Str]) -> Text {
  whole = chart_of(rows)
  cut = excerpt(whole, call_paths.read(path, whole))
  var text = ""
  for at, call in cut.tree.calls {
    text.add("{call.bar.depth} {cut.naming.routines[at].title()}, ")
  }

  text + cut.charges.map(charge => "{charge}").join(" ")
}

test "an excerpt has the calls with the whole path, and all that's beneath them" {
  rows = ["  [a                  ][b    ]", "  [b           ][c    ]", "  [b    ]       [b    ]"]
  expect summary("a > b", rows) == "0 b, 1 b, 1 2 0 0"
  expect summary("a > b > b", rows) == "0 b, 1 0 0 0"
  expect summary("b", rows) == "0 b, 0 0 0 8"
  expect summary(each("c", "", "a > ", " > a", "a>b", "A", "(idle)"), rows) fails :no_call
}

test "a path can't be counted if an unresolved one may be it" {
  rows = ["  [ab   ][a~   ][ab   ][x~   ]", "  [cd   ][cd   ][c~   ][cd   ]"]
  expect summary("ab", rows) fails :doubtful(Place { line: 3, column: 10 })
  expect summary("ab > cd", rows) fails :doubtful(Place { line: 4, column: 10 })
  expect summary("ab > ce", rows) fails :doubtful(Place { line: 4, column: 17 })
}

test "an unresolved bar that can't have the path doesn't stop the count" {
  rows = [
    "  [ab   ][a~   ][a~   ][ab   ]",
    "  [cd   ]       [ef   ][c~   ]",
    "  [z~   ]",
    "legend:",
    "c~ = cx",
    "c~ = y",
  ]
  expect summary("ab > cd", rows) == "0 cd, 1 z~ (unresolved at 5:3), 1 0 0 0"
  expect summary("ab > y", rows) fails :doubtful(Place { line: 4, column: 24 })
}

test "a name in a path may hold the separator" {
  drawn = chart_of(["  [é > b][x > y][x    ]", "  [c    ]       [y    ]"])
  expect call_paths.read("é > b > c", drawn) == ["é > b", "c"]
  expect call_paths.read("x > y", drawn) == ["x", "y"]
}

// Paths of these can be written alike, and the last two share a space with a separator.
table Name | text: Str {
  a        | "a"
  b        | "b"
  joined   | "a > b"
  longer   | "b > a > b"
  trailing | "a >"
  leading  | "> b"
}

// A bar that's given two different meanings is unresolved.
type Label = in_full(Name) | keyed(Name, Name)

fn Label.meanings(self) -> List<Text> {
  match self {
    :in_full(name) => [name.text]
    :keyed(first, second) => if first == second { [first.text] } else { [first.text, second.text] }
  }
}

// A stack has the bars of one slice, from the top.
type Stack = List<Label> where 1 <= it.size <= 3
type Stacks = List<Stack> where 1 <= it.size <= 4

fn draw(stacks: Stacks) -> Chart {
  var rows = "", legend = "legend:"
  for depth in 0..3 {
    rows.add("  ")
    for slice, stack in stacks {
      short = "k{depth}{slice}"
      match stack.get(depth) {
        none => rows.add(" ".repeat(7))
        some(:in_full(name)) if name != :longer => rows.add("[{name.text.pad_end(5)}]")
        some(label) => {
          rows.add("[{short}  ]")
          for name in label.meanings() { legend.add("\n{short} = {name}") }
        }
      }
    }

    rows.add("\n")
  }

  chart_of([rows + legend])
}

// Lists the calls in reading order, each with all the paths that it may have, written out.
fn written_paths(stacks: Stacks) -> List<(Place, List<Text>)> {
  var calls = List<(Place, List<Text>)>()
  for slice, stack in stacks {
    var paths = List<Text>()
    for depth, label in stack {
      names = label.meanings()
      paths = if depth == 0 {
        names
      } else {
        paths.flat_map(above => names.map(name => "{above} > {name}"))
      }

      calls.push((Place { line: 3 + depth, column: 3 + 7 * slice }, paths))
    }
  }

  calls.sorted_by(((place, _)) => place.line)
}

test "a path is denied only if no call may have it, whatever its names hold" (stacks: Stacks) {
  (whole, calls) = (draw(stacks), written_paths(stacks))
  names = Name.all.map(name => Text(name.text))
  pairs = names.flat_map(above => names.map(name => "{above} > {name}"))
  for text in names + pairs + calls.flat_map(((_, paths)) => paths) {
    path = call_paths.read(text, whole)
    expect path.join(" > ") == text
    if calls.last_where(((_, paths)) => paths == [text]) is some((deepest, _)) {
      stack = stacks[(deepest.column - 3) / 7]
      expect path == stack[..deepest.line - 2].flat_map(label => label.meanings())
    } else if calls.first_where(((_, paths)) => paths.has(text)) is some((first, _)) {
      expect refusal(whole, path) == Uncounted.doubtful(first)
    } else {
      expect refusal(whole, path) == Uncounted.no_call
    }
  }
}

fn refusal(whole: Chart, path: CallPath) -> Uncounted? {
  _ = excerpt(whole, path) catch e { return e }
  none
}

test "a clipped bar may be a name with the separator, at any step" {
  rows = ["  [m    ]", "  [f~   ]", "  [g    ]", "legend:", "f<T<u> >", "f(T<T<u> > s)"]
  name = each("f<T<u> >", "f(T<T<u> > s)")
  expect summary("m > {name}", rows) fails :doubtful(Place { line: 4, column: 3 })
  expect summary("m > {name} > g", rows) fails :doubtful(Place { line: 5, column: 3 })
  expect summary(each("{name}", "m > {name} > h", "g > {name}"), rows) fails :no_call
}

test "a clipped bar isn't taken for several steps at once, just because it fits them" {
  expect summary("main > tick", ["  [ma~  ][~    ]"]) fails :no_call
}
