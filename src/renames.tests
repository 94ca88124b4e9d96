import ./testing/captures { Capture, Frame, Name, compared }
import ./testing/tables { figure, range_of }

test "a value is split at its one separator, and its names are trimmed" {
  (old_name, new_name) = each(
    ("a", "b"),
    ("operator==", "operator="),
    ("-[Face draw]", "f(set<set<int> > s)"),
    ("=", "écran"),
  )
  gap = each("", "  ", "\u{a0}")
  expect Rename.read("{old_name}{gap} = {gap}{new_name}{gap}") == Rename { old_name, new_name }
  expect Rename.read("{gap}a = b").old_name == "a"
}

test "a value needs exactly one separator" {
  expect Rename.read(
    each("", "a", "a=b", "a =b", "a= b", "a =", "= b", "a = b = c", "a = = b")
  ) fails :no_single_separator(_)
}

test "a name can't be empty, or hold a control character even at its end" {
  expect Rename.read(each(" = ", "a = ", " = b", "a =    ", "   = b")) fails :empty_name(_)
  c = each("\t", "\n", "\u{1b}", "\u{7f}", "\u{85}", "\u{202e}")
  expect Rename.read(each("{c}a = b", "a{c}a = b", "a = b{c}b", "a = b{c}")) fails :unprintable(
    :control
  )
}

test "a control character is reported before an invisible one, whichever comes first" {
  expect Rename.read(each("a\u{200b} = b\t", "a\t = b\u{200b}")) fails :unprintable(:control)
}

test "a name can't be renamed twice, even in the same way" {
  expect read(["a = b", "c = d", each("a = b", " a  = e")]) fails :repeated("a")
}

test "renames all apply at once" {
  names = ["a", "b", "c"]
  expect names.map(name => read(["a = b", "b = a"]).apply(name)) == ["b", "a", "c"]
  expect names.map(name => read(["a = b", "b = c"]).apply(name)) == ["b", "c", "c"]
  expect names.map(name => read(["a = a"]).apply(name)) == ["a", "b", "c"]
}

// What each name becomes, in the table's order, or none if it isn't renamed.
data NewNames { names: [Name?; 5] }

fn NewNames.given(self) -> List<Rename> {
  Name.all.filter_map(name => {
    @names[Int(name)].map(to => Rename { old_name: name.text, new_name: to.text })
  })
}

fn NewNames.get(self, name: Name) -> Name { @names[Int(name)] else name }

// The same calls under their new names, all drawn whole.
fn redraw(capture: Capture, new_names: NewNames) -> Capture {
  var redrawn = copy capture
  for edit slice in redrawn.slices {
    for edit frame in slice.stack {
      frame = Frame { name: new_names.get(frame.name), drawn: :whole }
    }
  }

  redrawn
}

test "a renamed path's true change lies within what's printed" (
  before: Capture,
  other: Capture,
  new_names: NewNames,
) {
  truth = redraw(before, new_names)
  for after in [truth, other] {
    for row in compared(before, after, new_names.given()) {
      (low, high) = range_of(row[2]) else continue
      expect low <= after.true_charge(row[3]) - truth.true_charge(row[3]) <= high
    }
  }
}

test "renaming whole names is the same as redrawing the chart" (
  before: Capture,
  after: Capture,
  new_names: NewNames,
) {
  whole = redraw(before, NewNames { names: [none; 5] })
  expect compared(whole, after, new_names.given()) == compared(redraw(before, new_names), after)
}

test "a rename widens a range by just the bars that may get its name" (
  clipped: Capture,
  new_names: NewNames,
) {
  var flat = copy clipped
  for edit slice in flat.slices { slice.stack.truncate(1) }

  plain = compared(flat, flat)
  for row in compared(flat, redraw(flat, new_names), new_names.given()) {
    (low, high) = range_of(row[2]) else continue
    old_names = Name.all.filter(name => new_names.get(name).text == row[3])
    doubted = plain.filter(bar => {
      bar[2] == "?" and old_names.any(name => flat.may_be(bar[3], name.text))
    })

    expect high - low == doubted.sum(bar => figure(bar[0]) else 0)
  }
}
