test "a value is split at its one separator, and its names are trimmed" {
  (old_name, new_name) = each(
    ("a", "b"),
    ("operator==", "operator="),
    ("-[Face draw]", "f(set<set<int> > s)"),
    ("=", "écran"),
  )
  gap = each("", "  ", "\u{a0}")
  expect Rename.read("{old_name}{gap} = {gap}{new_name}{gap}") == Rename { old_name, new_name }
  expect Rename.read("{gap}a = b").old_name == "a"
}

test "a value needs exactly one separator" {
  expect Rename.read(
    each("", "a", "a=b", "a =b", "a= b", "a =", "= b", "a = b = c", "a = = b")
  ) fails :no_single_separator(_)
}

test "a name can't be empty, or hold a control character even at its end" {
  expect Rename.read(each(" = ", "a = ", " = b", "a =    ", "   = b")) fails :empty_name(_)
  c = each("\t", "\n", "\u{1b}", "\u{7f}", "\u{85}", "\u{202e}")
  expect Rename.read(each("{c}a = b", "a{c}a = b", "a = b{c}b", "a = b{c}")) fails :unprintable(
    :control
  )
}

test "a control character is reported before an invisible one, whichever comes first" {
  expect Rename.read(each("a\u{200b} = b\t", "a\t = b\u{200b}")) fails :unprintable(:control)
}

test "a name can't be renamed twice, even in the same way" {
  expect read(["a = b", "c = d", each("a = b", " a  = e")]) fails :repeated("a")
}

test "renames all apply at once" {
  names = ["a", "b", "c"]
  expect names.map(name => read(["a = b", "b = a"]).apply(name)) == ["b", "a", "c"]
  expect names.map(name => read(["a = b", "b = c"]).apply(name)) == ["b", "c", "c"]
  expect names.map(name => read(["a = a"]).apply(name)) == ["a", "b", "c"]
}
