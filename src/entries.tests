// Writes legends from known labels and names, and checks that each is read back as it was meant.
import ./chart
import ./testing/clipping { Mark, clip }

// The legend's names, and each label with its meanings.
data Entries { names: List<Text> = [], definitions: List<(Text, List<Text>)> = [] }

fn read_line(line: Str) -> Entries {
  legend = chart.read("slice: 1 s\nA|1|\nlegend:\n  {line}").legend
  Entries {
    names: legend.names.keys(),
    definitions: legend.definitions.map((label, given) => (label, given.keys())),
  }
}

fn labeled(label: Text, name: Text) -> Entries {
  Entries { names: [name], definitions: [(label, [name])] }
}

table Stem | text: Str {
  plain    | "f"
  wide     | "同é"
  less     | "operator<"
  shift    | "T::operator>>="
  arrow    | "operator->"
}

table Brackets | open: Str | close: Str {
  round        | "("       | ")"
  angle        | "<"       | ">"
}

// Outside brackets, most of these would end a name.
table Filling | text: Str {
  nothing     | ""
  equals      | "x = 0"
  two_equals  | "A = B, C  =  D"
  words       | "dyn T"
  array       | "int a[] = b"
  closed      | "g<u8>() = h"
  operator    | "p = operator> "
}

data Layer { brackets: Brackets, before: Filling, after: Filling }
type Layers = List<Layer> where it.size <= 3
data Name { stem: Stem, core: Filling, layers: Layers }

fn Name.spell(self) -> Text {
  var inside = Text(@core.text)
  for layer in @layers {
    inside = "{layer.before.text}T{layer.brackets.open}{inside}{layer.brackets.close}"
    inside.add(layer.after.text)
  }

  "{@stem.text}({inside})"
}

test "a name or a label is read whole, whatever its brackets hold" (first: Name, second: Name) {
  name = second.spell()
  expect read_line(name) == Entries { names: [name] }
  for label in [first.spell(), Text(first.stem.text)] {
    for meaning in [name, Text(second.stem.text)] {
      expect read_line("{label} = {meaning}") == labeled(label, meaning)
    }
  }
}

test "a label that's its name clipped is a label, whichever brackets it leaves open" {
  (name, mark) = (each("f<fn()->u8>", "f(p->q->r)", "f<T<u8>>(a)"), each(Mark.all))
  for cuts in 1..(1 << name.size) {
    label = clip(name, cuts, mark)
    expect read_line("{label}  =  {name}") == labeled(label, name)
  }
}

test "a bracket that's never closed doesn't hide the = after it" {
  (label, name) = (each("lt<", "f(", "f(x)<"), each("less", "g(y = 1)", "operator>"))
  expect read_line("{label} = {name}") == labeled(label, name)
}

test "a name that has lost its last bracket isn't split inside another pair" {
  expect read_line("poll<dyn Future<Output = u8>") fails _
}

test "any kind of bracket closes any other" {
  name = "f{each("(", "<")}x = 0{each(")", ">")}"
  expect read_line(name) == Entries { names: [name] }
}

test "a line that starts with # is a comment, unless the rest of its label is digits" {
  (digits, others) = (["", "0", "7", "9"], ["a", "#", "-", "/", ":", "٣", " 1"])
  pieces = List.filled_by(3, _ => each(digits[..] + others[..]))
  label = "#{pieces.join("")}"
  is_numbered = label != "#" and pieces.all(piece => digits.has(piece))
  for gap in [" = ", "   =  ", "\u{a0} = "] {
    expect read_line("{label}{gap}ble")
      == if is_numbered { labeled(label, "ble") } else { Entries {} }
  }

  for rest in ["", "=ble", " =ble", " = ", " ble", " is x = ble"] {
    expect read_line(label + rest) == Entries {}
  }
}

test "a numbered label is like any other, whatever its name" (number: u64, name: Name) {
  label = "#{number}"
  expect read_line("{label} = {name.spell()}") == labeled(label, name.spell())
  for wrong in ["~", ", g", " = g", "\tg"] {
    expect read_line("{label} = {name.spell()}{wrong}") fails _
  }
}

test "a numbered label's line is a comment outside the legend" {
  lines = ["slice: 1 s", "legend:", "A|1  |", "legend:", " [#1]"]
  at = each(0..=lines.size)
  found = chart.read((lines[..at] + ["#1 = ble"] + lines[at..]).join("\n"))
  expect found.naming.routines == [:named(if at is 2 | 4 { "ble" } else { "#1" })]
}
