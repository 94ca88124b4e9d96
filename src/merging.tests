// Clips the names of known routines in generated ways, and checks that no bar is given to another.
import ./chart { Chart }
import ./lines { Place, Rejected }
import ./testing/clipping { Mark, clip }

// With so few syllables, a label often fits several names.
table Syllable | text: Str {
  a            | "a"
  b            | "b"
  accented     | "é"
  dotted       | ".a"
  scope        | "::"
  destructor   | "::~a"
}

type Name = List<Syllable> where 1 <= it.size <= 4
type Names = List<Name> where 1 <= it.size <= 5

fn spell(name: Name) -> Text { name.map(syllable => syllable.text).join("") }

test "a bar is named for its own routine or for none, however it's clipped" (
  names: Names,
  mark: Mark,
  more_cuts: u16,
) {
  spelled = names.map(spell)
  var truths = List<Text>(), currents = "A|", bars = " "
  for name in spelled {
    for cuts in 0..16 {
      truths.push(name)
      currents.add("1".pad_start(50) + "|")
      bars.add("[{clip(name, cuts + 16 * Int(more_cuts), mark).pad_end(49)}]")
    }
  }

  found = chart.read("slice: 1 s\n{currents}\n{bars}\nlegend:\n{spelled.join("\n")}")
  for at, routine in found.naming.routines {
    if routine is :named(name) { expect name == truths[at] }

    // A legend of one name leaves no doubt about a mark that can't begin a destructor.
    if names.size == 1 and mark != :tilde { expect routine is :named(_) }
  }
}

// Some of these hold what could also come between two names.
table Ending | text: Str {
  plain      | ""
  no_args    | "()"
  args       | "(int, char *)"
  template   | "<K, List<V> >::get(K)"
  less       | "::operator<"
  shift      | "::operator<<(a, b)"
  greater    | "::operator>"
  arrow      | "::operator->()"
  assign     | "::operator=(a)"
  either     | "::operator|"
  index      | "::operator[]"
}

// The label "b~" fits both of the names that begin "ble" and "buzz".
fn read_with(legend_lines: Str) -> Chart {
  chart.read("slice: 1 s\nA|1  |1  |1  |\n [bl~][b~][g~]\nlegend:\n{legend_lines}")
}

test "a name on its own line is read whole, with a label or without one" {
  (ending, prefix) = (each(Ending.all).text, each("", "k = ", "k k  =  "))
  routines = read_with("{prefix}ble{ending}\nbuzz{ending}\ngps").naming.routines
  expect routines[0] == :named("ble{ending}") and routines[1] is :unresolved(_, _)
}

test "a name that shares its line never makes an ambiguous label look certain" {
  for first in Ending.all {
    for second in Ending.all {
      for (left, right) in [("", ""), ("g = ", ""), ("", "z = "), ("g = ", "z = ")] {
        for gap in [" ", "\u{a0}", "   ", ",", ", ", ";", "; ", "|", " | ", "=", " - "] {
          // On a line with one =, a label or a name may be several words.
          is_wordy = (left == "") != (right == "") and gap is " " | "\u{a0}" | " - "
          if is_wordy { continue }

          line = "{left}gps{first.text}{gap}{right}buzz{second.text}"
          expect read_with("ble\n{line}") fails Rejected { place: some(Place { line: 6, .. }), .. }
        }
      }
    }
  }
}

test "a name that shares its line with a clipped label is rejected" {
  (mark, ending) = (each(Mark.all), each(Ending.all).text)
  for cuts in 0..32 {
    label = clip("heart", cuts, mark)
    expect read_with("ble\n{label} = heart").naming.routines[0] == :named("ble")
    for gap in ["   ", ",", ", ", ";", "; ", "|", " | ", "="] {
      for list in ["buzz{ending}{gap}{label}", "{label}{gap}buzz{ending}"] {
        line = "{list} = heart"
        expect read_with("ble\n{line}") fails Rejected { place: some(Place { line: 6, .. }), .. }
      }
    }
  }
}
