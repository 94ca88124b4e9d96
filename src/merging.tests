// Clips the names of known routines in generated ways, and checks that no bar is given to another.
import ./chart

// With so few syllables, a label often fits several names.
table Syllable | text: Str {
  a            | "a"
  b            | "b"
  accented     | "é"
  dotted       | ".a"
  scope        | "::"
  destructor   | "::~a"
}

table Mark   | text: Str {
  tilde      | "~"
  ellipsis   | "…"
  two_dots   | ".."
  three_dots | "..."
}

type Name = List<Syllable> where 1 <= it.size <= 4
type Names = List<Name> where 1 <= it.size <= 5

fn spell(name: Name) -> Text { name.map(syllable => syllable.text).join("") }

// Cuts out each character whose bit is set in `cuts`, and puts a mark in each gap.
fn clip(name: Str, cuts: Int, mark: Mark) -> Text {
  var label = "", is_in_gap = false
  for at, c in name.char_list() {
    is_cut = (cuts >> at) % 2 == 1
    if not is_cut { label.push_char(c) } else if not is_in_gap { label.add(mark.text) }
    is_in_gap = is_cut
  }

  label
}

test "a bar is named for its own routine or for none, however it's clipped" (
  names: Names,
  mark: Mark,
  more_cuts: u16,
) {
  spelled = names.map(spell)
  var truths = List<Text>(), currents = "A|", bars = " "
  for name in spelled {
    for cuts in 0..16 {
      truths.push(name)
      currents.add("1".pad_start(50) + "|")
      bars.add("[{clip(name, cuts + 16 * Int(more_cuts), mark).pad_end(49)}]")
    }
  }

  found = chart.read("slice: 1 s\n{currents}\n{bars}\nlegend:\n{spelled.join("\n")}")
  for at, routine in found.naming.routines {
    if routine is :named(name) { expect name == truths[at] }

    // A legend of one name leaves no doubt about a mark that can't begin a destructor.
    if names.size == 1 and mark != :tilde { expect routine is :named(_) }
  }
}
