// Reads the values of --rename, and says what each name becomes.
import unicode
import ./routines { Routine }

pub data Rename { old_name: Text, new_name: Text }

// Why the values can't be used. Each text is a value, or for `repeated` a name.
pub type Refusal = control_character | no_single_separator(Text) | empty_name(Text) | repeated(Text)

pub fn Refusal.message(self) -> Text {
  match self {
    :control_character => "a name can't hold a control character"
    :no_single_separator(value) => "\"{value}\" needs exactly one \" = \", with its spaces"
    :empty_name(value) => "\"{value}\" needs a name on each side of the ="
    :repeated(name) => "\"{name}\" is renamed twice"
  }
}

const separator: Str = " = "

// Reads "OLD = NEW".
pub fn Rename.read(value: Str) -> Rename {
  if value.chars.any(c => c.is_unsafe_to_print()) { fail Refusal.control_character }
  (left, some(right)) = value.cut_text(separator) else fail Refusal.no_single_separator(value)

  // A second separator may share a space with the first, as in "a = = b".
  if value[left.size + 1..].contains(separator) { fail Refusal.no_single_separator(value) }
  (old_name, new_name) = (unicode.trim(left), unicode.trim(right))
  if old_name.is_empty() or new_name.is_empty() { fail Refusal.empty_name(value) }
  Rename { old_name, new_name }
}

// Renames that all apply at once. The keys are the old names.
pub data Renames { new_names: Map<Text, Text> = Map() }

pub fn Renames.of(given: [Rename]) -> Renames {
  var new_names = Map<Text, Text>()
  for rename in given {
    if new_names.has(rename.old_name) { fail Refusal.repeated(rename.old_name) }
    new_names[rename.old_name] = rename.new_name
  }

  Renames { new_names }
}

pub fn read(values: [Text]) -> Renames { Renames.of(values.map(value => Rename.read(value))) }

pub fn Renames.apply(self, name: Str) -> Text { @new_names.get(name) else name }

// Returns the names that become this one, which include itself unless it's renamed.
pub fn Renames.old_names(self, name: Str) -> List<Text> {
  var found = @new_names.keys().filter(old_name => @new_names[old_name] == name)
  if not @new_names.has(name) { found.push(name) }
  found
}

// An unresolved bar has no name to change.
pub fn Renames.apply_to(self, routine: Routine) -> Routine {
  if routine is :named(name) { :named(@apply(name)) } else { routine }
}

// Returns the old names that none of the routines has, sorted.
pub fn Renames.unused(self, routines: [Routine]) -> List<Text> {
  var unused = Set.of(@new_names.keys())
  for routine in routines {
    if routine is :named(name) { unused.swap_remove(name) }
  }

  unused.keys().sorted()
}
