// Reads the values of --rename, and says what each name becomes.
import unicode
import ./characters { Unprintable, unprintable_kind }
import ./routines { Routine }

pub data Rename { old_name: Text, new_name: Text }

// Why the values can't be used. Each text is a value, or for `repeated` a name.
pub type Refusal =
  | unprintable(Unprintable)
  | no_single_separator(Text)
  | empty_name(Text)
  | repeated(Text)

pub fn Refusal.message(self) -> Text {
  match self {
    :unprintable(kind) => "a name can't hold {kind.description}"
    :no_single_separator(value) => "\"{value}\" needs exactly one \" = \", with its spaces"
    :empty_name(value) => "\"{value}\" needs a name on each side of the ="
    :repeated(name) => "\"{name}\" is renamed twice"
  }
}

const separator: Str = " = "

// Reads "OLD = NEW".
pub fn Rename.read(value: Str) -> Rename {
  for kind in Unprintable.all {
    if value.chars.any(c => unprintable_kind(c) == kind) { fail Refusal.unprintable(kind) }
  }

  (left, some(right)) = value.cut_text(separator) else fail Refusal.no_single_separator(value)

  // A second separator may share a space with the first, as in "a = = b".
  if value[left.size + 1..].contains(separator) { fail Refusal.no_single_separator(value) }
  (old_name, new_name) = (unicode.trim(left), unicode.trim(right))
  if old_name.is_empty() or new_name.is_empty() { fail Refusal.empty_name(value) }
  Rename { old_name, new_name }
}

// Renames that all apply at once. The keys are the old names.
pub data Renames { new_names: Map<Text, Text> = Map() }

pub fn Renames.of(given: [Rename]) -> Renames {
  claim succeeds == every j in 0..given.size {
    every i in 0..j { given[i].old_name != given[j].old_name }
  }

  // Each old name becomes its own new name, whatever else is renamed, and no other name changes.
  claim if succeeds {
    every rename in given { result.apply(rename.old_name) == rename.new_name }
  }

  claim if succeeds {
    every name: Text {
      result.apply(name) == name or any rename in given { rename.old_name == name }
    }
  }

  var new_names = Map<Text, Text>()
  for at, rename in given {
    invariant every name, _ in new_names {
      any done in 0..at { given[done].old_name == name }
    }

    if new_names.has(rename.old_name) { fail Refusal.repeated(rename.old_name) }
    new_names[rename.old_name] = rename.new_name
  }

  Renames { new_names }
}

// The order in which the renames are given changes no name.
pub proof fn order_is_ignored(given: [Rename], shuffled: [Rename], name: Text) {
  require is_permutation(given, shuffled)
  claim if Renames.of(given) returns first and Renames.of(shuffled) returns second {
    first.apply(name) == second.apply(name)
  }
}

pub fn read(values: [Text]) -> Renames { Renames.of(values.map(value => Rename.read(value))) }

pub fn Renames.apply(self, name: Str) -> Text { @new_names.get(name) else name }

// Returns the names that become this one, which include itself unless it's renamed.
pub fn Renames.old_names(self, name: Str) -> List<Text> {
  claim every other: Text { result.has(other) == (@apply(other) == name) }

  var found = @new_names.keys().filter(old_name => @new_names[old_name] == name)
  if not @new_names.has(name) { found.push(name) }
  found
}

// An unresolved bar has no name to change.
pub fn Renames.apply_to(self, routine: Routine) -> Routine {
  if routine is :named(name) { :named(@apply(name)) } else { routine }
}

// Returns the old names that none of the routines has, sorted.
pub fn Renames.unused(self, routines: [Routine]) -> List<Text> {
  claim every name: Text {
    result.has(name) == (@new_names.has(name) and not routines.has(:named(name)))
  }

  var unused = Set.of(@new_names.keys())
  for at, routine in routines {
    invariant every name: Text {
      unused.has(name) == (@new_names.has(name) and not routines[..at].has(:named(name)))
    }

    if routine is :named(name) { unused.swap_remove(name) }
  }

  unused.keys().sorted()
}
