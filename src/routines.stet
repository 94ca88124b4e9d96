// Names the routine behind each bar of a chart.
import ./calls { Bar, Call }
import ./legend { Legend, Meaning }
import ./lines { Place, Warning }
import ./name_index { NameIndex }

// An unresolved routine is known only by its label and where that's drawn.
pub type Routine = named(Text) | unresolved(Text, Place)

pub fn Routine.title(self) -> Text {
  match self {
    :named(name) => name
    :unresolved(label, place) => "{label} (unresolved at {place.line}:{place.column})"
  }
}

// `routines` has one for each call. A label that couldn't be expanded has one warning, at its first
// bar.
pub data Naming { routines: List<Routine>, warnings: List<Warning> }

pub fn identify(calls: [Call], legend: Legend) -> Naming {
  claim result.routines.size == calls.size
  claim every at, call in calls {
    if legend.meaning(call.bar.label, known_names(calls, legend)) is :certain(name) {
      result.routines[at] == :named(name)
    } else {
      result.routines[at] == :unresolved(call.bar.label, call.bar.place)
    }
  }

  // A bar is never given a name while it could be another routine.
  claim every at, call in calls {
    if result.routines[at] is :named(name) {
      legend.leaves_no_doubt(call.bar.label, name, calls.map(other => other.bar.label))
    }
  }

  lookups = look_up(calls, legend, known_names(calls, legend))

  Naming {
    routines: calls.map(call => routine_of(call.bar, lookups[call.bar.label].meaning)),
    warnings: lookups.filter_map((label, lookup) => warning_for(label, lookup)),
  }
}

data Lookup { first_place: Place, meaning: Meaning }

// Finding a label's meaning may read every known name, so it's only done once for each label.
fn look_up(calls: [Call], legend: Legend, known: NameIndex) -> Map<Text, Lookup> {
  proved require every name in legend.names { known.names.has(name) }

  claim every call in calls { result.has(call.bar.label) }
  claim every label, lookup in result { lookup.meaning == legend.meaning(label, known) }
  claim every label, lookup in result {
    if lookup.meaning is :certain(name) { legend.leaves_no_doubt(label, name, known.names) }
  }

  var lookups = Map<Text, Lookup>()
  for call in calls {
    label = call.bar.label
    if lookups.has(label) { continue }
    lookups[label] = Lookup { first_place: call.bar.place, meaning: legend.meaning(label, known) }
  }

  lookups
}

fn routine_of(bar: Bar, meaning: Meaning) -> Routine {
  if meaning is :certain(name) { :named(name) } else { :unresolved(bar.label, bar.place) }
}

fn known_names(calls: [Call], legend: Legend) -> NameIndex {
  claim every name in legend.names { result.names.has(name) }
  claim every call in calls {
    if not legend.definitions.has(call.bar.label) { result.names.has(call.bar.label) }
  }

  claim every name in result.names {
    legend.names.has(name)
      or (not legend.definitions.has(name) and any call in calls { call.bar.label == name })
  }

  drawn =
    Set.of(calls.map(call => call.bar.label)).filter(label => not legend.definitions.has(label))
  NameIndex(legend.names.union(drawn).keys(), drawn.keys())
}

const max_names_shown = 4

fn warning_for(label: Str, lookup: Lookup) -> Warning? {
  doubt: Text = match lookup.meaning {
    :certain(_) => return none
    :unlisted => "fits no name in the legend"
    :ambiguous(names) => {
      var choices = names.first_items(max_names_shown).map(name => "\"{name}\"")
      if names.size > max_names_shown { choices.push("{names.size - max_names_shown} more") }
      "could be {choices.join(" or ")}"
    }
  }

  message = "\"{label}\" {doubt}, so each such bar is counted by itself"
  Warning { place: lookup.first_place, message }
}
