// Decides which routine a bar's label stands for.
import ./clips { Clip, could_be, is_clipped }
import ./name_index { NameIndex }

// `ambiguous` holds the names that the label could stand for.
pub type Meaning = certain(Text) | ambiguous(List<Text>) | unlisted

pub type Legend {
  pub readonly names: Set<Text> = Set(),
  pub readonly definitions: Map<Text, Set<Text>> = Map(),  // from lines such as "hr = heart_rate"
}

pub fn Legend.new() -> Legend { Legend {} }

pub fn Legend.add(edit self, label: Str?, name: Str) {
  // Nothing is forgotten, since a name that's lost could make an ambiguous label look certain.
  claim every other: Text {
    @names.has(other) == (other == name or (old @names).has(other))
  }

  claim every defined: Text {
    every other: Text {
      @says(defined, other)
        == ((label == defined and other == name) or (old self).says(defined, other))
    }
  }

  @names.add(name)
  if label is some(defined) { @definitions.get_or_insert(defined, Set()).add(name) }
}

// Says whether the legend has the line "label = name".
pub spec fn Legend.says(self, label: Text, name: Text) -> Bool {
  @definitions.get(label) is some(given) and given.has(name)
}

// `known` has the legend's names, and the labels of the chart's bars that have no = line.
// Those may show a routine that the legend lacks. No label is expanded to that routine, but one
// that fits it is ambiguous.
pub fn Legend.meaning(self, label: Str, known: NameIndex) -> Meaning {
  proved require every name in @names { known.names.has(name) }

  // A full name stands for itself, unless it could also be another known name, clipped.
  claim if not @definitions.has(label) and not is_clipped(label) {
    (if result is :certain(name) { name == label })
      and (result is :certain(_)) == has_no_rival(label, label, @names, known.names)
  }

  // A label with an = line means what the legend says, unless it says two things.
  claim if @definitions.get(label) is some(given) {
    (result is :certain(_)) == (given.size == 1) and if result is :certain(name) { given.has(name) }
  }

  // A clipped label is expanded just when it fits a name in the legend, and no other known name.
  claim if not @definitions.has(label) and is_clipped(label) {
    if result is :certain(name) {
      @names.has(name) and is_only_fit(label, name, @names, known.names)
    } else {
      every name in @names { not is_only_fit(label, name, @names, known.names) }
    }
  }

  claim if result is :certain(name) { @leaves_no_doubt(label, name, known.names) }

  if @definitions.get(label) is some(given) {
    names = given.keys()
    return if names.size == 1 { :certain(names[0]) } else { :ambiguous(names) }
  }

  clip = Clip.read(label) else {
    prove every other: Text { other == label or not could_be(label, other) } by {
      clips.unmarked_is_itself(label, other)
    }

    return :certain(label)
  }

  fitting = known.fitting(clip)
  prove every other: Text {
    fitting.has(other) == (known.names.has(other) and could_be(label, other))
  }

  listed = fitting.filter(name => @names.has(name)).keys()

  // No name in the legend that fits is left out.
  prove every name in @names {
    if could_be(label, name) { listed.has(name) }
  }

  spec all_listed = listed
  choices = if is_clipped(label) {
    listed
  } else {
    [Text(label)] + listed.filter(name => name != label)
  }

  // And each of those is a choice.
  prove every name in all_listed { choices.has(name) }
  first = choices.first() else return :unlisted

  // Among several choices, a clipped rival would often be one of them again.
  rivals = fitting.keys().filter(other => {
    not @names.has(other)
      and if is_clipped(other) {
        choices.size == 1 and not fits(other, first)
      } else {
        other != first
      }
  })

  if choices.size == 1 and rivals.is_empty() {
    prove every other in @names { other == first or not could_be(label, other) } by {
      prove if could_be(label, other) { choices.has(other) }
    }

    prove has_no_rival(label, first, @names, known.names) by {
      prove every other in known.names { not rivals.has(other) }
    }

    :certain(first)
  } else {
    prove if choices.size > 1 {
      choices[1] != first and @names.has(choices[1]) and could_be(label, choices[1])
    }

    prove if choices.size == 1 { not has_no_rival(label, first, @names, known.names) } by {
      prove rivals.has(rivals[0]) and fitting.has(rivals[0])
    }

    :ambiguous(choices + rivals)
  }
}

// Says whether an unresolved bar with this label may have this name.
pub spec fn Legend.allows(self, label: Text, name: Text) -> Bool {
  if @definitions.has(label) { @says(label, name) } else { could_be(label, name) }
}

pub fn Legend.may_mean_any(self, label: Str, names: [Text]) -> Bool {
  claim result == any name in names { @allows(label, name) }

  if @definitions.get(label) is some(given) { return names.any(name => given.has(name)) }
  clip = Clip.read(label) else {
    prove every name in names { could_be(label, name) == (name == label) } by {
      clips.unmarked_is_itself(label, name)
    }

    return names.has(label)
  }

  names.any(name => clip.fits(name))
}

// Returns the names that an unresolved bar with this label may have, of those that are known.
pub fn Legend.choices(self, label: Str, known: NameIndex) -> List<Text> {
  claim every name in known.names { result.has(name) == @allows(label, name) }

  if @definitions.get(label) is some(given) { return given.keys() }
  clip = Clip.read(label) else {
    prove every name in known.names { could_be(label, name) == (name == label) } by {
      clips.unmarked_is_itself(label, name)
    }

    return [label]
  }

  known.fitting(clip).keys()
}

fn fits(label: Str, name: Str) -> Bool {
  require is_clipped(label)
  claim result == could_be(label, name)

  clip = Clip.read(label) else panic("a clipped label has a mark")
  clip.fits(name)
}

// Says whether a bar with this label can only be the routine `name`, in a chart with these labels.
pub spec fn Legend.leaves_no_doubt(self, label: Str, name: Text, labels: [Text]) -> Bool {
  if @definitions.get(label) is some(given) { return given.has(name) and given.size == 1 }
  if any other in @names { other != name and could_be(label, other) } { return false }
  is_possible = if is_clipped(label) { could_be(label, name) } else { name == label }

  // Any other bar that shows all that this label does, and perhaps more, can be the same routine.
  is_possible and every other in labels {
    if could_be(label, other) and not @definitions.has(other) {
      other == name or (is_clipped(other) and could_be(other, name))
    }
  }
}

spec fn is_only_fit(label: Str, name: Text, listed: Set<Text>, drawn: [Text]) -> Bool {
  could_be(label, name) and has_no_rival(label, name, listed, drawn)
}

spec fn has_no_rival(label: Str, name: Text, listed: Set<Text>, drawn: [Text]) -> Bool {
  (every other in listed { other == name or not could_be(label, other) }) and every other in drawn {
    other == name or not could_be(label, other) or (is_clipped(other) and could_be(other, name))
  }
}
