// Why placing each part of a clipped label as early as possible finds every name that it could be.
part of clips

spec fn is_shown(label: [u8], start: Int, end: Int) -> Bool {
  0 <= start <= end <= label.size and every at in start..end { not is_in_mark(label, at) }
}

spec fn is_hidden(label: [u8], start: Int, end: Int) -> Bool {
  0 <= start < end <= label.size and every at in start..end { is_in_mark(label, at) }
}

// Says whether start..end is marks, as far as the end of their run.
spec fn is_gap(label: [u8], start: Int, end: Int) -> Bool {
  is_hidden(label, start, end) and not is_in_mark(label, end)
}

// Says whether the label from i on matches the name from somewhere after `used`.
spec fn matches_after(label: [u8], i: Int, name: [u8], used: Int) -> Bool {
  any next in used + 1..=name.size { matches_from(label, i, name, next) }
}

proof fn over_part(label: [u8], start: Int, end: Int, name: [u8], j: Int) {
  require is_shown(label, start, end), 0 <= j <= name.size
  claim matches_from(label, start, name, j)
    == (appears_at(name, label[start..end], j) and matches_from(label, end, name, j + end - start))
  decreases end - start

  if start < end and j < name.size { over_part(label, start + 1, end, name, j + 1) }
}

proof fn over_gap(label: [u8], start: Int, end: Int, name: [u8], j: Int) {
  require is_gap(label, start, end), 0 <= j
  claim matches_from(label, start, name, j) == matches_after(label, end, name, j)
  decreases end - start

  if start + 1 < end { over_gap(label, start + 1, end, name, j) }
}

proof fn part_then_gap(label: [u8], start: Int, end: Int, next: Int, name: [u8], j: Int) {
  require is_shown(label, start, end), is_gap(label, end, next), 0 <= j <= name.size
  claim matches_from(label, start, name, j)
    == (appears_at(name, label[start..end], j)
      and matches_after(label, next, name, j + end - start))

  // The part has to match exactly, and then the gap takes at least one byte.
  over_part(label, start, end, name, j)
  over_gap(label, end, next, name, j + end - start)
}

// `found` is where the part first appears in name[used + 1..].
proof fn earliest_is_best(
  label: [u8],
  start: Int,
  end: Int,
  next: Int,
  name: [u8],
  used: Int,
  found: Int?,
) {
  require is_shown(label, start, end), is_gap(label, end, next), 0 <= used < name.size
  require if found is some(skipped) { appears_at(name[used + 1..], label[start..end], skipped) }
  require every j in 0..(found else name.size - used) {
    not appears_at(name[used + 1..], label[start..end], j)
  }

  claim matches_after(label, start, name, used)
    == (found is some(skipped)
      and matches_after(label, next, name, used + 1 + skipped + end - start))

  prove every j in used + 1..=name.size {
    if matches_from(label, start, name, j) {
      found is some(skipped) and matches_after(label, next, name, used + 1 + skipped + end - start)
    }
  } by {
    part_then_gap(label, start, end, next, name, j)
    prove appears_at(name[used + 1..], label[start..end], j - used - 1)
  }

  // The place that was found is itself a match for the part.
  if found is some(skipped) {
    prove appears_at(name, label[start..end], used + 1 + skipped)
    part_then_gap(label, start, end, next, name, used + 1 + skipped)
  }
}

proof fn last_part(label: [u8], start: Int, name: [u8], used: Int) {
  require is_shown(label, start, label.size), 0 <= used
  claim matches_after(label, start, name, used)
    == (used < name.size - (label.size - start)
      and appears_at(name, label[start..], name.size - (label.size - start)))

  prove every j in used + 1..=name.size {
    matches_from(label, start, name, j)
      == (appears_at(name, label[start..], j) and j + label.size - start == name.size)
  } by {
    over_part(label, start, label.size, name, j)
  }
}

proof fn up_to_piece(label: [u8], i: Int, name: [u8], j: Int, piece: [u8], start: Int) {
  require is_shown(label, start, start + piece.size), appears_at(label, piece, start)
  require 0 <= i <= start, 0 <= j <= name.size
  claim if matches_from(label, i, name, j) { holds(name, piece) }
  decreases start - i

  if i == start {
    over_part(label, start, start + piece.size, name, j)
  } else {
    prove every next in j..=name.size {
      if matches_from(label, i + 1, name, next) { holds(name, piece) }
    } by {
      up_to_piece(label, i + 1, name, next, piece, start)
    }
  }
}
