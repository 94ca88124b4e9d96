// Finds the names that a clipped label fits, without trying every name against every label.
import ./clips { Clip, could_be, holds }

// Longer pieces are held by fewer names, but each length takes another pass over the names.
const longest_piece = 4

// For each piece that the labels show, `holders` has the positions of the names that hold it.
pub type NameIndex { pub readonly names: List<Text>, holders: Map<List<u8>, List<Size>> }
  claim lists_holders(@holders, @names)

spec fn lists_holders(holders: Map<List<u8>, List<Size>>, names: [Text]) -> Bool {
  every piece, found in holders {
    every number, name in names {
      if holds(name, piece) { found.has(number) }
    }
  }
}

// Any label can be looked up afterward, but only these are sure to be quick.
pub fn NameIndex.new(take names: List<Text>, labels: [Text]) -> NameIndex {
  claim result.names == old names

  var holders = Map<List<u8>, List<Size>>(), sizes = Set<Size>()
  for label in labels {
    clip = Clip.read(label) else continue
    for piece in clip.pieces(longest_piece) {
      _ = holders.get_or_insert(piece, [])
      sizes.add(piece.size)
    }
  }

  for number, name in names {
    invariant every piece, _ in holders { sizes.has(piece.size) }
    invariant lists_holders(holders, names[..number])

    spec before = holders
    for size in sizes {
      invariant only_grows(before, holders)
      invariant every piece, found in holders {
        if not _rest.has(piece.size) and holds(name, piece) { found.has(number) }
      }

      add_holder(edit holders, number, name, size)
    }
  }

  NameIndex { names, holders }
}

// Lists a name under each piece of this size that it holds.
fn add_holder(edit holders: Map<List<u8>, List<Size>>, number: Size, name: [u8], size: Size) {
  claim only_grows(old holders, holders)
  claim every piece, found in holders {
    if piece.size == size and holds(name, piece) { found.has(number) }
  }

  for at in 0..name.size - size + 1 {
    invariant only_grows(old holders, holders)
    invariant every piece, found in holders {
      every done in 0..at {
        if piece.size == size and appears_at(name, piece, done) { found.has(number) }
      }
    }

    if edit holders.get(name[at..at + size]) is some(found) {
      if found.last() != number { found.push(number) }
    }
  }
}

spec fn only_grows(before: Map<List<u8>, List<Size>>, after: Map<List<u8>, List<Size>>) -> Bool {
  every piece, found in after {
    before.get(piece) is some(earlier) and every number in earlier { found.has(number) }
  }
}

// Returns them in the order that they were given.
pub fn NameIndex.fitting(self, clip: Clip) -> Set<Text> {
  claim every name in result { @names.has(name) and could_be(clip.label, name) }
  claim every name in @names {
    if could_be(clip.label, name) { result.has(name) }
  }

  pieces = clip.pieces(longest_piece)
  if pieces.min_by(piece => @holders.get(piece)?.size else @names.size) is some(rarest)
      and @holders.get(rarest) is some(found) {
    prove every number, name in @names {
      if could_be(clip.label, name) { found.has(number) }
    } by {
      clips.piece_is_held(clip.label, rarest, name)
    }

    var fitting = Set<Text>()
    for at, number in found {
      invariant every done in 0..at {
        if @names.get(found[done]) is some(name) and could_be(clip.label, name) {
          fitting.has(name)
        }
      }

      if clip.fits(@names[number]) { fitting.add(@names[number]) }
    }

    return fitting
  }

  Set.of(@names.filter(name => clip.fits(name)))
}
