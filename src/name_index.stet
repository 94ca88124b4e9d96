// Finds the names that a clipped label fits, without trying every name against every label.
import ./clips { Clip }

// Longer pieces are held by fewer names, but each length takes another pass over the names.
const longest_piece = 4

// For each piece that the labels show, `holders` has the positions of the names that hold it.
pub type NameIndex { pub readonly names: List<Text>, holders: Map<List<u8>, List<Size>> }

// Any label can be looked up afterward, but only these are sure to be quick.
pub fn NameIndex.new(take names: List<Text>, labels: [Text]) -> NameIndex {
  var holders = Map<List<u8>, List<Size>>(), sizes = Set<Size>()
  for label in labels {
    clip = Clip.read(label) else continue
    for piece in clip.pieces(longest_piece) {
      _ = holders.get_or_insert(piece, [])
      sizes.add(piece.size)
    }
  }

  for number, name in names {
    for size in sizes {
      for at in 0..name.size - size + 1 {
        if edit holders.get(name.bytes[at..at + size]) is some(found) {
          if found.last() != number { found.push(number) }
        }
      }
    }
  }

  NameIndex { names, holders }
}

// Returns them in the order that they were given.
pub fn NameIndex.fitting(self, clip: Clip) -> List<Text> {
  pieces = clip.pieces(longest_piece)
  if pieces.min_by(piece => @holders.get(piece)?.size else @names.size) is some(rarest)
      and @holders.get(rarest) is some(found) {
    return found.filter(number => clip.fits(@names[number])).map(number => Text(@names[number]))
  }

  @names.filter(name => clip.fits(name))
}
