import ./testing/clipping { Mark, clip }

table Syllable | text: Str {
  a            | "a"
  b            | "b"
  accented     | "é"
  long         | "ble_sync"
}

type Name = List<Syllable> where it.size <= 5

test "the index finds the names that fit, once each and in order, whichever labels it was made for" (
  spellings: List<Name>,
  cuts: List<u16>,
  mark: Mark,
) {
  names = spellings.map(name => name.map(syllable => syllable.text).join(""))
  labels = names.flat_map(name => cuts.first_items(4).map(cut => clip(name, cut, mark)))
  index = NameIndex(names, labels[..labels.size / 2])
  for label in labels {
    clip = Clip.read(label) else continue
    expect index.fitting(clip).keys() == Set.of(names).filter(name => clip.fits(name)).keys()
  }
}
