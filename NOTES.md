# Notes

## Rules that must always hold
1. Each time slice is charged once: to the deepest bar that's active in it, or else to idle.
2. The charges in a report add up exactly to its total, which is the chart's, or with `--per` that of
   the path's calls with their callees. No charge is rounded, and an average only as it's printed.
3. Every bar below the top row lies within one caller. A bar that straddles two is rejected.
4. An ambiguous clipped name is never merged with another routine, in one chart or across two. So a
   clipped label with no `=` line is never expanded if it fits two of the legend's names.
5. A comparison matches two calls only if their whole call paths are the same.
6. A chart that can't be read without guessing is rejected, with its line, and no report is printed.
7. Whichever names the unresolved bars turn out to have, of those that they may be, each resolved
   path's true change lies within what's printed. With averages, a range is rounded outward so that
   this still holds, and a single figure is the true change, rounded to the nearest. With `--rename`,
   a bar of the first chart that turns out to be OLD counts as NEW.
8. Repeating a capture end to end changes none of its resolved paths' averages, nor its average total.
9. No limit that's given is silently ignored. Once both charts are accepted and the whole report is
   printed, the exit code is 4 just when the exact total rose by more than `--limit`. Rounding never
   decides it.
10. Renames change only names. They move no charge from one bar to another, and the order in which
    they're given never changes the report.

## Other rules that a user would notice

### Reading a chart
- A current has to be a whole number of nA, and a slice a whole number of ns. A finer one is
  rejected and not rounded. So is a slice, or a sum of readings, above 2^63 - 1 of those units, and a
  negative current, which isn't battery use.
- Columns are counted as they look in a terminal, and nothing lines up after a tab.
- A tab, another control character or an invisible one is rejected in the current row, a row of bars,
  the legend or a rename, even at the end of a name. The invisible ones are U+00AD, U+200B to U+200F,
  U+202A to U+202E, U+2060 to U+2069 and U+FEFF, though a byte order mark may start the file.
- A comment may hold any of those, but it's rejected if a carriage return follows its `#` and has more
  text after it. One below the current row gets a warning if it holds a named bar that lines up.
- A bar's label can't hold `[` or `]`. Such a name needs a label in the legend, as in
  `d = -[Face draw]`.
- In a bug report, a second current row anywhere is rejected. Any line that starts with a unit and a
  `|` counts as one, even `A | B`.
- A wrong line in the chart's code block is reported before a stray row or `legend:` outside it.

### The legend's lines
- The legend may come before the current row or after the bars, and either kind of row ends it. A
  name in it is rejected if it's clipped.
- A ` = ` between a bracket and the one that closes it is part of a name or label, as in
  `draw(int x = 0)`, and the first other one ends the label. Any of `)`, `>` and `]` closes the latest
  open `(`, `<` or `[`, apart from a C++ operator's symbol. But a line's first ` = ` always ends a
  clipped label that fits the rest of the line, as in `f<~ = f<fn() -> u8>`.
- A numbered label is `#` and then digits 0 to 9. So `#hr = heart_rate` and `# 1 = ble_sync` are
  comments.
- A line that could be a list is rejected: one whose name or label has a `,`, `;`, `|`, `=` or two
  spaces in a row, outside brackets and apart from a C++ operator's symbol. So is a bare `heart rate`,
  which has to be written `heart rate = heart rate`. Brackets hide nothing if one of them is never
  closed, so `poll<dyn Future<Output = u8>` is rejected too, and isn't cut at its ` = `.
- A line that could be a damaged row of bars is rejected: one with a `]` before any `[`, or with a `[`
  that's neither part of `[]` nor after the ` = ` that ends a label.

### Expanding labels
- A label that the legend gives two meanings is unresolved. One that it gives one meaning has that
  meaning, whatever else it fits.
- Any other clipped label is expanded if it fits just one name in the legend, and has no *rival*:
  another bar whose label it fits, but which can't be that routine. If the legend only has `ble_sync`,
  then a bar labeled `ble_scan` or `ble_sc~` is a rival for `ble_s~`.
- Each chart's names are expanded by its own legend alone. Neither the other chart's names nor a label
  with an `=` line is a rival, so if the legend has `hr_init` and `hr_mon = heart_rate`, `hr~` is
  `hr_init`.
- A clip mark stands for at least one character, so `draw~` doesn't fit `draw`.
- A destructor such as `~Timer` or `Face::~Face` is unresolved if it fits another name in the legend or
  has a rival, such as `startTimer`, until the legend says `~Timer = ~Timer`. In a label that's clipped
  elsewhere too, as in `~sy~`, any `~` may be a mark.

### Reports
- Charges that aren't averaged are printed with as many decimal places as they need. Shares are
  rounded to 0.1%, so they may not add up to 100%. If the total is zero, they're shown as `-`.
- A routine's charge with callees counts each slice once, even in a recursive call.
- An unresolved bar may be any name that its label fits, whichever chart has it, or only the meanings
  of its `=` lines if it has any. A path may be another if they're equally long, and each of its bars
  has that step's name or may be it.
- A range's low end gives a path the own charges of all the first chart's unresolved paths that may be
  it, and its high end those of the second's.
- Changes are ordered by the least size that they can have, and then by the greatest. Paths that can't
  be matched come last, with the largest own charge first.
- In a ranking, a tie goes to the larger charge with callees. Any other tie, there or in a
  comparison, goes to the bar that's read first.
- A pipe that's closed early, as by `head`, ends the run with 141.

### Averages and limits
- `compare` warns if the charts' durations differ, unless it has `--average` or `--per`.
- Changes, ranges, shares and order come from the exact averages, and `calls` isn't divided. Averages
  are printed to the nearest 0.001, with halves away from zero, so they may not add up. A change keeps
  its exact sign, so a tiny rise is `+0.000`.
- With `--per`, names and warnings still come from the whole chart, and there's no idle row.
- PATH has full names, and one may itself hold ` > `, as `f(set<set<int> > s)` does. If several of the
  first chart's paths are written alike, PATH means the deepest, in both charts. If none of its resolved
  paths is written so, the message gives the first call that may be. An unresolved bar is only taken
  for a name with ` > ` if that chart has the name in its legend, on a bar or as a rename's NEW.
- A limit is written as a reading is, so `.5`, `+5` and `1e3` exit 2, but it may have any number of
  digits. If the first total is zero, any rise is more than a limit in percent.
- Giving `--limit` or `--per` more than once exits 2, even if the values are equal.

### Renames
- Renames apply at any depth, once the names have been expanded, and all at once. So `a = b` with
  `b = a` swaps two names, and `a = b` with `b = c` doesn't turn `a` into `c`. If the first chart already
  has a routine named NEW, the two count as one.
- The report and PATH use the new names, and a chart's own warnings keep the old ones.
- An unresolved bar stays unresolved. If it may be OLD, then it may be NEW instead, so it widens NEW's
  range, and can keep `--per` from counting NEW's calls.
- Spaces at either end of OLD or NEW are ignored, and an empty name exits 2. So does `a = = b`, whose
  two ` = ` share a space, and an OLD that's given twice, even with the same NEW. `a = a` is allowed.
- OLD and NEW are never expanded, so OLD matches neither a label that stands for another name nor an
  unresolved bar's label. An OLD that no bar has gets a warning, even if an unresolved bar may be it.
  Those warnings come after the charts' own, sorted by OLD.
