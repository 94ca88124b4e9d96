# Notes

## Rules that must always hold
1. Each time slice is charged once: to the deepest bar that's active in it, or else to idle.
2. The charges in a report add up exactly to its total, which is the chart's, or with `--per` that of
   the path's calls with their callees. No charge is rounded, and an average only as it's printed.
3. Every bar below the top row lies within one caller. A bar that straddles two is rejected.
4. An ambiguous clipped name is never merged with another routine, in one chart or across two. So a
   clipped label with no `=` line is never expanded if it fits two of the legend's names.
5. A comparison matches two calls only if their whole call paths are the same.
6. A chart that can't be read without guessing is rejected, with its line, and no report is printed.
7. Whichever names the unresolved bars turn out to have, of those that they may be, each resolved
   path's true change lies within what's printed. With averages, a range is rounded outward so that
   this still holds, and a single figure is the true change, rounded to the nearest. With `--rename`,
   a bar of the first chart that turns out to be OLD counts as NEW.
8. Repeating a capture end to end changes none of its resolved paths' averages, nor its average total.
9. No limit that's given is silently ignored. Once both charts are accepted and the whole report is
   printed, the exit code is 4 just when the exact total rose by more than `--limit`. Rounding never
   decides it.
10. Renames change only names. They move no charge from one bar to another, and the order in which
    they're given never changes the report.

## Other rules that a user would notice
- A current has to be a whole number of nA, and a slice a whole number of ns. A finer one is
  rejected and not rounded. So is a slice, or a sum of readings, above 2^63 - 1 of those units.
- A negative current, as on a charger, is rejected, since it isn't battery use.
- Charges that aren't averaged are printed in µC, with as many decimal places as they need. Shares are
  rounded to 0.1%, so they may not add up to 100%. If the total is zero, they're shown as `-`.
- A limit is written as a reading is, so `.5`, `+5` and `1e3` exit 2, but it may have any number of
  digits. If the first total is zero, any rise is more than a limit in percent.
- A name in `--per PATH` may itself hold ` > `, as `f(set<set<int> > s)` does. If several of the first
  chart's paths are written alike, PATH means the deepest, in both charts. If none of its resolved
  paths is written so, the message gives the first call that may be. An unresolved bar is only taken
  for a name with ` > ` if that chart has the name in its legend, on a bar or as a rename's NEW.
- `--rename 'a = = b'` exits 2, since it has two ` = ` that share a space. So does an OLD that's given
  twice with the same NEW. `a = a` is allowed. A tab is a control character even at the end of a name.
- OLD and NEW are never expanded, so OLD matches neither a label that stands for another name nor an
  unresolved bar's label. An OLD that only an unresolved bar may be still gets its warning. Those
  warnings come after the charts' own, sorted by OLD.
- In a ranking, a tie goes to the larger charge with callees. Any other tie, there or in a
  comparison, goes to the bar that's read first. Paths that can't be matched come after those that can,
  with the largest own charge first.
- A clip mark stands for at least one character, so `draw~` doesn't fit `draw`.
- An unresolved name gets a warning, and doesn't stop the run unless its path may be that of `--per`.
- A label such as `~sync` is a destructor only if it fits no other name in the legend or on a bar, so
  `~Timer` warns beside `startTimer`. In a label that's clipped elsewhere too, as in `~sy~`, any `~`
  may be a mark.
- A label with no clip mark and no `=` line is a full name, even if it fills its bar. Names are
  compared exactly, including their case.
- A label that the legend gives two meanings is unresolved. One that it gives one meaning has that
  meaning, whatever else it fits.
- Each chart's names are expanded by its own legend alone. Neither the other chart's names nor a label
  with an `=` line is a rival, so if the legend has `hr_init` and `hr_mon = heart_rate`, `hr~` is
  `hr_init`.
- The legend may come before the current row or after the bars, and either kind of row ends it. A
  name in it is rejected if it's clipped.
- A legend line that could be a list is rejected: one whose name or label has a `,`, `;`, `|`, `=` or
  two spaces in a row, outside brackets and apart from a C++ operator's symbol. So is a bare
  `heart rate`. Brackets hide nothing if one of them is never closed, so `poll<dyn Future<Output = u8>`
  is rejected too, and isn't cut at its ` = `.
- A legend line that could be a damaged row of bars is rejected: one with a `]` before any `[`, or
  with a `[` that's neither part of `[]` nor after the ` = ` that ends a label.
- Columns are counted as they look in a terminal.
- A carriage return before a comment's `#`, or with only white space after it, is allowed.
- A bar's label can't hold `[` or `]`. Give such a name a label in the legend, as in
  `d = -[Face draw]`.
- In a bug report, a second current row anywhere is rejected. Any line that starts with a unit and a
  `|` counts as one, even `A | B`.
- A wrong line in the chart's code block is reported before a stray row or `legend:` outside it.
