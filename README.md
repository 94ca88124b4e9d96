# wakeups

Reads a text chart of a watch's current and the calls beneath it, and says which routines used the
battery. Each time slice is charged to the deepest bar that's active in it, or else to idle.

    stet release -o out/wakeups        # builds it
    out/wakeups rank CHART             # ranks routines by the charge that they used
    out/wakeups compare BEFORE AFTER   # compares two charts by call path

A chart named `-` is standard input. The exit code is 1 if a chart is rejected, 2 for a wrong
command line or a file that can't be read, 3 if the output couldn't be written, and 4 if the total
rose by more than `--limit`. A pipe that's closed early, as by `head`, ends it with 141.

## An example

This is examples/before.txt:

    # Wrist raise, firmware 4.1
    slice: 10 ms
    mA | 0.05 |  3.2 | 11.5 | 14.8 |  3.1 |  7.4 |  9.6 |  9.6 |  2.9 | 0.05 |
              [on_wrist_raise                                         ]
                     [ble_sy~     ]       [draw_face           ]
                            [spi_~]              [spi_write    ]
    legend:
      ble_sync
      ble_scan
      spi_write

`rank` sorts by a routine's own charge. Beside it is the charge of every slice where the routine is
active at all, which counts a recursive call once. 3,600 µC is 1 µAh.

    $ out/wakeups rank examples/before.txt
    own µC   share  with callees  calls  routine
       340   54.7%           340      2  spi_write
       115   18.5%           263      1  ble_sync
        92   14.8%           621      1  on_wrist_raise
        74   11.9%           266      1  draw_face
         1    0.2%                       (idle)
       622  100.0%                       (total)

`compare` lists each path's own charge, with the largest change first. `-` means that a chart doesn't
have the path, and `?` that the path has an unresolved name, so it can't be matched.

    $ out/wakeups compare examples/before.txt examples/after.txt
    wakeups: examples/after.txt:5:53: warning: "ble~" could be "ble_sync" or "ble_scan", so each such bar is counted by itself
    before µC  after µC   change  call path
          148       294     +146  on_wrist_raise > ble_sync > spi_write
          192        81     -111  on_wrist_raise > draw_face > spi_write
           92        61      -31  on_wrist_raise
          115       120  +5..+70  on_wrist_raise > ble_sync
           74        74        0  on_wrist_raise > draw_face
            -        65        ?  on_wrist_raise > ble~ (unresolved at 5:53)
            1         1        0  (idle)
          622       696      +74  (total)

A change is a range if an unresolved path *may be* that path, as `ble~` may be `ble_sync` here. Its low
end gives the path the own charges of all such paths in the first chart, and its high end those in the
second. An unresolved bar may be any name that its label fits, whichever chart has it, or only the
meanings of its `=` lines if it has any. A path may be another if they're equally long, and each of its
bars has that step's name or may be it. Changes are ordered by the least size that they can have, and
then by the greatest.

## Captures of different lengths

`compare` warns if two charts' durations differ. Both commands take either of these options, which
make such charts comparable:

- **`--average`** divides each charge by its own chart's duration, which gives a current in µA.
- **`--per PATH`** gives one call's cost in µC/call. PATH is a whole call path, with its full names
  joined by ` > `. The report covers only the calls with that path and the bars beneath them, and has
  no idle row. Names and warnings still come from the whole chart. A chart is rejected if it has no
  such call, or if an unresolved path may be PATH. **A call that's cut off by the edge of a capture
  counts as a whole one,** so it can make the cost look lower than it is.

A line above the table gives the divisors:

    $ out/wakeups compare --per 'on_wrist_raise > draw_face' examples/before.txt examples/after.txt
    wakeups: examples/after.txt:5:53: warning: "ble~" could be "ble_sync" or "ble_scan", so each such bar is counted by itself
    Average over 1 call and 1 call
    before µC/call  after µC/call    change  call path
           192.000         81.000  -111.000  on_wrist_raise > draw_face > spi_write
            74.000         74.000     0.000  on_wrist_raise > draw_face
           266.000        155.000  -111.000  (total)

Changes, ranges, shares and order come from the exact averages, and `calls` isn't divided. Averages
are printed to the nearest 0.001, with halves away from zero, so they may not add up. A range's low
end is rounded down and its high end up. A change keeps its exact sign, so a tiny rise is `+0.000`.

## A routine that was renamed

`compare --rename 'OLD = NEW'` gives the name NEW to each bar of the first chart whose full name is
OLD, at any depth, once both charts' names have been expanded. The second chart is never renamed.

    out/wakeups compare --rename 'on_wrist_raise = on_wake' released.txt candidate.txt

- OLD and NEW are full names, such as `operator==` or `-[Face draw]`, with exactly one ` = ` between
  them. Spaces at either end of a name are ignored. It can't be empty, or hold a control character
  or an invisible one.
- Give the option once for each OLD. The renames all apply at once, so `a = b` with `b = a` swaps two
  names, and `a = b` with `b = c` doesn't turn `a` into `c`.
- If the first chart already has a routine named NEW, the two count as one. If none of its bars has the
  name OLD, you get a warning.
- It works with `--average`, `--limit` and `--per`. The report and PATH use the new names, and a
  chart's own warnings keep the old ones.
- An unresolved bar stays unresolved. If it may be OLD, then it may be NEW instead, so it widens NEW's
  range, and can keep `--per` from counting NEW's calls.

## Failing a build

`compare --limit AMOUNT` prints the whole report, and then exits with 4 if the exact total rose by
more than AMOUNT. That's a number in the report's unit, such as `20` or `0.5`, or a percentage of the
first chart's total, such as `5%`. It works alone or with either option above. Giving `--limit` or
`--per` more than once exits 2, even if the values are equal.

    out/wakeups compare --average --limit 5% released.txt candidate.txt

## The chart

- **`slice: 10 ms`** gives the length of every slice, in s, ms, us (or µs) or ns.
- **The current row** starts with A, mA, uA (or µA) or nA, and has one reading between each two `|`.
  A cell is one slice, however wide it's drawn.
- **A bar** is `[name]`, padded with spaces, in the row beneath its caller. Its `[` stands beneath a
  `|` or just after one, and its `]` beneath a `|` or just before one. A bar that straddles two
  callers, reaches outside its caller or has none is rejected.
- **A clipped name** has `~`, `…` or two or more dots where something was cut out. A label
  such as `~Face` or `Face::~Face` is taken as a C++ destructor, unless it could also be another
  name in the legend or the chart, such as `drawFace`, clipped. Then it's unresolved, until the legend
  has a line such as `~Face = ~Face`.
- **`legend:`** is followed by one full name on each line. A line such as `hr = heart_rate`, with
  spaces around the `=`, says what one label means, whether it's clipped or not. A name of several
  words needs such a line, as in `heart rate = heart rate`, so that it can't be mistaken for a list.
- **A ` = ` between a bracket and the one that closes it** is part of a name or label, as in
  `draw(int x = 0)`, and the first other one ends the label. But a line's first ` = ` always ends a
  clipped label that fits the rest of the line, as in `f<~ = f<fn() -> u8>`. Any of `)`, `>` and `]`
  closes the latest open `(`, `<` or `[`, apart from a C++ operator's symbol. So a name whose brackets
  don't pair, such as `f(int x = 1 << 2)`, needs a label before it, or it's cut at its own ` = `.
- **A comment** is a line that starts with `#`. It's skipped, and so is a blank line. But in the
  legend, `#1 = ble_sync` is an ordinary `=` line. That's only so if the label is `#` and then digits
  0 to 9, so `#hr = heart_rate` and `# 1 = ble_sync` are comments, and a bar `[#hr]` keeps that name.
- You can also pass a whole bug report, if its one chart is in a Markdown code block between lines of
  three or more backticks.

A chart can't go on in a second block. Outside its own, a line is rejected if it's just `legend:`, or
holds only named bars whose brackets all line up with the current row. Other text there is ignored. A
comment below the current row gets a warning if it holds a named bar that lines up, as
`#1   [ble_scan]` may, and is still skipped. **Stray bars that don't line up go unnoticed,** and
nothing lines up after a tab.

A tab, another control character or an invisible one is rejected in the current row, a row of bars or
the legend. The invisible ones are U+00AD, U+200B to U+200F, U+202A to U+202E, U+2060 to U+2069 and
U+FEFF, though a byte order mark may start the file. A comment may hold any of them, but it's rejected
if it has a carriage return with more text after it. **Names are compared exactly,** so an `é` that's
encoded in two ways makes two names.

A clipped name is expanded if it fits just one name in the legend, and has no *rival*: another bar
whose label it fits, but which can't be that routine. If the legend only has `ble_sync`, then a bar
labeled `ble_scan` or `ble_sc~` is a rival for `ble_s~`. A name that isn't expanded is *unresolved*:
you get a warning, and each such bar is counted by itself, under its line and column.

A real name that holds a clip mark, as `operator~` and `log(char*, ...)` do, is taken as clipped. So
the legend can't list it, and `operator~` is expanded to `operator+` if that's the one name it fits.
Give it another name in the legend, as in `operator~ = bit_not`.

## Known limits

- `--rename` needs exactly one ` = `, so it can't take a name such as `draw(int x = 0)`.
- An invisible character among the digits of `#1 = ble_sync`, or in its ` = `, makes that line a
  comment, so the name is lost with no warning.
- A comment hides the text after U+2028 or another rare line break.
- A list in the legend is taken for one name if it's joined by `/` or `+`, or is beside an `=` with
  single spaces between its names.

## What's proved, and what's tested

The proofs trust each chart's legend. If it leaves out a routine, a clipped bar can get the wrong name
with no warning, and then a range or a count of calls can be wrong too.

**Proved of the drawing:**
- Each cell of the current row is one slice, and its charge is its reading times the slice length.
- Each bar on a line of the chart that starts with `[` becomes one call, with its label and its row's
  depth, and nothing else does. It's active in each slice that it's drawn beneath, and in no other.
- A row is read into bars just when it's printable and has nothing but named bars whose brackets line
  up. A bar below the top row is then accepted just when a bar in the row above encloses it, and that
  bar is its caller. So one that straddles two callers is rejected.
- A chart is rejected if a line outside its code block is just `legend:`, or holds only named bars that
  line up.

**Proved of names,** for every legend and every set of bars:
- A label fits a name just when it's that name with a run of marks in place of each piece cut out.
- A clipped label with no `=` line is expanded just when it fits one name in the legend and has no
  rival. A bar whose label has an `=` line is never a rival.
- The exception is a label that looks like a destructor, as even `~_init` does. It's taken as a full
  name just when it fits no other name in the legend and has no rival. Its bars are then added
  together, even if they were really clipped from different names.
- Two calls are added together in a ranking just when they resolve to the same name, and calls in two
  charts are matched just when their whole paths do. So an unresolved bar is merged with nothing.

**Proved of a report's figures,** before they're laid out:
- Each slice is charged once, to the deepest bar that's active in it, or to idle if none is.
- Each call is in exactly one row. A row's own charge is that of the slices where its routine, or in
  a comparison its path, is deepest. Idle's is that of the slices with no bar.
- In a ranking, and on each side of a comparison, the own charges and idle add up exactly to the total.
- A routine's charge with callees counts once each slice where it's active, and its count of calls is
  the number of its bars.
- Each row of a comparison has its calls' path, and is compared just when every name on that path is
  resolved.
- A resolved path's range is its change, widened by just the own charges of the unresolved paths that
  may be it. Whichever names the unresolved bars turn out to have, of those that they may be, its true
  change lies within that range.
- A ranking is in order of own charge. A comparison is in order of the least size that each change can
  have and then the greatest, with the paths that can't be compared last.
- If the reader rejects a chart, no report is printed.

**Proved of averages and limits:**
- A chart's duration is its number of slices times their length.
- What's said above of a comparison's ranges and order also holds of exact averages, whatever each
  chart is divided by.
- The rule for rounding a range keeps the true change within it. That the printed table follows that
  rule is only tested.
- `--per` accepts a chart just when it has a call with the path, and no unresolved path that may be it.
  It keeps just those calls and the bars beneath them, with their names and their slices' charges, and
  leaves no charge idle. It counts just the calls that have the path, whichever names the unresolved
  bars turn out to have.
- The `--limit` check fails just when the exact total rises by more than the limit. That fails the run,
  but only once the whole report has been written.

**Proved of renames:**
- Once they're read, renames are accepted just when no OLD is given twice. Each bar named OLD gets its
  own NEW, whatever else is renamed and in whichever order, and every other bar stays as it was.
- Renaming a chart moves no charge from one bar to another, or to or from idle. With no renames, it
  changes nothing. What's said above of a comparison and of `--per` holds of a renamed chart too.
- An unresolved bar that may be OLD may be NEW after the rename. So a range still holds the true change,
  in the new names.
- The names to warn about are just the OLDs that no bar has.

**Only tested,** since the proofs stop there:
- Finding the chart in a bug report, reading a number and its unit, and how wide text is on a screen.
- Reading the legend's lines, which includes finding where a label ends and telling a name from a list,
  a comment or a damaged row of bars, and passing that legend and the chart's bars on to be named and
  compared.
- Which characters are printable, and which comments get a warning or are rejected.
- That a whole chart that's well drawn is accepted, that any other kind of wrong line is rejected,
  and the place and wording of each rejection and warning.
- Splitting PATH into names, reading AMOUNT, refusing a second one of either, the size of each unit,
  and handing the right charts and divisors to the report and the limit.
- Reading `OLD = NEW`, renaming the first chart alone, and that the order of the renames changes
  nothing else that's printed.
- That repeating a capture end to end changes no resolved path's average, nor the average total.
- Laying out and printing the figures and paths, the shares, the changes of idle and the total, the
  order of ties and the exit codes.

The tests draw generated runs as charts, in varied units, cell widths and placings of the brackets, and
check the printed reports against what happened in them. They draw wrong bars in those charts, which
have to be rejected at that bar, clip known names in generated ways, and paste a chart into generated
bug reports, with a row outside its block or commented out. They compare captures whose names are
clipped, and check each printed range against the true change. A damaged chart has to be read or
rejected just as a slow, separate reader says. Averages, their order and a limit's exit code are checked
against generated runs too, and renames against charts that are redrawn in the new names. Scripts run
charts of 200,000 slices, with half of them unresolved, with 10,000 renames or with the largest readings
and slices, and of 500,000 bars.

Other tests read back generated legend lines, put each invisible character in each place of a chart, and
check `--per` against every path that a generated chart's calls may have.

**Checked at run time:** overflow, indexes and what each function requires of its caller, where they
aren't proved. The proofs are about runs that finish, so they don't rule out a panic.
