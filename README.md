# wakeups

wakeups tells you which routines used a watch's battery. It reads a text chart, of the kind that's
pasted into a bug report, with a row of current readings and a bar beneath them for each call. It
charges each time slice to the deepest bar that's active in it, or else to idle. Then it ranks the
routines, or compares two charts.

## Ranking a chart

Build the program first:

    stet release -o out/wakeups

This chart is examples/before.txt. Time runs across, and each routine is drawn beneath its caller.

    # Wrist raise, firmware 4.1
    slice: 10 ms
    mA | 0.05 |  3.2 | 11.5 | 14.8 |  3.1 |  7.4 |  9.6 |  9.6 |  2.9 | 0.05 |
              [on_wrist_raise                                         ]
                     [ble_sy~     ]       [draw_face           ]
                            [spi_~]              [spi_write    ]
    legend:
      ble_sync
      ble_scan
      spi_write

`rank` sorts the routines by their own charge, in microcoulombs (3,600 µC is 1 µAh). The charge "with
callees" is that of every slice where the routine is active at all.

    $ out/wakeups rank examples/before.txt
    own µC   share  with callees  calls  routine
       340   54.7%           340      2  spi_write
       115   18.5%           263      1  ble_sync
        92   14.8%           621      1  on_wrist_raise
        74   11.9%           266      1  draw_face
         1    0.2%                       (idle)
       622  100.0%                       (total)

The text on a bar is its *label*. The label `ble_sy~` was clipped, and the legend expands it to
`ble_sync`. If a clipped label could be several routines, or fits no name in the legend, it's
*unresolved*. You then get a warning, and each such bar is counted by itself, under its line and column.

## Comparing two charts

`compare` lists each call path's own charge, with the largest change first.

    $ out/wakeups compare examples/before.txt examples/after.txt
    wakeups: examples/after.txt:5:53: warning: "ble~" could be "ble_sync" or "ble_scan", so each such bar is counted by itself
    before µC  after µC   change  call path
          148       294     +146  on_wrist_raise > ble_sync > spi_write
          192        81     -111  on_wrist_raise > draw_face > spi_write
           92        61      -31  on_wrist_raise
          115       120  +5..+70  on_wrist_raise > ble_sync
           74        74        0  on_wrist_raise > draw_face
            -        65        ?  on_wrist_raise > ble~ (unresolved at 5:53)
            1         1        0  (idle)
          622       696      +74  (total)

A `-` means that a chart doesn't have the path, and a `?` means that the path is unresolved, so it can't
be matched. A change is a range if an unresolved path may be part of it. Here `ble_sync` rose by 70 µC
if `ble~` is that routine, and otherwise by 5.

## Options

Both commands take one of these two options, which make captures of different lengths comparable.
`--average` divides each charge by its chart's duration, to give a current in µA. `--per PATH` gives the
cost of one call, and covers only the calls with that whole path and the bars beneath them:

    $ out/wakeups rank --per 'on_wrist_raise > draw_face' examples/before.txt
    Average over 1 call
    own µC/call   share  with callees  calls  routine
        192.000   72.2%       192.000      1  spi_write
         74.000   27.8%       266.000      1  draw_face
        266.000  100.0%                       (total)

If a routine was renamed between two captures, `compare --rename 'OLD = NEW'` gives it the new name in
the first chart, so that its paths still match. Give the option once for each such routine, with its
full names.

    $ out/wakeups compare --rename 'on_wrist_raise = on_wake' examples/before.txt examples/renamed.txt
    before µC  after µC  change  call path
          148       128     -20  on_wake > ble_sync > spi_write
           92        92       0  on_wake
          115       115       0  on_wake > ble_sync
           74        74       0  on_wake > draw_face
          192       192       0  on_wake > draw_face > spi_write
            1         1       0  (idle)
          622       602     -20  (total)

To fail a build, use `compare --limit AMOUNT`. It prints the whole report, and then exits with 4 if the
total rose by more than AMOUNT. That's a number in the report's unit, such as `20`, or a percentage of
the first chart's total:

    $ out/wakeups compare --average --limit 5% examples/before.txt examples/after.txt > /dev/null
    wakeups: examples/after.txt:5:53: warning: "ble~" could be "ble_sync" or "ble_scan", so each such bar is counted by itself
    wakeups: the total rose by more than the limit of 5%

The other exit codes are 1 if a chart is rejected, 2 for a wrong command line or a file that can't be
read, and 3 if the output couldn't be written.

## Writing a chart

- The line `slice: 10 ms` gives the length of every slice, in s, ms, us (or µs) or ns.
- The current row starts with A, mA, uA (or µA) or nA, and has one reading between each two `|`. Each
  cell is one slice, however wide it's drawn.
- A bar is `[label]`, padded with spaces. Its `[` stands beneath a `|` or just after one, and its `]`
  beneath a `|` or just before one. Below the top row, it has to lie within one bar of the row above.
- A clipped label has `~`, `…` or two or more dots where something was cut out.
- The line `legend:` is followed by one full name on each line. A line such as `hr = heart_rate`, with
  spaces around the `=`, says what one label means, so it can also settle an unresolved one.
- Blank lines are skipped, and so are comments, which start with `#`. But in the legend, a line such as
  `#1 = ble_sync` names a numbered label.

You can pass a whole bug report, if its one chart is in a Markdown code block between lines of three or
more backticks. A chart named `-` is read from standard input.

## What's proved, and what's only tested

These rules are proved for every input. The proofs trust the legend, and they're about runs that
finish, so they don't rule out a panic.

- In an accepted chart, each slice's charge is its reading times its length, and each bar becomes one
  call, in just the slices that it's drawn beneath.
- A bar that straddles two callers is rejected, and no report is printed if the reader rejects a chart.
- Each slice is charged once, to the deepest active bar or to idle, and the charges add up exactly to
  the total. Each row of a report has the figures of just its own calls, and the rows are in order.
- A clipped label is never expanded while it could be another of the legend's names, unless an `=` line
  says what it means. An unresolved bar is merged with nothing, and calls in two charts are matched
  just when their whole paths are the same.
- Whichever of their possible names the unresolved bars really have, each resolved path's true change
  lies within its range. That holds with averages and renames too.
- `--per` counts just the calls that have the path. It rejects a chart just when there's no such call,
  or an unresolved path may be one.
- `--limit` fails the run just when the exact total rose by more than the limit, and only once the whole
  report has been written.
- A rename gives each bar named OLD its NEW, whatever the order of the renames, and moves no charge.

The proofs stop short of these jobs, which are only tested:

- The reader finds the chart in a bug report, reads numbers, units and the legend's lines, measures
  columns, and decides which characters and comments to refuse. It accepts a well-drawn chart.
- The command reads its options, splits PATH into names, and hands the right legends, charts and
  divisors to the proved code.
- The report works out shares and the changes of idle and the total, breaks ties, and rounds and prints
  the figures. Messages have the right place and wording, and failures the right exit code.
- Repeating a capture end to end changes no resolved path's average, nor the average total.

The tests draw generated runs as charts, and check the reports against what happened in them. They also
check damaged charts against a slow, separate reader, and run charts of 200,000 slices and of 500,000
bars. To run the proofs and the tests:

    stet prove --thorough
    stet test --thorough --scripts

The tests of the whole command are in src/main.tests and src/scenarios/. The models and helpers that
tests share are in src/testing/, and NOTES.md has the program's finer rules.

## Known limits

**A bar can get the wrong name, with no warning.**
- If the legend leaves out a routine, its clipped bars may be expanded to another name.
- A name that's clipped with no mark, or with another mark such as `>`, counts as a full name.
- A label such as `~_init` counts as a C++ destructor unless it fits another known name, so its bars are
  added together even if they were clipped from different names.
- A remark after `label = name` can become part of the name, as in `hr = heart # sensor`. A list is also
  taken for one name if it's joined by `/` or `+`, or is beside an `=` with single spaces between its
  names.
- An invisible character among the digits of `#1 = ble_sync`, or in its ` = `, makes that line a
  comment, so the name is lost.
- Names are compared exactly, so case matters, and an `é` that's encoded in two ways makes two names.

**Some names can't be written as they are.**
- The legend can't hold a name with ` = ` inside a bracket that's never closed, and each `<` of a shift
  counts as a bracket. By itself, `f(int x = 1 << 2)` is silently read as the label `f(int x` and the
  name `1 << 2)`. With a label before it, the line is rejected. Write a simpler name, as in
  `f(~ = f(int)`, or draw the name in full on its bars and leave it out of the legend.
- A name that holds a clip mark, such as `operator~`, is taken as clipped. The legend can't list it, and
  it may be expanded to `operator+`. Give it another name, as in `operator~ = bit_not`.
- Bars named `(idle)`, `(total)` or `a > b` print just like the idle row, the total or a path.

**Part of a chart can be missed, or the wrong text read.**
- Names outside the chart's code block are ignored. So are bars there, unless they're alone on their
  line and line up with the current row. Such a row, or a line that's just `legend:`, is rejected.
- A chart in a `~~~` fence is rejected, and a chart whose code block is inside `<!-- -->` is still read.
- A chart that's cut off after a `|` is read as a short capture.
- A comment hides any text after U+2028 or another rare line break.

**The options have limits too.**
- `--per` counts a call that's cut off by the edge of a capture as a whole one, so the cost can look
  lower than it is.
- A clipped or misspelled NEW in `--rename` gets no warning.
- `--rename` needs exactly one ` = `, so it can't take a name such as `draw(int x = 0)`.

**Two kinds of large input are slow.**
- A chart with 100,000 similar names and many unresolved bars can take 20 seconds to compare.
- A PATH of 1,000 steps among 500,000 unresolved bars can take several seconds and gigabytes of memory.
