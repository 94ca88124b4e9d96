# Reviews

## 2027-01-07, at 7e62c07

**No bug found.**

### What was tried
- 12,000 generated runs of `rank` and `compare`, against a separate model of README.md and NOTES.md
  that uses exact fractions. They mixed clipped, wide and destructor names, `=` lines, ties and huge
  figures with `--rename`, `--average`, `--per`, and limits within 10^-20 of the rise. Every figure,
  range, order and exit code agreed.
- A chart cut short at each byte, and 8,000 damaged ones. None panicked, and none that was rejected
  printed a report.
- By hand: a byte order mark, other line endings and encodings, odd spaces, the same chart twice, a
  report quoted or nested in another, names that hold ` > `, and odd values for each option. Also a
  link, a pipe, a report piped back in, and output that's closed or full.
- Up to 200,000 slices, 100,000 names in the legend or 5,000 rows of bars. The slowest took 2.1 s, and
  the largest 421 MB.

### Gaps for the owner to decide
Each of 1 to 7 exits 0 with no warning. README.md or NOTES.md gives the rule behind 1 to 6 and 8, and
earlier tickets accepted most of them. They're here because they can still mislead someone.

1. **A name that's clipped at its start with `~` passes for a destructor.** With no legend, one chart
   has `[ble_init]` at 1 µC and `[spi_init]` at 2 µC. The other is the same, but both read `[~_init]`.
   `compare` merges those two as a new routine at +3, and shows savings of -1 and -2 that never
   happened. With `…_init` it warns, and prints `-1..+2` and `-2..+1`.
2. **An incomplete legend is trusted, even against other evidence.** The first chart has `[ble_scan]`.
   The second draws that bar as `[ble_s~]`, and lists only `ble_sync`. `compare` shows `ble_scan` as
   gone and `ble_sync` as new, with no range. Likewise `[hr~]` is added to `hr_init` beside a bar
   `[hr_mon]` that has an `=` line, and a real `[operator~]` is added to a listed `operator+`.
3. **Some lists and remarks in the legend are taken for one name.** Two `[ble_s~]` bars are merged
   under `ble_sync/ble_scan`, `ble_sync、ble_scan` or `ble_s~ = ble_sync or ble_scan`. With the lines
   `ble_sync` and `(ble_scan, ble_send)`, `[ble_s~]` is added to `ble_sync`. And `hr = heart # sensor`
   ranks `[hr]` as `heart # sensor`, apart from `[heart]`.
4. **Bars are dropped if they're shifted.** A row in a second code block that's indented differently
   from the first, or one outside the block with `<- here` after it, leaves its charge with the caller.
   A row that's commented out by putting `# ` before it is shifted too, so it gets no warning, and its
   callees move up a level.
5. **Names outside the code block are dropped** unless a line there is just `legend:`. If the block
   lists `ble_sync`, and `legend: ble_scan` follows it, `[ble_s~]` is added to `ble_sync`.
6. **A call that's cut off can get a worse build past `--per tick --limit 0`.** A whole `tick` goes from
   10 to 12 µC, and the second capture ends halfway through another. The change is -1.000.
7. **A repeated `--limit` or `--per` keeps only the last,** which nothing documents. For a total that
   goes from 7 to 12 µC, `--limit 5% --limit 20` exits 0, and the other order exits 4.
8. **Ordinary text can get a good chart rejected,** though with a message. A Markdown table headed
   `A | B` elsewhere in the bug report counts as a second current row.

## 2027-01-07, a second review, at 05192b4

**Two bugs found.** The first gives a wrong answer with no warning.

### Bug 1: an ambiguous name is merged, if a name in the legend has ` = ` inside its brackets
Rust writes names that way. Run `rank` on this chart, whose legend is complete:

    slice: 1 ms
    mA |   1   |   9   |
       [poll<~ ][poll<~]
    legend:
      poll<Timer>
      poll<dyn Future<Output = u8>>

- **The right answer** is a warning, and two unresolved rows of 9 and 1 µC. `poll<~` fits both names,
  and SPEC.md says that an ambiguous clipped name is never merged. That's what it prints if the last
  line has `Output=u8`, or starts with `p = `. Rejecting the line would also do, by rule 6 of NOTES.md.
- **The program** exits 0 with no warning, and gives `poll<Timer>` 2 calls and all 10 µC. Compared with
  the same capture drawn with full names, it shows +9 for `poll<Timer>` and a saving of -9 that never
  happened, and `--per 'poll<Timer>' --limit 0` exits 4. A bar `[…>>]` is ranked as a routine `u8>>`.

### Bug 2: `--per` says that there's no call when there may be one, if a name in PATH holds ` > `
This one is minor, since the exit code is right. Run `rank --per 'f(set<set<int> > s)'` on:

    slice: 1 ms
    mA |   1   |
       [f(set~ ]
    legend:
    f(set<set<int> > s)
    f(set<int> s)

- **The right answer** is `3:4: this call may be …`, as it is for `--per 'f(set<int> s)'`. NOTES.md
  allows this very name in PATH, and its rule 6 and the ticket for `--per` both ask for the line.
- **The program** warns that the bar could be that name, and then says
  `no call has the path "f(set<set<int> > s)"`, with no line.

### What else was tried
- About 30 legend lines, most with C++ or Rust names, and `=` lines that are chained, reversed or at
  odds with the list. Also other clip marks, invisible and combining characters, and zero padding.
- Renames that meet `--per` or an operator's name, other kinds of Markdown block, odd file names, and
  a standard error that's closed or full.
- Random call trees of 200,000 slices, up to 16 deep, each drawn wide and narrow and then compared.
  The slowest took 6.4 s and 1.1 GB, for a report of 1.1 million rows.

### More gaps for the owner to decide
Each of these exits 0, and 9 to 14 give no warning.

9. **A label such as `#1` can't be given a name,** since `#1 = ble_sync` in the legend is a comment. If
   two charts of one capture number their routines differently, `compare` shows `#1` at +8 and `#2` at
   -8, though nothing changed.
10. **A name that's clipped with no mark, or another mark, is merged.** With `ble_sync` and `ble_scan`
    in the legend, two bars `[ble_s]` count as one routine. So do two of `ble_s>`, `ble_s.` or `ble_s⋯`.
11. **A character that can't be seen hides a name.** With a zero-width space before the legend's
    `ble_scan`, `[ble_s~]` is added to `ble_sync`. An `é` that's encoded in two ways does the same.
12. **A chart that's cut off after a `|` can pass `--average --limit 0`.** It's read as a short capture
    that's all idle.
13. **The wrong chart of a bug report can be read.** If a template's chart is hidden in `<!-- -->` and
    the real one is quoted with `> `, the hidden one is ranked.
14. **A bar named `(idle)` or `(total)` looks just like the comparison's own row** of that name.
15. **Very many similar names take more than a few seconds.** Comparing 200,000 slices with 100,000
    names made from 50 words, such as `ble_hal_read_frame_fast_run`, took 9 s when half of the bars were
    unresolved and clipped at the end, and 19 s when at both ends. A tenth of the latter took 0.4 s.
