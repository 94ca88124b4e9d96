# Reviews

## 2027-01-07, at 7e62c07

**No bug found.**

### What was tried
- 12,000 generated runs of `rank` and `compare`, against a separate model of README.md and NOTES.md
  that uses exact fractions. They mixed clipped, wide and destructor names, `=` lines, ties and huge
  figures with `--rename`, `--average`, `--per`, and limits within 10^-20 of the rise. Every figure,
  range, order and exit code agreed.
- A chart cut short at each byte, and 8,000 damaged ones. None panicked, and none that was rejected
  printed a report.
- By hand: a byte order mark, other line endings and encodings, odd spaces, the same chart twice, a
  report quoted or nested in another, names that hold ` > `, and odd values for each option. Also a
  link, a pipe, a report piped back in, and output that's closed or full.
- Up to 200,000 slices, 100,000 names in the legend or 5,000 rows of bars. The slowest took 2.1 s, and
  the largest 421 MB.

### Gaps for the owner to decide
Each of 1 to 7 exits 0 with no warning. README.md or NOTES.md gives the rule behind 1 to 6 and 8, and
earlier tickets accepted most of them. They're here because they can still mislead someone.

1. **A name that's clipped at its start with `~` passes for a destructor.** With no legend, one chart
   has `[ble_init]` at 1 µC and `[spi_init]` at 2 µC. The other is the same, but both read `[~_init]`.
   `compare` merges those two as a new routine at +3, and shows savings of -1 and -2 that never
   happened. With `…_init` it warns, and prints `-1..+2` and `-2..+1`.
2. **An incomplete legend is trusted, even against other evidence.** The first chart has `[ble_scan]`.
   The second draws that bar as `[ble_s~]`, and lists only `ble_sync`. `compare` shows `ble_scan` as
   gone and `ble_sync` as new, with no range. Likewise `[hr~]` is added to `hr_init` beside a bar
   `[hr_mon]` that has an `=` line, and a real `[operator~]` is added to a listed `operator+`.
3. **Some lists and remarks in the legend are taken for one name.** Two `[ble_s~]` bars are merged
   under `ble_sync/ble_scan`, `ble_sync、ble_scan` or `ble_s~ = ble_sync or ble_scan`. With the lines
   `ble_sync` and `(ble_scan, ble_send)`, `[ble_s~]` is added to `ble_sync`. And `hr = heart # sensor`
   ranks `[hr]` as `heart # sensor`, apart from `[heart]`.
4. **Bars are dropped if they're shifted.** A row in a second code block that's indented differently
   from the first, or one outside the block with `<- here` after it, leaves its charge with the caller.
   A row that's commented out by putting `# ` before it is shifted too, so it gets no warning, and its
   callees move up a level.
5. **Names outside the code block are dropped** unless a line there is just `legend:`. If the block
   lists `ble_sync`, and `legend: ble_scan` follows it, `[ble_s~]` is added to `ble_sync`.
6. **A call that's cut off can get a worse build past `--per tick --limit 0`.** A whole `tick` goes from
   10 to 12 µC, and the second capture ends halfway through another. The change is -1.000.
7. **A repeated `--limit` or `--per` keeps only the last,** which nothing documents. For a total that
   goes from 7 to 12 µC, `--limit 5% --limit 20` exits 0, and the other order exits 4.
8. **Ordinary text can get a good chart rejected,** though with a message. A Markdown table headed
   `A | B` elsewhere in the bug report counts as a second current row.
