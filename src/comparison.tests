// Compares charts where an unresolved bar may be one of the other paths.
import ./report

fn compared(before: [Str], after: [Str]) -> List<Text> {
  printed =
    report.comparison_table(compare(chart.read(before.join("\n")), chart.read(after.join("\n"))))
  printed.lines().map(line => Text(line))
}

test "a change that an unresolved bar may explain is a range" {
  before = [
    "slice: 1 ms",
    "mA |   2     |   30    |",
    "   [main               ]",
    "             [ble_scan ]",
    "legend:",
    "  ble_sync",
    "  ble_scan",
  ]
  after = [
    "slice: 1 ms",
    "mA |   2     |   30    |",
    "   [main               ]",
    "             [ble~     ]",
    "legend:",
    "  ble_sync",
    "  ble_scan",
  ]
  expect compared(before, after) == [
    "before µC  after µC  change  call path",
    "       30         -  -30..0  main > ble_scan",
    "        2         2       0  main",
    "        -        30       ?  main > ble~ (unresolved at 4:14)",
    "        0         0       0  (idle)",
    "       32        32       0  (total)",
  ]
}

test "a range takes in both charts' unresolved paths, and is ordered by its least size" {
  before = [
    "slice: 1 ms",
    "mA |    1    |   10    |   20    |   4.5   |    3    |    7    |",
    "   [tick                                             ][ble_scan]",
    "             [ble_sync           ][ble~    ][draw    ]",
    "                       [spi      ]",
    "legend:",
    "  ble_sync",
    "  ble_scan",
  ]
  after = [
    "slice: 1 ms",
    "mA |    1    |   40    |    2    |   18    |    9    |    7    |",
    "   [tick                                             ][ble_scan]",
    "             [ble_sync ][ble_s~            ][draw    ]",
    "                                  [spi     ]",
    "legend:",
    "  ble_sync",
    "  ble_scan",
  ]
  expect compared(before, after) == [
    "before µC  after µC        change  call path",
    "     10.0      40.0  +25.5..+32.0  tick > ble_sync",
    "      3.0       9.0          +6.0  tick > draw",
    "     20.0         -   -20.0..-2.0  tick > ble_sync > spi",
    "      1.0       1.0           0.0  tick",
    "      7.0       7.0           0.0  ble_scan",
    "        -      18.0             ?  tick > ble_s~ (unresolved at 4:25) > spi",
    "      4.5         -             ?  tick > ble~ (unresolved at 4:35)",
    "        -       2.0             ?  tick > ble_s~ (unresolved at 4:25)",
    "      0.0       0.0           0.0  (idle)",
    "     45.5      77.0         +31.5  (total)",
  ]
}

test "a bar may be a name from the other chart, or only the meanings of its = lines" {
  before = [
    "slice: 1 ms",
    "mA |    5    |    8    |    6    |    3    |",
    "   [gps_fix ][heart   ][hr_init ][draw     ]",
  ]
  after = [
    "slice: 1 ms",
    "mA |    4    |    9    |    0    |    3    |",
    "   [gps~    ][hr      ][hr_i~   ][draw     ]",
    "legend:",
    "  hr = heart",
    "  hr = haptic",
  ]
  expect compared(before, after) == [
    "before µC  after µC  change  call path",
    "        6         -      -6  hr_init",
    "        5         -  -5..-1  gps_fix",
    "        8         -  -8..+1  heart",
    "        3         3       0  draw",
    "        -         9       ?  hr (unresolved at 3:14)",
    "        -         4       ?  gps~ (unresolved at 3:4)",
    "        -         0       ?  hr_i~ (unresolved at 3:24)",
    "        0         0       0  (idle)",
    "       22        16      -6  (total)",
  ]
}

test "ranges of the same sizes stay in the order that they're read" {
  top = "slice: 1 s\nuA| 1  | 2  | 4  | 3  |"
  expect compared([top, "  [a1 ][b1 ]     [b~ ]"], [top, "  [a1 ][b1 ]     [a~ ]"])[1..3]
    == ["        1         1   0..+3  a1", "        2         2   -3..0  b1"]
}

test "an unresolved destructor may be itself, and the other chart's = lines don't narrow a label" {
  top = "slice: 1 s\nuA| 1  | 2  |"
  before = [top, "  [~a ][bx ]", "legend:", "~a = ~a", "b~ = by"]
  expect compared(before, [top, "  [~a ][b~ ]", "legend:", "za"])[1..3]
    == ["        2         -   -2..0  bx", "        1         -   -1..0  ~a"]
}
