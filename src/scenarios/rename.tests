// Runs compare with --rename. How that affects --per is in per.tests.
import random
import server/scenarios { CommandResult, run_command }
import ../testing/drawing { Label, Plan, play }
import ../testing/samples { doubtful_sync, radio_sync, straddling }
import ../testing/tables { cells, figure }
import ../testing/tool { printed, run_compare, with_tool }

const wrist_raise: Str = """
  slice: 1 ms
  mA |     3     |     11    |     7     |     1     |
     [on_wrist_raise                    ]
                 [ble_sync  ][draw_face ]
  """

const wake: Str = """
  slice: 1 ms
  mA |     3     |     15    |     6     |     1     |
     [on_wake                           ]
                 [ble_sync  ][draw_face ]
  """

test "a renamed routine's paths are matched, under its new name" with scenarios {
  with_tool(() => {
    expect run_compare("--rename 'on_wrist_raise = on_wake'", wrist_raise, wake) == CommandResult {
      stdout: printed([
        "before µC  after µC  change  call path",
        "       11        15      +4  on_wake > ble_sync",
        "        7         6      -1  on_wake > draw_face",
        "        3         3       0  on_wake",
        "        1         1       0  (idle)",
        "       22        25      +3  (total)",
      ]),
    }
  })
}

test "a rename applies to expanded names, at any depth" with scenarios {
  first = printed([
    "slice: 1 ms",
    "mA |     2     |     9     |     4     |     1     |",
    "   [d                     ][spi_write~][operator==]",
    "               [spi_w~    ]",
    "legend:",
    "  spi_write_block",
    "  d = -[Face draw]",
  ])
  second = printed([
    "slice: 1 ms",
    "mA |     2     |     6     |     6     |     2     |",
    "   [d                     ][bus_put   ][equals    ]",
    "               [bus_put   ]",
    "legend:",
    "  d = -[Dial draw]",
  ])
  options = "--rename 'spi_write_block = bus_put' --rename '-[Face draw] = -[Dial draw]' "
    + "--rename ' operator==  = equals'"
  with_tool(() => {
    expect run_compare(options, first, second) == CommandResult {
      stdout: printed([
        "before µC  after µC  change  call path",
        "        9         6      -3  -[Dial draw] > bus_put",
        "        4         6      +2  bus_put",
        "        1         2      +1  equals",
        "        2         2       0  -[Dial draw]",
        "        0         0       0  (idle)",
        "       16        16       0  (total)",
      ]),
    }
  })
}

test "two renames can swap names" with scenarios {
  first = printed([
    "slice: 1 ms",
    "mA |     1     |     20    |     5     |",
    "   [main                              ]",
    "               [rx        ][tx        ]",
  ])
  second = printed([
    "slice: 1 ms",
    "mA |     1     |     22    |     4     |",
    "   [main                              ]",
    "               [tx        ][rx        ]",
  ])
  with_tool(() => {
    expect run_compare("--rename 'rx = tx' --rename 'tx = rx'", first, second) == CommandResult {
      stdout: printed([
        "before µC  after µC  change  call path",
        "       20        22      +2  main > tx",
        "        5         4      -1  main > rx",
        "        1         1       0  main",
        "        0         0       0  (idle)",
        "       26        27      +1  (total)",
      ]),
    }
  })
}

test "a rename can join two routines, but only in the first chart" with scenarios {
  first = printed([
    "slice: 1 ms",
    "mA |     2     |     5     |     3     |     7     |",
    "   [poll_fast             ][poll                  ]",
    "               [i2c       ]            [i2c       ]",
  ])
  second = printed([
    "slice: 1 ms",
    "mA |     4     |     10    |     6     |",
    "   [poll                  ][poll_fast ]",
    "               [i2c       ]",
  ])
  with_tool(() => {
    expect run_compare("--rename 'poll_fast = poll'", first, second) == CommandResult {
      stdout: printed([
        "before µC  after µC  change  call path",
        "        -         6      +6  poll_fast",
        "       12        10      -2  poll > i2c",
        "        5         4      -1  poll",
        "        0         0       0  (idle)",
        "       17        20      +3  (total)",
      ]),
      stderr: "wakeups: warning: the charts last 4 ms and 3 ms. "
        + "Use --average to compare their average currents\n",
    }
  })
}

test "renames keep each side's total, and their order changes nothing" (
  a: Plan,
  b: Plan,
  pairs: List<(Label, Label)>,
  seed: u64,
) with scenarios {
  (first, second) = (play(a), play(b))
  new_names = Map
    .of(pairs, pair => (Text(pair.0.routine), Text(pair.1.routine)))
    .filter((old_name, new_name) => old_name != "" and new_name != "")
  options = new_names.map((old_name, new_name) => "--rename '{old_name} = {new_name}'")
  var shuffled = copy options, rng = random.new(seed)
  rng.shuffle(edit shuffled)
  with_tool(() => {
    ran = run_compare(options.join(" "), first.chart(), second.chart())
    expect run_compare(shuffled.join(" "), first.chart(), second.chart()) == ran
    for side, drawn in [first, second] {
      var charges = cells(ran.stdout).map(row => figure(row[side]) else 0)
      total = drawn.samples.sum(sample => sample.charge)
      printed_total = charges.pop()
      expect printed_total == total and charges.sum() == total
    }
  })
}

test "an unresolved bar that may be OLD widens the range of NEW, and not of OLD" with scenarios {
  with_tool(() => {
    first = doubtful_sync + each("", "\nble~ = ble_sync\nble~ = ble_scan")
    expect run_compare("--rename 'ble_sync = radio_sync'", first, radio_sync) == CommandResult {
      stdout: printed([
        "before µC  after µC  change  call path",
        "        -         5      +5  ble_sync",
        "       10        40  0..+30  radio_sync",
        "       30         -       ?  ble~ (unresolved at 3:16)",
        "        0         0       0  (idle)",
        "       40        45      +5  (total)",
      ]),
      stderr: run_compare("", first, radio_sync).stderr,
    }
  })
}

test "a renamed callee's range takes in an unresolved bar beside it" with scenarios {
  first = printed([
    "slice: 1 ms",
    "mA |      1      |      10     |      30     |",
    "   [main                                    ]",
    "                 [ble_sync    ][ble~        ]",
    "legend:",
    "  ble_sync",
    "  ble_scan",
  ])
  second = printed([
    "slice: 1 ms",
    "mA |      1      |      35     |      5      |",
    "   [main                                    ]",
    "                 [radio_sync  ][ble_sync    ]",
  ])
  with_tool(() => {
    expect run_compare("--rename 'ble_sync = radio_sync'", first, second) == CommandResult {
      stdout: printed([
        "before µC  after µC   change  call path",
        "        -         5       +5  main > ble_sync",
        "       10        35  -5..+25  main > radio_sync",
        "        1         1        0  main",
        "       30         -        ?  main > ble~ (unresolved at 4:32)",
        "        0         0        0  (idle)",
        "       41        41        0  (total)",
      ]),
      stderr: `wakeups: a:4:32: warning: "ble~" could be "ble_sync" or "ble_scan", `
        + "so each such bar is counted by itself\n",
    }
  })
}

test "a bar stays unresolved, even if its label or all its meanings get one name" with scenarios {
  options = "--rename 'ble~ = radio_sync' --rename 'ble_sync = radio_sync' "
    + "--rename 'ble_scan = radio_sync'"
  with_tool(() => {
    ran = run_compare(options, doubtful_sync, radio_sync)
    expect cells(ran.stdout)[1..3]
      == [["10", "40", "0..+30", "radio_sync"], ["30", "-", "?", "ble~ (unresolved at 3:16)"]]
    expect ran.stderr.lines()[1..] == [
      `wakeups: a: warning: --rename found no bar named "ble_scan"`,
      `wakeups: a: warning: --rename found no bar named "ble~"`,
    ]
  })
}

test "a rename of a name that no bar has gets a warning" with scenarios {
  options = "--average --rename 'on_wrist_raise = on_wake' --rename 'gps_fix = gnss_fix'"
  with_tool(() => {
    expect run_compare(options, wrist_raise, wake) == CommandResult {
      stdout: printed([
        "Average over 4 ms and 4 ms",
        "before µA  after µA     change  call path",
        " 2750.000  3750.000  +1000.000  on_wake > ble_sync",
        " 1750.000  1500.000   -250.000  on_wake > draw_face",
        "  750.000   750.000      0.000  on_wake",
        "  250.000   250.000      0.000  (idle)",
        " 5500.000  6250.000   +750.000  (total)",
      ]),
      stderr: printed([`wakeups: a: warning: --rename found no bar named "gps_fix"`]),
    }
  })
}

test "a wrong rename exits with 2, before any chart is read" with scenarios {
  (values, message) = each(
    ("on_wrist_raise=on_wake", `"on_wrist_raise=on_wake" needs exactly one " = ", with its spaces`),
    ("'ble_sync = radio_sync' --rename 'ble_sync = bt_sync'", `"ble_sync" is renamed twice`),
    ("'a = '", `"a = " needs a name on each side of the =`),
    ("'a = \u{1b}[31mb'", "a name can't hold a control character"),
  )
  with_tool(() => {
    expect run_compare("--rename {values}", each(wrist_raise, straddling), wake)
      == CommandResult { exit_code: 2, stderr: "wakeups: --rename: {message}\n" }
  })
}

test "a rename with an invisible character exits with 2" with scenarios {
  drawn =
    printed(["slice: 1 ms", "mA |      1      |      9      |", "   [tick        ][draw        ]"])
  with_tool(() => {
    expect run_compare("--rename 'tick = \u{200b}on_tick'", drawn, drawn) == CommandResult {
      exit_code: 2,
      stderr: "wakeups: --rename: a name can't hold an invisible character\n",
    }
  })
}

test "only compare takes --rename" with scenarios {
  with_tool(() => {
    ran = run_command("rank --rename 'a = b' before")
    expect ran.exit_code == 2 and ran.stdout == ""
    expect run_command("compare --help").stdout.contains("--rename 'OLD = NEW'")
  })
}
