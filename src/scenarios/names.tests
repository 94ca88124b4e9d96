// Runs the command on charts whose labels need a legend.
import server/scenarios { CommandResult, run_command }
import ../testing/tool { printed, run_compare, with_tool }

const ambiguous: Str = """
  slice: 1 s
  uA | 1  | 2  | 5  |
     [b~ ][b~ ][ble]
  legend:
  ble
  buzz
  """

test "bars with an ambiguous name are ranked separately, with a warning" with scenarios {
  with_tool(() => {
    expect run_command("rank -", input: ambiguous) == CommandResult {
      stdout: printed([
        "own µC   share  with callees  calls  routine",
        "     5   62.5%             5      1  ble",
        "     2   25.0%             2      1  b~ (unresolved at 3:9)",
        "     1   12.5%             1      1  b~ (unresolved at 3:4)",
        "     0    0.0%                       (idle)",
        "     8  100.0%                       (total)",
      ]),
      stderr: `wakeups: standard input:3:4: warning: "b~" could be "ble" or "buzz", `
        + "so each such bar is counted by itself\n",
    }
  })
}

test "a destructor's bars are added together, and those of a doubtful label aren't" with scenarios {
  drawn = printed([
    "slice: 1 ms",
    "mA |      1      |      2      |      4      |      8      |      16     |      19     |",
    "   [~Face       ][~Face       ][~sync       ][ble_sync    ][ble_s~      ][ble_sc~     ]",
    "legend:",
    "  ble_sync",
  ])
  doubts = [
    `3:32: warning: "~sync" could be "~sync" or "ble_sync"`,
    `3:60: warning: "ble_s~" could be "ble_sync" or "ble_sc~"`,
    `3:74: warning: "ble_sc~" fits no name in the legend`,
  ]
  warnings = doubts.map(doubt => {
    "wakeups: standard input:{doubt}, so each such bar is counted by itself\n"
  })

  with_tool(() => {
    expect run_command("rank -", input: drawn) == CommandResult {
      stdout: printed([
        "own µC   share  with callees  calls  routine",
        "    19   38.0%            19      1  ble_sc~ (unresolved at 3:74)",
        "    16   32.0%            16      1  ble_s~ (unresolved at 3:60)",
        "     8   16.0%             8      1  ble_sync",
        "     4    8.0%             4      1  ~sync (unresolved at 3:32)",
        "     3    6.0%             3      2  ~Face",
        "     0    0.0%                       (idle)",
        "    50  100.0%                       (total)",
      ]),
      stderr: warnings.join(""),
    }
  })
}

test "a label is ambiguous if it also fits a name with an = inside its brackets" with scenarios {
  drawn = printed([
    "slice: 1 ms",
    "mA |      1      |      9      |",
    "   [poll<~      ][poll<~      ]",
    "legend:",
    "  poll<Timer>",
    "  poll<dyn Future<Output = u8>>",
  ])
  with_tool(() => {
    expect run_command("rank -", input: drawn) == CommandResult {
      stdout: printed([
        "own µC   share  with callees  calls  routine",
        "     9   90.0%             9      1  poll<~ (unresolved at 3:18)",
        "     1   10.0%             1      1  poll<~ (unresolved at 3:4)",
        "     0    0.0%                       (idle)",
        "    10  100.0%                       (total)",
      ]),
      stderr: `wakeups: standard input:3:4: warning: "poll<~" could be "poll<Timer>" or `
        + "\"poll<dyn Future<Output = u8>>\", so each such bar is counted by itself\n",
    }
  })
}

test "an = inside brackets is part of a name, unless it follows that name clipped" with scenarios {
  drawn = printed([
    "slice: 1 ms",
    "mA |      4      |      3      |      2      |      1      |",
    "   […>>         ][draw(~      ][poll<~      ][f<~         ]",
    "legend:",
    "  poll<dyn Future<Output = u8>>",
    "  draw(int x = 0)",
    "  poll<~ = poll<Timer>",
    "  f<~ = f<fn() -> u8>",
  ])
  with_tool(() => {
    expect run_command("rank -", input: drawn) == CommandResult {
      stdout: printed([
        "own µC   share  with callees  calls  routine",
        "     4   40.0%             4      1  poll<dyn Future<Output = u8>>",
        "     3   30.0%             3      1  draw(int x = 0)",
        "     2   20.0%             2      1  poll<Timer>",
        "     1   10.0%             1      1  f<fn() -> u8>",
        "     0    0.0%                       (idle)",
        "    10  100.0%                       (total)",
      ]),
    }
  })
}

test "two charts that number their routines differently show no change" with scenarios {
  first = printed([
    "slice: 1 ms",
    "mA |      1      |      9      |",
    "   [#1          ][#2          ]",
    "legend:",
    "  #1 = ble_sync",
    "  #2 = ble_scan",
    "  # 1 = old, unused",
  ])
  second = printed([
    "slice: 1 ms",
    "mA |      1      |      9      |",
    "   [#2          ][#1          ]",
    "legend:",
    "  #1  = ble_scan",
    "  #2  = ble_sync",
    "  #10 = spi_write",
    "  #hr = old, unused",
  ])
  with_tool(() => {
    expect run_compare("", first, second) == CommandResult {
      stdout: printed([
        "before µC  after µC  change  call path",
        "        1         1       0  ble_sync",
        "        9         9       0  ble_scan",
        "        0         0       0  (idle)",
        "       10        10       0  (total)",
      ]),
    }
  })
}

test "a label that starts with # only gets a name if it's numbered, in the legend" with scenarios {
  drawn = printed([
    "#1 = gps_fix",
    "slice: 1 ms",
    "mA |      1      |      2      |      3      |      4      |",
    "   [#1          ][#2          ][#hr         ][d(x = 0)    ]",
    "legend:",
    "  #2 = ble_sync",
    "  #2 = ble_scan",
    "  #hr = heart_rate",
    "  d(x = 0) = draw(int x = 0)",
  ])
  with_tool(() => {
    expect run_command("rank -", input: drawn) == CommandResult {
      stdout: printed([
        "own µC   share  with callees  calls  routine",
        "     4   40.0%             4      1  draw(int x = 0)",
        "     3   30.0%             3      1  #hr",
        "     2   20.0%             2      1  #2 (unresolved at 4:18)",
        "     1   10.0%             1      1  #1",
        "     0    0.0%                       (idle)",
        "    10  100.0%                       (total)",
      ]),
      stderr: `wakeups: standard input:4:18: warning: "#2" could be "ble_sync" or "ble_scan", `
        + "so each such bar is counted by itself\n",
    }
  })
}
