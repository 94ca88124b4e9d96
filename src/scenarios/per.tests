// Runs both commands with --per.
import server/scenarios { CommandResult, run_command, write_file }
import ../testing/samples { ble_legend, doubtful_sync, one_tick, radio_sync }
import ../testing/tables { cells }
import ../testing/tool { printed, run_compare, with_tool }

const doubtful_set: Str = """
  slice: 1 ms
  mA |      1      |
     [f(set~      ]
  legend:
    f(set<set<int> > s)
    f(set<int> s)
  """

fn unknown_count(place: Str, path: Str) -> Text {
  "wakeups: {place}: this call may be \"{path}\", so the number of those is unknown"
}

test "compare --per gives one call's cost, under whole paths" with scenarios {
  first = printed([
    "slice: 1 ms",
    "mA |    2    |    6    |    1    |    2    |    6    |    50   |",
    "   [main                                            ][tick    ]",
    "   [tick              ]          [tick              ]",
    "             [spi     ]                    [spi     ]",
  ])
  second = printed([
    "slice: 1 ms",
    "mA |    2    |    12   |    1    |    2    |    12   |    2    |    90   |",
    "   [main                                                      ]",
    "   [tick              ][draw    ][tick              ][tick    ]",
    "             [spi     ][spi     ]          [spi     ]",
  ])
  with_tool(() => {
    expect run_compare("--per 'main > tick' {each("", "--limit 25%", "--limit 2")}", first, second)
      == CommandResult {
        stdout: printed([
          "Average over 2 calls and 3 calls",
          "before µC/call  after µC/call  change  call path",
          "         6.000          8.000  +2.000  main > tick > spi",
          "         2.000          2.000   0.000  main > tick",
          "         8.000         10.000  +2.000  (total)",
        ]),
      }
  })
}

test "rank --per resolves names and gives warnings from the whole chart" with scenarios {
  drawn = printed([
    "slice: 1 ms",
    "mA |    1    |    8    |    3    |    4    |    2    |    30   |    7    |",
    "   [main                                                                ]",
    "   [tick                        ][tick              ][ble_scan][ble_sync]",
    "             [ble_sync][tick    ][ble_s~  ]",
    "legend:",
    "  ble_sync",
  ])
  with_tool(() => {
    warning = `wakeups: standard input:5:34: warning: "ble_s~" could be "ble_sync" or "ble_scan", `
      + "so each such bar is counted by itself\n"
    expect run_command("rank --per 'main > tick' -", input: drawn) == CommandResult {
      stdout: printed([
        "Average over 2 calls",
        "own µC/call   share  with callees  calls  routine",
        "      4.000   44.4%         4.000      1  ble_sync",
        "      3.000   33.3%         9.000      3  tick",
        "      2.000   22.2%         2.000      1  ble_s~ (unresolved at 5:34)",
        "      9.000  100.0%                       (total)",
      ]),
      stderr: warning,
    }

    once = run_command("rank --per 'main > ble_scan' -", input: drawn)
    expect once.stdout.starts_with("Average over 1 call\n") and once.stderr == warning
  })
}

test "--per names the chart that has no such call" with scenarios {
  with_tool(() => {
    expect run_command(
      each("compare --per tick - before", "compare --per tick before -"),
      input: one_tick,
    ) == CommandResult { exit_code: 1, stderr: "wakeups: before: no call has the path \"tick\"\n" }
  })
}

test "--per rejects a chart where an unresolved path may be the one asked for" with scenarios {
  drawn = printed([
    "slice: 1 ms",
    "mA |    30   |    2    |    9    |",
    "   [main                        ]",
    "   [ble_scan]          [ble~    ]",
    ble_legend,
  ])
  with_tool(() => {
    write_file("chart.txt", drawn)
    ran = run_command("rank --per 'main > ble_scan' chart.txt")
    expect ran.exit_code == 1 and ran.stdout == ""
    expect ran.stderr.lines()[1]
      == `wakeups: chart.txt:4:24: this call may be "main > ble_scan", `
        + "so the number of those is unknown"
  })
}

test "--per takes a name that starts with a dash, or holds the separator" with scenarios {
  name = each("-[Face draw]", "f(set<set<int> > s)")
  drawn = "slice: 1 s\nuA| 1 |\n  [k ]\n  [g ]\nlegend:\nk = {name}"
  with_tool(() => {
    ran = run_compare("--per '{name}{each("", " > g")}'", drawn, drawn)
    expect cells(ran.stdout).has(["1.000", "1.000", "0.000", "{name} > g"])
  })
}

test "--per means the deepest of the paths that are written alike" with scenarios {
  drawn = printed([
    "slice: 1 ms",
    "mA |      7      |      1      |      3      |",
    "   [a > b       ][a                         ]",
    "                               [b           ]",
  ])
  with_tool(() => {
    expect run_command("rank --per 'a > b' -", input: drawn) == CommandResult {
      stdout: printed([
        "Average over 1 call",
        "own µC/call   share  with callees  calls  routine",
        "      3.000  100.0%         3.000      1  b",
        "      3.000  100.0%                       (total)",
      ]),
    }
  })
}

test "--per gives the place of a bar that may be a name with the separator" with scenarios {
  name = each("f(set<int> s)", "f(set<set<int> > s)")
  with_tool(() => {
    write_file("a", doubtful_set)
    write_file("b", "{doubtful_set}\nf(set~ = {name}")
    ran = run_command("{each("rank a", "compare a b", "compare b a")} --per '{name}'")
    expect ran.exit_code == 1 and ran.stdout == ""
    expect ran.stderr.lines()[1..] == [unknown_count("a:3:4", name)]
  })
}

test "--per gives the place of a bar that may be renamed to hold the separator" with scenarios {
  old_name = each("f(set<int> s)", "f(set<unlisted> s)")
  with_tool(() => {
    ran = run_compare("--rename '{old_name} = g > h' --per 'g > h'", doubtful_set, one_tick)
    expect ran.exit_code == 1 and ran.stdout == ""
    expect ran.stderr.lines()[2..] == [unknown_count("a:3:4", "g > h")]
  })
}

test "--per takes the new names, and --limit still applies" with scenarios {
  first = printed([
    "slice: 1 ms",
    "mA |     2     |     6     |     1     |     2     |     6     |",
    "   [main                                                      ]",
    "   [tick                  ]            [tick                  ]",
    "               [spi       ]                        [spi       ]",
  ])
  second = printed([
    "slice: 1 ms",
    "mA |     2     |     7     |     1     |",
    "   [main                              ]",
    "   [on_tick               ]",
    "               [spi       ]",
  ])
  options = "--rename 'tick = on_tick' --per 'main > on_tick' --limit 10%"
  with_tool(() => {
    expect run_compare(options, first, second) == CommandResult {
      stdout: printed([
        "Average over 2 calls and 1 call",
        "before µC/call  after µC/call  change  call path",
        "         6.000          7.000  +1.000  main > on_tick > spi",
        "         2.000          2.000   0.000  main > on_tick",
        "         8.000          9.000  +1.000  (total)",
      ]),
      exit_code: 4,
      stderr: "wakeups: the total rose by more than the limit of 10%\n",
    }
  })
}

test "--per can't count NEW if an unresolved bar may be OLD" with scenarios {
  with_tool(() => {
    per = "--per radio_sync"
    ran = run_compare("--rename 'ble_sync = radio_sync' {per}", doubtful_sync, radio_sync)
    expect ran.exit_code == 1 and ran.stdout == ""
    expect ran.stderr.lines()[1]
      == `wakeups: a:3:16: this call may be "radio_sync", so the number of those is unknown`
  })
}

test "--per counts a name that an unresolved bar can no longer have" with scenarios {
  first = doubtful_sync.replace("[ble_sync", "[bt_sync ")
  options = "--rename 'bt_sync = ble_sync' --rename 'ble_sync = bt_sync' --per ble_sync"
  with_tool(() => {
    expect cells(run_compare(options, first, radio_sync).stdout)[1]
      == ["10.000", "5.000", "-5.000", "ble_sync"]
  })
}
