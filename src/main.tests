// Runs the two commands, and checks their output, exit codes and command lines. Each option and
// each kind of input has its own tests in scenarios/.
import server/scenarios { CommandResult, run_command, start_command, write_file }
import ./testing/samples { before, straddling }
import ./testing/tool { printed, with_tool }

test "rank prints a table, from a file or from standard input" with scenarios {
  expected = printed([
    "own µC   share  with callees  calls  routine",
    "   340   54.7%           340      2  spi_write",
    "   115   18.5%           263      1  ble_sync",
    "    92   14.8%           621      1  on_wrist_raise",
    "    74   11.9%           266      1  draw_face",
    "     1    0.2%                       (idle)",
    "   622  100.0%                       (total)",
  ])
  with_tool(() => {
    expect run_command(each("rank before", "rank -"), input: before)
      == CommandResult { stdout: expected }
  })
}

test "compare lists the largest changes first, and what it can't match last" with scenarios {
  with_tool(() => {
    expect run_command(each("compare before after", "compare - after"), input: before)
      == CommandResult {
        stdout: printed([
          "before µC  after µC   change  call path",
          "      148       294     +146  on_wrist_raise > ble_sync > spi_write",
          "      192        81     -111  on_wrist_raise > draw_face > spi_write",
          "       92        61      -31  on_wrist_raise",
          "      115       120  +5..+70  on_wrist_raise > ble_sync",
          "       74        74        0  on_wrist_raise > draw_face",
          "        -        65        ?  on_wrist_raise > ble~ (unresolved at 5:53)",
          "        1         1        0  (idle)",
          "      622       696      +74  (total)",
        ]),
        stderr: `wakeups: after:5:53: warning: "ble~" could be "ble_sync" or "ble_scan", `
          + "so each such bar is counted by itself\n",
      }
  })
}

test "charts with different units and slices are compared by charge" with scenarios {
  with_tool(() => {
    write_file("a", "slice: 1 s\nuA| 3 | 1 |\n  [x ][y ]")
    write_file("b", "slice: 500 ms\nmA|0.006|0.0005|\n  [x   ][z     ]")
    expect run_command("compare a b") == CommandResult {
      stdout: printed([
        "before µC  after µC  change  call path",
        "     1.00         -   -1.00  y",
        "        -      0.25   +0.25  z",
        "     3.00      3.00    0.00  x",
        "     0.00      0.00    0.00  (idle)",
        "     4.00      3.25   -0.75  (total)",
      ]),
      stderr: "wakeups: warning: the charts last 2000 ms and 1000 ms. "
        + "Use --average to compare their average currents\n",
    }
  })
}

test "a rejected chart exits with 1, and prints no report" with scenarios {
  with_tool(() => {
    expect run_command("rank -", input: straddling) == CommandResult {
      exit_code: 1,
      stderr: printed([`wakeups: standard input:4:4: "c" straddles two callers, "a" and "b"`]),
    }

    expect run_command("rank -", input: [0xff]) == CommandResult {
      exit_code: 1,
      stderr: "wakeups: standard input: the chart isn't UTF-8 text\n",
    }
  })
}

test "a bar that straddles two callers is rejected" with scenarios {
  drawn = printed([
    "slice: 1 ms",
    "mA |      1      |      9      |",
    "   [sync        ][draw        ]",
    "   [spi                       ]",
  ])
  with_tool(() => {
    expect run_command("rank -", input: drawn) == CommandResult {
      exit_code: 1,
      stderr: printed([
        `wakeups: standard input:4:4: "spi" straddles two callers, "sync" and "draw"`,
      ]),
    }
  })
}

test "compare prints nothing unless it has two good charts" with scenarios {
  with_tool(() => {
    expect run_command(each("compare before -", "compare - before"), input: straddling)
      == CommandResult {
        exit_code: 1,
        stderr: printed([`wakeups: standard input:4:4: "c" straddles two callers, "a" and "b"`]),
      }

    expect run_command("compare - -", input: before) == CommandResult {
      exit_code: 2,
      stderr: "wakeups: only one chart can come from standard input\n",
    }
  })
}

test "a missing file or a wrong command line exits with 2" with scenarios {
  with_tool(() => {
    expect run_command("rank x")
      == CommandResult { exit_code: 2, stderr: "wakeups: x: no such file or folder\n" }
    expect run_command(each("", "rank", "rank before before", "draw before")).exit_code == 2
    expect run_command("--help").stdout.contains("usage")
  })
}

test "--average and --per can't both be given" with scenarios {
  with_tool(() => {
    ran = run_command("{each("rank", "compare after")} before --average --per on_wrist_raise")
    expect ran.exit_code == 2 and ran.stdout == ""
    expect ran.stderr.contains("--average and --per can't be used together")
  })
}

test "a second --limit or --per exits with 2, even with the same value" with scenarios {
  (command, option) = each(
    ("compare --limit 5% --limit 20 a b", "--limit"),
    ("compare --limit 20 --limit 5% a b", "--limit"),
    ("compare --limit=20 a b --limit 20", "--limit"),
    ("compare --per draw --limit 0 --per tick a b", "--per"),
    ("rank --per draw --per tick a", "--per"),
    ("rank --per tick a --per=tick", "--per"),
  )
  with_tool(() => {
    write_file(
      "a",
      "slice: 1 ms\nmA |      3      |      4      |\n   [tick        ][draw        ]",
    )
    write_file(
      "b",
      "slice: 1 ms\nmA |      3      |      9      |\n   [tick        ][draw        ]",
    )
    expect run_command(command)
      == CommandResult { exit_code: 2, stderr: "wakeups: {option} was given twice (see --help)\n" }
  })
}

test "a second --average changes nothing" with scenarios {
  command = each("rank before --average", "compare before after --average")
  with_tool(() => {
    twice = run_command("{command} --average")
    expect twice.exit_code == 0 and twice == run_command(command)
  })
}

test "a reader that goes away ends the tool with 141" with scenarios {
  with_tool(() => {
    process = start_command("rank before")
    process.close_output()
    expect process.wait_for_exit(1m) == 141
  })
}
