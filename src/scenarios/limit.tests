// Runs compare with --limit.
import server/scenarios { CommandResult, run_command }
import ../testing/samples { one_tick, straddling, two_ticks }
import ../testing/tool { printed, run_compare, with_tool }

test "a total that's over the limit exits with 4, after the whole report" with scenarios {
  with_tool(() => {
    unlimited = run_compare("", one_tick, two_ticks)
    expect run_compare("--limit 50%", one_tick, two_ticks) == CommandResult {
      exit_code: 4,
      stdout: unlimited.stdout,
      stderr: unlimited.stderr + "wakeups: the total rose by more than the limit of 50%\n",
    }

    expect run_compare("--limit 40", one_tick, two_ticks) == unlimited
  })
}

test "a rise that's too small to show keeps its sign, and is over a limit of 0" with scenarios {
  first = printed(["slice: 1 s", "nA |   500   |    0    |", "   [rtc     ]"])
  second = printed([
    "slice: 1 s",
    "nA |   500   |    0    |   499   |    2    |",
    "   [rtc     ]          [rtc     ]",
  ])
  with_tool(() => {
    expect run_compare("--average --limit 0", first, second) == CommandResult {
      exit_code: 4,
      stdout: printed([
        "Average over 2000 ms and 4000 ms",
        "before µA  after µA  change  call path",
        "    0.250     0.250  -0.000  rtc",
        "    0.000     0.001  +0.001  (idle)",
        "    0.250     0.250  +0.000  (total)",
      ]),
      stderr: "wakeups: the total rose by more than the limit of 0\n",
    }
  })
}

test "an average that rises from zero is over any limit in percent" with scenarios {
  first = printed(["slice: 1 ms", "uA |      0      |      0      |", "   [rtc         ]"])
  second =
    printed(["slice: 1 ms", "uA |      1      |      0      |      0      |", "   [rtc         ]"])
  with_tool(() => {
    expect run_compare("--average --limit 500%", first, second) == CommandResult {
      exit_code: 4,
      stdout: printed([
        "Average over 2 ms and 3 ms",
        "before µA  after µA  change  call path",
        "    0.000     0.333  +0.333  rtc",
        "    0.000     0.000   0.000  (idle)",
        "    0.000     0.333  +0.333  (total)",
      ]),
      stderr: "wakeups: the total rose by more than the limit of 500%\n",
    }
  })
}

test "a wrong limit exits with 2, and a rejected chart still with 1" with scenarios {
  with_tool(() => {
    ran = run_compare("--limit {each("-1", "-5%", "''", "lots")}", one_tick, two_ticks)
    expect ran.exit_code == 2 and ran.stdout == "" and ran.stderr.contains("such as 20, 0.5 or 5%")
    expect run_command("rank --limit 5 before").exit_code == 2
    expect run_compare("--limit 0", straddling, two_ticks).exit_code == 1
  })
}
