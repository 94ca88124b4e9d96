// Runs both commands with --average, and checks the arithmetic that --per shares with it.
import server/scenarios { CommandResult, run_command }
import ../testing/averaging { cover, pick_path }
import ../testing/drawing { Few, Plan, Step, play }
import ../testing/samples { ble_legend, one_tick, two_ticks }
import ../testing/tables { cells }
import ../testing/tool { printed, run_compare, with_tool }

fn option_for(path: [Text]) -> Text {
  if path.is_empty() { "--average" } else { "--per '{path.join(" > ")}'" }
}

test "rank --average divides by the chart's duration" with scenarios {
  drawn = printed([
    "slice: 187.5 us",
    "nA |   2002  |   6000  |    1    |   4000  |",
    "   [tick              ]          [spi     ]",
    "             [spi     ]",
  ])
  with_tool(() => {
    expect run_command("rank --average -", input: drawn) == CommandResult {
      stdout: printed([
        "Average over 0.75 ms",
        "own µA   share  with callees  calls  routine",
        " 2.500   83.3%         2.500      2  spi",
        " 0.501   16.7%         2.001      1  tick",
        " 0.000    0.0%                       (idle)",
        " 3.001  100.0%                       (total)",
      ]),
    }
  })
}

test "a chart that takes no time is rejected before it's averaged" with scenarios {
  with_tool(() => {
    ran = run_command("rank --average -", input: each("slice: 1 s\nuA |", "slice: 0 s\nuA | 1 |"))
    expect ran.exit_code == 1 and ran.stdout == ""
  })
}

test "compare --average divides each chart by its own duration" with scenarios {
  with_tool(() => {
    expect run_compare("--average {each("", "--limit 0")}", one_tick, two_ticks) == CommandResult {
      stdout: printed([
        "Average over 20 ms and 40 ms",
        "before µA  after µA    change  call path",
        " 2500.000  2000.000  -500.000  tick",
        "  500.000   500.000     0.000  (idle)",
        " 3000.000  2500.000  -500.000  (total)",
      ]),
    }
  })
}

test "compare warns if the durations differ and nothing is averaged" with scenarios {
  with_tool(() => {
    expect run_compare("", one_tick, two_ticks) == CommandResult {
      stdout: printed([
        "before µC  after µC  change  call path",
        "       50        80     +30  tick",
        "       10        20     +10  (idle)",
        "       60       100     +40  (total)",
      ]),
      stderr: "wakeups: warning: the charts last 20 ms and 40 ms. "
        + "Use --average to compare their average currents\n",
    }

    expect run_compare("", one_tick, "slice: 20 ms\nmA | 1 |").stderr == ""
  })
}

test "a range of averages is rounded outward" with scenarios {
  first = printed([
    "slice: 1 ms",
    "uA |    9    |    11   |    2    |",
    "   [main                        ]",
    "             [ble_scan][ble~    ]",
    ble_legend,
  ])
  second = printed([
    "slice: 1 ms",
    "uA |    7    |    7    |    7    |    20   |    20   |    3    |    0    |",
    "   [main                                                      ]",
    "                                 [ble_scan          ][ble_s~  ]",
    ble_legend,
  ])
  with_tool(() => {
    ran = run_compare("--average", first, second)
    expect ran.exit_code == 0
    expect ran.stdout == printed([
      "Average over 3 ms and 7 ms",
      "before µA  after µA          change  call path",
      "    3.667     5.714  +1.380..+2.477  main > ble_scan",
      "    3.000     3.000           0.000  main",
      "    0.667         -               ?  main > ble~ (unresolved at 4:24)",
      "        -     0.429               ?  main > ble_s~ (unresolved at 4:54)",
      "    0.000     0.000           0.000  (idle)",
      "    7.333     9.143          +1.810  (total)",
    ])
  })
}

test "rank's averages agree with the run that was drawn" (plan: Plan, pick: u8, depth: Few)
    with scenarios {
  run = play(plan)
  path = pick_path(run, pick, depth)
  with_tool(() => {
    ran = run_command("rank {option_for(path)} -", input: run.chart())
    if cover(run, path) is some(covered) {
      expect ran.exit_code == 0
      averaging.check_ranking(ran.stdout, covered)
    } else {
      expect ran.exit_code == 1 and ran.stdout == ""
    }
  })
}

test "compare's averages and exit code agree with the two runs that were drawn" (
  shared: List<Step>,
  a: Plan,
  b: Plan,
  pick: u8,
  depth: Few,
  percent: u8,
) with scenarios {
  first = play(Plan { ..a, steps: shared + a.steps })
  second = play(Plan { ..b, steps: shared + b.steps })
  path = pick_path(first, pick, depth)
  with_tool(() => {
    ran = run_compare("{option_for(path)} --limit {percent}%", first.chart(), second.chart())
    if cover(first, path) is some(was) and cover(second, path) is some(now) {
      expect ran.exit_code == if averaging.rises_by_more(was, now, percent) { 4 } else { 0 }
      averaging.check_comparison(ran.stdout, was, now)
    } else {
      expect ran.exit_code == 1 and ran.stdout == ""
    }
  })
}

test "the largest readings and slices are averaged exactly" with scenarios {
  most = Int.max_value()
  wide = "[{"f".pad_end(18)}]"
  first = "slice: {most} ns\nnA|{most}| 0| 0| 0| 0|\n  {wide}[f][f][f][f]"
  second = "slice: {most} ns\nnA|{most}| 0| 0| 0|\n  {wide}[f][f][f]"
  with_tool(() => {
    by_time = run_compare("--average", first, second).stdout
    expect by_time.starts_with("Average over 46116860184273.879035 ms and 36893488147419.103228 ms")
    expect cells(by_time)[3]
      == ["1844674407370955.161", "2305843009213693.952", "+461168601842738.790", "(total)"]
    expect cells(run_compare("--per f", first, second).stdout)[2] == [
      "17014118346046923169479381.557", "21267647932558653961849226.946",
      "+4253529586511730792369845.389", "(total)",
    ]
    for option in ["--average", "--per f"] {
      expect run_compare("{option} --limit 25%", first, second).exit_code == 0
      expect run_compare("{option} --limit 24.{"9".repeat(80)}%", first, second).exit_code == 4
    }
  })
}
