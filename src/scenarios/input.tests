// Runs the command on text as it may be pasted: in a bug report, with comments, or with characters
// that can't be seen.
import server/scenarios { CommandResult, run_command, write_file }
import ../testing/drawing { Plan, Style, play }
import ../testing/tool { printed, with_tool }

const fence: Str = "```"
const main_only: Str = "slice: 1 ms\nmA |   2     |   30    |\n   [main               ]"

test "a row of bars in a second code block is rejected" with scenarios {
  with_tool(() => {
    first = printed(["The radio stays on.", fence, main_only, fence])
    second = printed(["and one level down:", fence, "             [ble_scan ]", fence])
    write_file("report.md", first + second)
    expect run_command(each("rank report.md", "compare before report.md")) == CommandResult {
      exit_code: 1,
      stderr: "wakeups: report.md:9:14: this row of bars is outside the chart's code block\n",
    }
  })
}

test "a legend in a second code block is rejected" with scenarios {
  with_tool(() => {
    drawn = "slice: 1 ms\nmA |   2     |   30    |\n   [ble_s~  ][ble_sync ]\nlegend:\n  ble_sync"
    second = printed(["More names:", fence, "legend:", "  ble_scan", fence])
    write_file("report.md", printed(["The radio stays on.", fence, drawn, fence]) + second)
    expect run_command("rank report.md") == CommandResult {
      exit_code: 1,
      stderr: "wakeups: report.md:11:1: this legend is outside the chart's code block\n",
    }
  })
}

test "other text in a report or a comment is ignored, even with brackets" with scenarios {
  with_tool(() => {
    above = printed(["The legend: see below.", "```ini", "[radio]", fence])
    block = printed([fence, main_only, "# as in [1]", "             [ble_scan ]", fence])
    write_file("report.md", above + block + "   [the log ](log.txt)\n")
    expect run_command("rank report.md") == CommandResult {
      stdout: printed([
        "own µC   share  with callees  calls  routine",
        "    30   93.8%            30      1  ble_scan",
        "     2    6.3%            32      1  main",
        "     0    0.0%                       (idle)",
        "    32  100.0%                       (total)",
      ]),
    }
  })
}

test "a comment that holds a bar is skipped with a warning" with scenarios {
  with_tool(() => {
    write_file("chart.txt", printed([main_only, "#1           [ble_scan ]"]))
    expect run_command("rank chart.txt") == CommandResult {
      stdout: printed([
        "own µC   share  with callees  calls  routine",
        "    32  100.0%            32      1  main",
        "     0    0.0%                       (idle)",
        "    32  100.0%                       (total)",
      ]),
      stderr: "wakeups: chart.txt:4:1: warning: this line is a comment, so its bars are skipped\n",
    }
  })
}

test "any row that's commented out gets one warning" (plan: Plan, pick: u8) with scenarios {
  run = play(Plan { ..plan, style: Style { ..plan.style, has_comments: false } })
  if run.rows().is_empty() { return }

  number = run.style.line_of_row(Int(pick) % run.rows().size)
  text = run.chart()
  var lines = text.lines().map(line => Text(line))
  row = copy lines[number - 1]
  with_tool(() => {
    for note in ["", " was [1]", "\tnot measured"] {
      lines[number - 1] = "#{row[1..]}{note}"
      ran = run_command("rank -", input: lines.join("\n"))
      expect ran.exit_code == 0
      expect ran.stderr.count("standard input:{number}:") == 1
    }
  })
}

test "a comment that ends in a lone carriage return is rejected" with scenarios {
  drawn = printed([
    "slice: 1 ms",
    "mA |      1      |      9      |",
    "   [main                      ]",
    "# radio\r                 [ble_scan    ]",
  ])
  with_tool(() => {
    write_file("a.txt", drawn)
    expect run_command("rank a.txt") == CommandResult {
      exit_code: 1,
      stderr: "wakeups: a.txt:4:1: this comment has a carriage return with more text after it\n",
    }
  })
}

test "a chart may have a byte order mark, CR LF and its legend first" with scenarios {
  lines = [
    "\u{feff}legend:",
    "  walk_tree",
    "slice: 0.5 s",
    "µA |      2      |      2      |      4      |      4      |      4      |      4      |",
    "   [walk_tree                 ][zip         ][draw                      ]",
    "                 [walk~       ]                            [spi         ]",
  ]
  with_tool(() => {
    expect run_command("rank -", input: lines.join("\r\n") + "\r\n") == CommandResult {
      stdout: printed([
        "own µC   share  with callees  calls  routine",
        "     2   20.0%             4      1  draw",
        "     2   20.0%             2      2  walk_tree",
        "     2   20.0%             2      1  zip",
        "     2   20.0%             2      1  spi",
        "     2   20.0%                       (idle)",
        "    10  100.0%                       (total)",
      ]),
    }
  })
}

test "a name in the legend with a zero-width space is rejected" with scenarios {
  drawn = printed([
    "slice: 1 ms",
    "mA |      1      |      9      |",
    "   [ble_s~      ][ble_s~      ]",
    "legend:",
    "  ble_sync",
    "  \u{200b}ble_scan",
  ])
  with_tool(() => {
    expect run_command("rank -", input: drawn) == CommandResult {
      exit_code: 1,
      stderr: "wakeups: standard input:6:3: U+200B is an invisible character\n",
    }
  })
}
