fn summary(text: Str) -> List<Text> {
  ranking = rank(chart.read(text))
  ranking.rows.map(row => "{row.routine.title()} {row.own} {row.with_callees} {row.calls}")
    + ["idle {ranking.idle} of {ranking.total}"]
}

test "routines are ranked by their own charge, from every caller" {
  expect summary("""
    slice: 1 ns
    nA | 1  | 2  | 4  | 8  | 16 |
       [a            ][b  ]
            [log]     [log]
    """)
    == ["log 10 10 2", "a 5 7 1", "b 0 8 1", "idle 16 of 31"]
}

test "recursion doesn't count a slice twice" {
  expect summary("""
    slice: 1 ns
    nA | 1  | 2  | 4  | 8  |
       [a            ][a  ]
       [b       ][a  ]
       [a  ]
    """)
    == ["a 13 15 4", "b 2 3 1", "idle 0 of 15"]
}

test "a tie goes to the costlier callees, and then to the bar that's read first" {
  expect summary("""
    slice: 1 ns
    nA | 1  | 1  | 1  | 1  |
       [z  ][a  ][m       ]
                      [b  ]
    """)
    == ["m 1 2 1", "z 1 1 1", "a 1 1 1", "b 1 1 1", "idle 0 of 4"]
}
