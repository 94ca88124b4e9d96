const sample: Str = """
  slice: 1 ns
  nA | 1  | 2  | 4  | 8  | 16 | 32 |
          [a            ]     [d   ]
               [b       ]
                    [c  ]
  """

test "the deepest active bar pays for a slice" {
  expect payers(chart.read(sample)) == [none, 0, 2, 3, none, 1]
}

test "calls that share an account are added up" {
  expect settle(chart.read(sample), [0, 1, 1, 0], 3) == Ledger { balances: [10, 36, 0], idle: 17 }
}

test "a chart with no bars is all idle" {
  expect settle(chart.read("slice: 2 ns\nnA|3|4|"), [], 0) == Ledger { balances: [], idle: 14 }
}
