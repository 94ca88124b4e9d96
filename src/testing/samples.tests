// Charts that the tests of several options share.

pub const before: Str = embed "../../examples/before.txt"
pub const after: Str = embed "../../examples/after.txt"

pub const ble_legend: Str = "legend:\n  ble_sync\n  ble_scan"

pub const straddling: Str = """
  slice: 1 s
  uA | 1  | 2  |
     [a  ][b  ]
     [c       ]
  """

pub const one_tick: Str = """
  slice: 10 ms
  mA |    5    |    1    |
     [tick    ]
  """

pub const two_ticks: Str = """
  slice: 5 ms
  mA |  4  |  4  |  1  |  1  |  4  |  4  |  1  |  1  |
     [tick      ]            [tick      ]
  """

pub const doubtful_sync: Str = """
  slice: 1 ms
  mA |    10    |    30    |
     [ble_sync  ][ble~     ]
  legend:
    ble_sync
    ble_scan
  """

pub const radio_sync: Str = """
  slice: 1 ms
  mA |    40    |    5     |
     [radio_sync][ble_sync ]
  """
