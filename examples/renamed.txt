# Wrist raise, firmware 4.3, where on_wrist_raise became on_wake
slice: 10 ms
mA | 0.05 |  3.2 | 11.5 | 12.8 |  3.1 |  7.4 |  9.6 |  9.6 |  2.9 | 0.05 |
          [on_wake                                                ]
                 [ble_sy~     ]       [draw_face           ]
                        [spi_~]              [spi_write    ]
legend:
  ble_sync
  ble_scan
  spi_write
