# Wrist raise, firmware 4.2
slice: 10 ms
mA | 0.05 |  3.2 | 12.0 | 14.8 | 14.6 |  7.4 |  8.1 |  6.5 |  2.9 | 0.05 |
          [on_wrist_raise                                         ]
                 [ble_sy~            ][draw_face   ][ble~ ]
                        [spi_write   ]       [spi_~]
legend:
  ble_sync
  ble_scan
  spi_write
