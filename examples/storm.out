PLANS
time      chain      plan                  estimate  old plan's  reviewed because
0d 00:00  telescope  ship after filter     0d 08:07
0d 01:00  sea-ice    ship after calibrate  0d 03:13
0d 03:05  sea-ice    all at base           0d 07:30  0d 14:02    the window was lost
0d 16:00  seismic    all at base           1d 02:01
0d 17:00  seismic    ship raw data         1d 03:10  2d 02:01    the base changed speed

STEPS
chain      step       done at base  done on mainland  copy used
sea-ice    calibrate  0d 02:00      -                 base
sea-ice    forecast   0d 07:30      0d 03:14          base (the other was discarded)
seismic    detect     -             1d 03:01          mainland
seismic    locate     -             1d 03:11          mainland
telescope  filter     0d 02:30      -                 base
telescope  map        -             1d 05:03          mainland
telescope  fit        -             1d 08:03          mainland

LINK
window    length        rate    reserved    our peak   north     south      lost  outage
0d 02:00      3h    1.0 MB/s  250.0 kB/s  750.0 kB/s  2.9 GB  180.0 kB  315.2 MB      2h
0d 14:00   1h30m  400.0 kB/s  200.0 kB/s  200.0 kB/s  1.0 GB   12.0 MB   24.0 MB      0m
1d 02:00      3h    1.0 MB/s  250.0 kB/s  750.0 kB/s  2.8 GB  180.0 kB    5.0 kB      0m

RESULTS
chain      readers   collected  deadline  reached readers
sea-ice    base      0d 01:00   0d 13:00  0d 07:30         on time
seismic    mainland  0d 16:00   1d 04:00  1d 03:11         on time
telescope  mainland  0d 00:00   2d 00:00  1d 08:03         on time

The run ended at 1d 08:03: 3 on time, 0 late, 0 unfinished.
