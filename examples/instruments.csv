instrument,price,old_band,old_tick,2026-10-01,2026-10-02,2026-10-05,2026-10-06
ALDER,142.6,3,0.2,710,655,590,820
BIRCH,100,2,0.05,12,9,14,11
CEDAR,250.5,2,0.5,24,,,15
HAZEL,8.35,3,0.002,95,120,88,101
LARCH,36.2,,,n/a,n/a,90,70
MAPLE,0.84,1,0.01,,,,
ROWAN,,2,0.05,n/a,n/a,n/a,n/a
