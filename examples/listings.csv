instrument,price,old_band,old_tick,first_day,last_day
ALDER,142.6,3,0.2,,
BIRCH,100,2,0.05,2019-03-04,
CEDAR,250.5,2,0.5,,
HAZEL,8.35,3,0.002,,
LARCH,36.2,,,2026-10-05,
MAPLE,0.84,1,0.01,,
ROWAN,,2,0.05,,2026-09-30
