date,instrument,trades
2026-10-01,ALDER,710
2026-10-01,BIRCH,12
2026-10-01,CEDAR,24
2026-10-01,HAZEL,95
2026-10-02,ALDER,655
2026-10-02,BIRCH,9
2026-10-02,HAZEL,120
2026-10-05,ALDER,590
2026-10-05,BIRCH,14
2026-10-05,HAZEL,88
2026-10-05,LARCH,90
2026-10-06,ALDER,820
2026-10-06,BIRCH,11
2026-10-06,CEDAR,15
2026-10-06,HAZEL,101
2026-10-06,LARCH,70
