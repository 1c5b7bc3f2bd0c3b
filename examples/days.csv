date
2026-10-01
2026-10-02
2026-10-05
2026-10-06
