time,height_m
2026-02-13 00:00Z,1.6
2026-02-13 03:00Z,1.6
2026-02-13 06:00Z,1.6
2026-02-13 09:00Z,1.5
2026-02-13 12:00Z,1.5
2026-02-13 15:00Z,1.4
2026-02-13 18:00Z,1.4
2026-02-13 21:00Z,1.5
2026-02-14 00:00Z,1.6
2026-02-14 03:00Z,1.8
2026-02-14 06:00Z,2.1
2026-02-14 09:00Z,2.4
2026-02-14 12:00Z,2.8
2026-02-14 15:00Z,3.2
2026-02-14 18:00Z,3.6
2026-02-14 21:00Z,3.8
2026-02-15 00:00Z,4.0
2026-02-15 03:00Z,3.9
2026-02-15 06:00Z,3.7
2026-02-15 09:00Z,3.4
2026-02-15 12:00Z,3.0
2026-02-15 15:00Z,2.6
2026-02-15 18:00Z,2.3
2026-02-15 21:00Z,1.9
2026-02-16 00:00Z,1.6
2026-02-16 03:00Z,1.4
2026-02-16 06:00Z,1.3
2026-02-16 09:00Z,1.3
2026-02-16 12:00Z,1.3
2026-02-16 15:00Z,1.3
2026-02-16 18:00Z,1.3
2026-02-16 21:00Z,1.4
2026-02-17 00:00Z,1.5
2026-02-17 03:00Z,1.5
2026-02-17 06:00Z,1.6
2026-02-17 09:00Z,1.6
2026-02-17 12:00Z,1.6
2026-02-17 15:00Z,1.6
2026-02-17 18:00Z,1.5
2026-02-17 21:00Z,1.5
2026-02-18 00:00Z,1.4
2026-02-18 03:00Z,1.3
2026-02-18 06:00Z,1.3
2026-02-18 09:00Z,1.2
2026-02-18 12:00Z,1.2
2026-02-18 15:00Z,1.2
2026-02-18 18:00Z,1.2
2026-02-18 21:00Z,1.3
2026-02-19 00:00Z,1.4
2026-02-19 03:00Z,1.4
2026-02-19 06:00Z,1.5
2026-02-19 09:00Z,1.6
2026-02-19 12:00Z,1.6
2026-02-19 15:00Z,1.6
2026-02-19 18:00Z,1.6
2026-02-19 21:00Z,1.6
2026-02-20 00:00Z,1.5
2026-02-20 03:00Z,1.4
2026-02-20 06:00Z,1.4
2026-02-20 09:00Z,1.3
2026-02-20 12:00Z,1.2
2026-02-20 15:00Z,1.2
2026-02-20 18:00Z,1.2
2026-02-20 21:00Z,1.2
2026-02-21 00:00Z,1.3
2026-02-21 03:00Z,1.3
2026-02-21 06:00Z,1.4
2026-02-21 09:00Z,1.5
2026-02-21 12:00Z,1.5
2026-02-21 15:00Z,1.6
2026-02-21 18:00Z,1.6
2026-02-21 21:00Z,1.6
2026-02-22 00:00Z,1.6
2026-02-22 03:00Z,1.5
2026-02-22 06:00Z,1.5
2026-02-22 09:00Z,1.4
2026-02-22 12:00Z,1.3
2026-02-22 15:00Z,1.3
2026-02-22 18:00Z,1.2
2026-02-22 21:00Z,1.2
