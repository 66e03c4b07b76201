time,height_m,from_deg
2026-02-13 00:00Z,1.6,110
2026-02-13 03:00Z,1.6,110
2026-02-13 06:00Z,1.6,109
2026-02-13 09:00Z,1.5,107
2026-02-13 12:00Z,1.5,104
2026-02-13 15:00Z,1.4,101
2026-02-13 18:00Z,1.4,98
2026-02-13 21:00Z,1.5,94
2026-02-14 00:00Z,1.6,90
2026-02-14 03:00Z,1.8,86
2026-02-14 06:00Z,2.1,83
2026-02-14 09:00Z,2.4,79
2026-02-14 12:00Z,2.8,76
2026-02-14 15:00Z,3.2,74
2026-02-14 18:00Z,3.6,72
2026-02-14 21:00Z,3.8,71
2026-02-15 00:00Z,4.0,70
2026-02-15 03:00Z,3.9,70
2026-02-15 06:00Z,3.7,71
2026-02-15 09:00Z,3.4,73
2026-02-15 12:00Z,3.0,75
2026-02-15 15:00Z,2.6,78
2026-02-15 18:00Z,2.3,82
2026-02-15 21:00Z,1.9,85
2026-02-16 00:00Z,1.6,89
2026-02-16 03:00Z,1.4,93
2026-02-16 06:00Z,1.3,97
2026-02-16 09:00Z,1.3,100
2026-02-16 12:00Z,1.3,103
2026-02-16 15:00Z,1.3,106
2026-02-16 18:00Z,1.3,108
2026-02-16 21:00Z,1.4,109
2026-02-17 00:00Z,1.5,110
2026-02-17 03:00Z,1.5,110
2026-02-17 06:00Z,1.6,109
2026-02-17 09:00Z,1.6,107
2026-02-17 12:00Z,1.6,105
2026-02-17 15:00Z,1.6,102
2026-02-17 18:00Z,1.5,99
2026-02-17 21:00Z,1.5,95
2026-02-18 00:00Z,1.4,92
2026-02-18 03:00Z,1.3,88
2026-02-18 06:00Z,1.3,84
2026-02-18 09:00Z,1.2,80
2026-02-18 12:00Z,1.2,77
2026-02-18 15:00Z,1.2,74
2026-02-18 18:00Z,1.2,72
2026-02-18 21:00Z,1.3,71
2026-02-19 00:00Z,1.4,70
2026-02-19 03:00Z,1.4,70
2026-02-19 06:00Z,1.5,71
2026-02-19 09:00Z,1.6,72
2026-02-19 12:00Z,1.6,74
2026-02-19 15:00Z,1.6,77
2026-02-19 18:00Z,1.6,80
2026-02-19 21:00Z,1.6,84
2026-02-20 00:00Z,1.5,88
2026-02-20 03:00Z,1.4,92
2026-02-20 06:00Z,1.4,95
2026-02-20 09:00Z,1.3,99
2026-02-20 12:00Z,1.2,102
2026-02-20 15:00Z,1.2,105
2026-02-20 18:00Z,1.2,107
2026-02-20 21:00Z,1.2,109
2026-02-21 00:00Z,1.3,110
2026-02-21 03:00Z,1.3,110
2026-02-21 06:00Z,1.4,109
2026-02-21 09:00Z,1.5,108
2026-02-21 12:00Z,1.5,106
2026-02-21 15:00Z,1.6,103
2026-02-21 18:00Z,1.6,100
2026-02-21 21:00Z,1.6,97
2026-02-22 00:00Z,1.6,273
2026-02-22 03:00Z,1.5,269
2026-02-22 06:00Z,1.5,265
2026-02-22 09:00Z,1.4,262
2026-02-22 12:00Z,1.3,258
2026-02-22 15:00Z,1.3,255
2026-02-22 18:00Z,1.2,253
2026-02-22 21:00Z,1.2,251
