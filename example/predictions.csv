time,level_mm
2026-02-13 00:00Z,2498
2026-02-13 01:00Z,2504
2026-02-13 02:00Z,2390
2026-02-13 03:00Z,2181
2026-02-13 04:00Z,1927
2026-02-13 05:00Z,1688
2026-02-13 06:00Z,1524
2026-02-13 07:00Z,1475
2026-02-13 08:00Z,1555
2026-02-13 09:00Z,1745
2026-02-13 10:00Z,2000
2026-02-13 11:00Z,2255
2026-02-13 12:00Z,2447
2026-02-13 13:00Z,2526
2026-02-13 14:00Z,2471
2026-02-13 15:00Z,2292
2026-02-13 16:00Z,2034
2026-02-13 17:00Z,1761
2026-02-13 18:00Z,1541
2026-02-13 19:00Z,1432
2026-02-13 20:00Z,1466
2026-02-13 21:00Z,1636
2026-02-13 22:00Z,1905
2026-02-13 23:00Z,2206
2026-02-14 00:00Z,2465
2026-02-14 01:00Z,2616
2026-02-14 02:00Z,2618
2026-02-14 03:00Z,2468
2026-02-14 04:00Z,2201
2026-02-14 05:00Z,1881
2026-02-14 06:00Z,1587
2026-02-14 07:00Z,1392
2026-02-14 08:00Z,1347
2026-02-14 09:00Z,1464
2026-02-14 10:00Z,1716
2026-02-14 11:00Z,2039
2026-02-14 12:00Z,2354
2026-02-14 13:00Z,2578
2026-02-14 14:00Z,2656
2026-02-14 15:00Z,2563
2026-02-14 16:00Z,2324
2026-02-14 17:00Z,1996
2026-02-14 18:00Z,1663
2026-02-14 19:00Z,1411
2026-02-14 20:00Z,1306
2026-02-14 21:00Z,1379
2026-02-14 22:00Z,1614
2026-02-14 23:00Z,1954
2026-02-15 00:00Z,2316
2026-02-15 01:00Z,2606
2026-02-15 02:00Z,2751
2026-02-15 03:00Z,2710
2026-02-15 04:00Z,2491
2026-02-15 05:00Z,2147
2026-02-15 06:00Z,1761
2026-02-15 07:00Z,1432
2026-02-15 08:00Z,1242
2026-02-15 09:00Z,1241
2026-02-15 10:00Z,1430
2026-02-15 11:00Z,1762
2026-02-15 12:00Z,2155
2026-02-15 13:00Z,2508
2026-02-15 14:00Z,2731
2026-02-15 15:00Z,2766
2026-02-15 16:00Z,2603
2026-02-15 17:00Z,2281
2026-02-15 18:00Z,1884
2026-02-15 19:00Z,1512
2026-02-15 20:00Z,1262
2026-02-15 21:00Z,1201
2026-02-15 22:00Z,1346
2026-02-15 23:00Z,1664
2026-02-16 00:00Z,2076
2026-02-16 01:00Z,2477
2026-02-16 02:00Z,2764
2026-02-16 03:00Z,2863
2026-02-16 04:00Z,2745
2026-02-16 05:00Z,2438
2026-02-16 06:00Z,2017
2026-02-16 07:00Z,1588
2026-02-16 08:00Z,1259
2026-02-16 09:00Z,1114
2026-02-16 10:00Z,1192
2026-02-16 11:00Z,1472
2026-02-16 12:00Z,1886
2026-02-16 13:00Z,2327
2026-02-16 14:00Z,2683
2026-02-16 15:00Z,2864
2026-02-16 16:00Z,2821
2026-02-16 17:00Z,2566
2026-02-16 18:00Z,2164
2026-02-16 19:00Z,1717
2026-02-16 20:00Z,1340
2026-02-16 21:00Z,1133
2026-02-16 22:00Z,1150
2026-02-16 23:00Z,1388
2026-02-17 00:00Z,1789
2026-02-17 01:00Z,2252
2026-02-17 02:00Z,2657
2026-02-17 03:00Z,2900
2026-02-17 04:00Z,2917
2026-02-17 05:00Z,2702
2026-02-17 06:00Z,2307
2026-02-17 07:00Z,1831
2026-02-17 08:00Z,1394
2026-02-17 09:00Z,1108
2026-02-17 10:00Z,1045
2026-02-17 11:00Z,1222
2026-02-17 12:00Z,1594
2026-02-17 13:00Z,2068
2026-02-17 14:00Z,2521
2026-02-17 15:00Z,2839
2026-02-17 16:00Z,2941
2026-02-17 17:00Z,2800
2026-02-17 18:00Z,2453
2026-02-17 19:00Z,1989
2026-02-17 20:00Z,1528
2026-02-17 21:00Z,1189
2026-02-17 22:00Z,1060
2026-02-17 23:00Z,1175
2026-02-18 00:00Z,1507
2026-02-18 01:00Z,1970
2026-02-18 02:00Z,2447
2026-02-18 03:00Z,2814
2026-02-18 04:00Z,2977
2026-02-18 05:00Z,2892
2026-02-18 06:00Z,2580
2026-02-18 07:00Z,2118
2026-02-18 08:00Z,1624
2026-02-18 09:00Z,1222
2026-02-18 10:00Z,1015
2026-02-18 11:00Z,1055
2026-02-18 12:00Z,1333
2026-02-18 13:00Z,1777
2026-02-18 14:00Z,2274
2026-02-18 15:00Z,2697
2026-02-18 16:00Z,2940
2026-02-18 17:00Z,2940
2026-02-18 18:00Z,2700
2026-02-18 19:00Z,2280
2026-02-18 20:00Z,1791
2026-02-18 21:00Z,1357
2026-02-18 22:00Z,1092
2026-02-18 23:00Z,1063
2026-02-19 00:00Z,1278
2026-02-19 01:00Z,1682
2026-02-19 02:00Z,2172
2026-02-19 03:00Z,2621
2026-02-19 04:00Z,2914
2026-02-19 05:00Z,2975
2026-02-19 06:00Z,2788
2026-02-19 07:00Z,2399
2026-02-19 08:00Z,1907
2026-02-19 09:00Z,1437
2026-02-19 10:00Z,1107
2026-02-19 11:00Z,1002
2026-02-19 12:00Z,1148
2026-02-19 13:00Z,1506
2026-02-19 14:00Z,1985
2026-02-19 15:00Z,2463
2026-02-19 16:00Z,2819
2026-02-19 17:00Z,2963
2026-02-19 18:00Z,2860
2026-02-19 19:00Z,2539
2026-02-19 20:00Z,2082
2026-02-19 21:00Z,1609
2026-02-19 22:00Z,1241
2026-02-19 23:00Z,1072
2026-02-20 00:00Z,1145
2026-02-20 01:00Z,1440
2026-02-20 02:00Z,1881
2026-02-20 03:00Z,2355
2026-02-20 04:00Z,2739
2026-02-20 05:00Z,2935
2026-02-20 06:00Z,2892
2026-02-20 07:00Z,2622
2026-02-20 08:00Z,2193
2026-02-20 09:00Z,1713
2026-02-20 10:00Z,1306
2026-02-20 11:00Z,1073
2026-02-20 12:00Z,1072
2026-02-20 13:00Z,1304
2026-02-20 14:00Z,1707
2026-02-20 15:00Z,2179
2026-02-20 16:00Z,2599
2026-02-20 17:00Z,2864
2026-02-20 18:00Z,2906
2026-02-20 19:00Z,2718
2026-02-20 20:00Z,2351
2026-02-20 21:00Z,1899
2026-02-20 22:00Z,1480
2026-02-20 23:00Z,1200
2026-02-21 00:00Z,1130
2026-02-21 01:00Z,1286
2026-02-21 02:00Z,1627
2026-02-21 03:00Z,2063
2026-02-21 04:00Z,2483
2026-02-21 05:00Z,2779
2026-02-21 06:00Z,2875
2026-02-21 07:00Z,2748
2026-02-21 08:00Z,2430
2026-02-21 09:00Z,2003
2026-02-21 10:00Z,1574
2026-02-21 11:00Z,1253
2026-02-21 12:00Z,1119
2026-02-21 13:00Z,1206
2026-02-21 14:00Z,1488
2026-02-21 15:00Z,1894
2026-02-21 16:00Z,2321
2026-02-21 17:00Z,2660
2026-02-21 18:00Z,2829
2026-02-21 19:00Z,2787
2026-02-21 20:00Z,2548
2026-02-21 21:00Z,2176
2026-02-21 22:00Z,1767
2026-02-21 23:00Z,1425
2026-02-22 00:00Z,1237
2026-02-22 01:00Z,1248
2026-02-22 02:00Z,1453
2026-02-22 03:00Z,1798
2026-02-22 04:00Z,2192
2026-02-22 05:00Z,2535
2026-02-22 06:00Z,2740
2026-02-22 07:00Z,2755
2026-02-22 08:00Z,2577
2026-02-22 09:00Z,2253
2026-02-22 10:00Z,1865
2026-02-22 11:00Z,1512
2026-02-22 12:00Z,1281
2026-02-22 13:00Z,1230
2026-02-22 14:00Z,1369
2026-02-22 15:00Z,1661
2026-02-22 16:00Z,2032
2026-02-22 17:00Z,2389
2026-02-22 18:00Z,2643
2026-02-22 19:00Z,2733
2026-02-22 20:00Z,2639
2026-02-22 21:00Z,2390
2026-02-22 22:00Z,2050
2026-02-22 23:00Z,1706
