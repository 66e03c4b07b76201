time,level_mm
2026-02-13 00:00Z,2639
2026-02-13 01:00Z,2643
2026-02-13 02:00Z,2528
2026-02-13 03:00Z,2317
2026-02-13 04:00Z,2062
2026-02-13 05:00Z,1821
2026-02-13 06:00Z,1655
2026-02-13 07:00Z,1605
2026-02-13 08:00Z,1683
2026-02-13 09:00Z,1871
2026-02-13 10:00Z,2124
2026-02-13 11:00Z,2377
2026-02-13 12:00Z,2567
2026-02-13 13:00Z,2644
2026-02-13 14:00Z,2587
2026-02-13 15:00Z,2405
2026-02-13 16:00Z,2145
2026-02-13 17:00Z,1870
2026-02-13 18:00Z,1648
2026-02-13 19:00Z,1536
2026-02-13 20:00Z,1568
2026-02-13 21:00Z,1736
2026-02-13 22:00Z,2002
2026-02-13 23:00Z,2301
2026-02-14 00:00Z,2557
2026-02-14 01:00Z,2706
2026-02-14 02:00Z,2705
2026-02-14 03:00Z,2553
2026-02-14 04:00Z,2284
2026-02-14 05:00Z,1961
2026-02-14 06:00Z,1665
2026-02-14 07:00Z,1467
2026-02-14 08:00Z,1420
2026-02-14 09:00Z,1534
2026-02-14 10:00Z,1784
2026-02-14 11:00Z,2105
2026-02-14 12:00Z,2417
2026-02-14 13:00Z,2639
2026-02-14 14:00Z,2715
2026-02-14 15:00Z,2619
2026-02-14 16:00Z,2378
2026-02-14 17:00Z,2048
2026-02-14 18:00Z,1713
2026-02-14 19:00Z,1459
2026-02-14 20:00Z,1352
2026-02-14 21:00Z,1423
2026-02-14 22:00Z,1656
2026-02-14 23:00Z,1994
2026-02-15 00:00Z,2354
2026-02-15 01:00Z,2643
2026-02-15 02:00Z,2786
2026-02-15 03:00Z,2744
2026-02-15 04:00Z,2523
2026-02-15 05:00Z,2178
2026-02-15 06:00Z,1790
2026-02-15 07:00Z,1460
2026-02-15 08:00Z,1269
2026-02-15 09:00Z,1267
2026-02-15 10:00Z,1455
2026-02-15 11:00Z,1786
2026-02-15 12:00Z,2178
2026-02-15 13:00Z,2530
2026-02-15 14:00Z,2752
2026-02-15 15:00Z,2787
2026-02-15 16:00Z,2623
2026-02-15 17:00Z,2301
2026-02-15 18:00Z,1903
2026-02-15 19:00Z,1531
2026-02-15 20:00Z,1281
2026-02-15 21:00Z,1220
2026-02-15 22:00Z,1365
2026-02-15 23:00Z,1683
2026-02-16 00:00Z,2095
2026-02-16 01:00Z,2496
2026-02-16 02:00Z,2784
2026-02-16 03:00Z,2883
2026-02-16 04:00Z,2766
2026-02-16 05:00Z,2459
2026-02-16 06:00Z,2039
2026-02-16 07:00Z,1611
2026-02-16 08:00Z,1283
2026-02-16 09:00Z,1139
2026-02-16 10:00Z,1218
2026-02-16 11:00Z,1499
2026-02-16 12:00Z,1914
2026-02-16 13:00Z,2356
2026-02-16 14:00Z,2714
2026-02-16 15:00Z,2896
2026-02-16 16:00Z,2855
2026-02-16 17:00Z,2602
2026-02-16 18:00Z,2201
2026-02-16 19:00Z,1756
2026-02-16 20:00Z,1381
2026-02-16 21:00Z,1176
2026-02-16 22:00Z,1195
2026-02-16 23:00Z,1435
2026-02-17 00:00Z,1838
2026-02-17 01:00Z,2303
2026-02-17 02:00Z,2710
2026-02-17 03:00Z,2955
2026-02-17 04:00Z,2974
2026-02-17 05:00Z,2762
2026-02-17 06:00Z,2369
2026-02-17 07:00Z,1895
2026-02-17 08:00Z,1461
2026-02-17 09:00Z,1177
2026-02-17 10:00Z,1197
2026-02-17 11:00Z,1376
2026-02-17 12:00Z,1751
2026-02-17 13:00Z,2227
2026-02-17 14:00Z,2683
2026-02-17 15:00Z,3003
2026-02-17 16:00Z,3108
2026-02-17 17:00Z,2969
2026-02-17 18:00Z,2625
2026-02-17 19:00Z,2163
2026-02-17 20:00Z,1705
2026-02-17 21:00Z,1369
2026-02-17 22:00Z,1242
2026-02-17 23:00Z,1360
2026-02-18 00:00Z,1694
2026-02-18 01:00Z,2159
2026-02-18 02:00Z,2639
2026-02-18 03:00Z,3008
2026-02-18 04:00Z,3174
2026-02-18 05:00Z,3091
2026-02-18 06:00Z,2781
2026-02-18 07:00Z,2322
2026-02-18 08:00Z,1830
2026-02-18 09:00Z,1430
2026-02-18 10:00Z,1225
2026-02-18 11:00Z,1267
2026-02-18 12:00Z,1547
2026-02-18 13:00Z,1993
2026-02-18 14:00Z,2492
2026-02-18 15:00Z,2917
2026-02-18 16:00Z,3161
2026-02-18 17:00Z,3163
2026-02-18 18:00Z,2925
2026-02-18 19:00Z,2506
2026-02-18 20:00Z,2019
2026-02-18 21:00Z,1586
2026-02-18 22:00Z,1322
2026-02-18 23:00Z,1295
2026-02-19 00:00Z,1511
2026-02-19 01:00Z,1916
2026-02-19 02:00Z,2407
2026-02-19 03:00Z,2857
2026-02-19 04:00Z,3150
2026-02-19 05:00Z,3212
2026-02-19 06:00Z,3026
2026-02-19 07:00Z,2637
2026-02-19 08:00Z,2146
2026-02-19 09:00Z,1676
2026-02-19 10:00Z,1346
2026-02-19 11:00Z,1241
2026-02-19 12:00Z,1387
2026-02-19 13:00Z,1745
2026-02-19 14:00Z,2224
2026-02-19 15:00Z,2702
2026-02-19 16:00Z,3058
2026-02-19 17:00Z,3201
2026-02-19 18:00Z,3098
2026-02-19 19:00Z,2776
2026-02-19 20:00Z,2319
2026-02-19 21:00Z,1845
2026-02-19 22:00Z,1476
2026-02-19 23:00Z,1306
2026-02-20 00:00Z,1378
2026-02-20 01:00Z,1672
2026-02-20 02:00Z,2112
2026-02-20 03:00Z,2584
2026-02-20 04:00Z,2967
2026-02-20 05:00Z,3162
2026-02-20 06:00Z,3117
2026-02-20 07:00Z,2845
2026-02-20 08:00Z,2415
2026-02-20 09:00Z,1933
2026-02-20 10:00Z,1524
2026-02-20 11:00Z,1289
2026-02-20 12:00Z,1286
2026-02-20 13:00Z,1516
2026-02-20 14:00Z,1917
2026-02-20 15:00Z,2387
2026-02-20 16:00Z,2805
2026-02-20 17:00Z,3068
2026-02-20 18:00Z,3108
2026-02-20 19:00Z,2917
2026-02-20 20:00Z,2548
2026-02-20 21:00Z,2094
2026-02-20 22:00Z,1672
2026-02-20 23:00Z,1390
2026-02-21 00:00Z,1317
2026-02-21 01:00Z,1471
2026-02-21 02:00Z,1809
2026-02-21 03:00Z,2243
2026-02-21 04:00Z,2660
2026-02-21 05:00Z,2953
2026-02-21 06:00Z,3047
2026-02-21 07:00Z,2917
2026-02-21 08:00Z,2596
2026-02-21 09:00Z,2167
2026-02-21 10:00Z,1735
2026-02-21 11:00Z,1412
2026-02-21 12:00Z,1275
2026-02-21 13:00Z,1359
2026-02-21 14:00Z,1639
2026-02-21 15:00Z,
2026-02-21 16:00Z,
2026-02-21 17:00Z,
2026-02-21 18:00Z,
2026-02-21 19:00Z,
2026-02-21 20:00Z,
2026-02-21 21:00Z,2310
2026-02-21 22:00Z,1898
2026-02-21 23:00Z,1554
2026-02-22 00:00Z,1364
2026-02-22 01:00Z,1373
2026-02-22 02:00Z,1576
2026-02-22 03:00Z,1919
2026-02-22 04:00Z,2311
2026-02-22 05:00Z,2652
2026-02-22 06:00Z,2855
2026-02-22 07:00Z,2868
2026-02-22 08:00Z,2688
2026-02-22 09:00Z,2362
2026-02-22 10:00Z,1973
2026-02-22 11:00Z,1618
2026-02-22 12:00Z,1386
2026-02-22 13:00Z,1334
2026-02-22 14:00Z,1471
2026-02-22 15:00Z,1762
2026-02-22 16:00Z,2132
2026-02-22 17:00Z,2488
2026-02-22 18:00Z,2741
2026-02-22 19:00Z,2830
2026-02-22 20:00Z,2735
2026-02-22 21:00Z,2486
2026-02-22 22:00Z,2145
2026-02-22 23:00Z,1800
