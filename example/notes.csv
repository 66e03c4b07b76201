time,place,state
2026-02-13 16:20,Taro pit,dry
2026-02-15 11:30,Ocean road,dry
2026-02-15 12:10,Ocean road,wet
2026-02-15 13:40,Lagoon road,dry
2026-02-15 15:10,Ocean road,wet
2026-02-15 15:50,Ocean road,wet
2026-02-15 16:10,Taro pit,dry
2026-02-15 16:40,Airstrip,dry
2026-02-15 17:10,Taro pit,dry
2026-02-16 06:00,Lagoon road,dry
2026-02-16 07:30,Ocean road,dry
2026-02-16 09:10,Ocean road,dry
2026-02-16 15:50,Airstrip,dry
2026-02-16 17:30,Taro pit,dry
2026-02-17 14:50,Lagoon road,dry
2026-02-17 14:50,Ocean road,dry
2026-02-17 15:10,Lagoon road,dry
2026-02-17 15:40,Airstrip,dry
2026-02-17 16:00,Ocean road,dry
2026-02-17 16:20,Airstrip,dry
2026-02-17 16:20,Ocean road,dry
2026-02-17 16:40,Airstrip,dry
2026-02-17 18:10,Taro pit,wet
2026-02-17 18:40,Taro pit,wet
2026-02-18 06:00,Taro pit,wet
2026-02-18 06:30,Taro pit,wet
2026-02-18 16:40,Lagoon road,dry
2026-02-18 16:40,Ocean road,dry
2026-02-18 17:30,Airstrip,wet
2026-02-18 18:00,Taro pit,wet
2026-02-19 06:10,Airstrip,wet
2026-02-19 06:40,Taro pit,wet
2026-02-19 15:40,Airstrip,dry
2026-02-19 16:50,Lagoon road,wet
2026-02-19 17:00,Ocean road,dry
2026-02-19 17:30,Lagoon road,dry
2026-02-19 18:00,Airstrip,wet
2026-02-19 19:40,Taro pit,wet
2026-02-20 06:10,Airstrip,wet
2026-02-20 07:10,Airstrip,wet
2026-02-20 07:20,Ocean road,dry
2026-02-20 07:30,Taro pit,wet
2026-02-20 07:50,Airstrip,dry
2026-02-20 15:50,Lagoon road,dry
2026-02-20 16:00,Ocean road,dry
2026-02-20 18:30,Lagoon road,dry
2026-02-20 18:50,Airstrip,wet
2026-02-20 19:10,Taro pit,wet
2026-02-21 06:50,Lagoon road,dry
2026-02-21 07:10,Airstrip,wet
2026-02-21 16:30,Ocean road,dry
2026-02-21 17:00,Lagoon road,dry
2026-02-21 17:50,Airstrip,dry
2026-02-21 18:00,Ocean road,dry
2026-02-21 18:10,Ocean road,dry
2026-02-21 18:20,Lagoon road,dry
2026-02-21 19:00,Lagoon road,dry
2026-02-21 19:50,Airstrip,dry
2026-02-22 06:30,Ocean road,dry
2026-02-22 07:30,Taro pit,dry
2026-02-22 08:20,Airstrip,dry
2026-02-22 08:30,Taro pit,dry
2026-02-22 09:10,Taro pit,dry
2026-02-22 10:30,Lagoon road,dry
2026-02-22 12:10,Airstrip,dry
2026-02-22 13:20,Airstrip,dry
2026-02-22 17:20,Ocean road,dry
2026-02-22 18:30,Lagoon road,dry
2026-02-23 06:20,Lagoon road,dry
2026-02-23 06:20,Ocean road,dry
2026-02-23 08:50,Taro pit,dry
