20 high tides, from 2026-02-13 13:00 to 2026-02-23 07:00 (UTC+12:00).
2 episodes, with 15 floods seen and 3 more likely.
Levels are in millimeters above the gauge's original zero, and waves are in meters.
A cause has a "?" if no dry note shows that the place stays dry without it.

Places
  Place        Floods at  Dry at  Delay  Tides wet  Tides dry  Overruled
  Airstrip          3020    2961   1h20          6          5          0
  Clinic            3125       -      -          0          0          0
  Lagoon road       3132    3039   0h00          1         10          0
  Ocean road           -    3132   0h00          1          9          0
  Taro pit          2974    2854   2h15          7          4          0

Episode 1: 1 high tide
  Peak              Measured  Predicted  Rise  Waves  Place       Flood  Cause
  2026-02-15 14:00      2786       2751   +35    4.0  Ocean road  seen   waves
  It may have begun earlier: no note rules out a flood on the tide before it (Ocean road).
  It may have gone on: no note rules out a flood on the tide after it (Ocean road).

Episode 2: 8 high tides
  Peak              Measured  Predicted  Rise  Waves  Place        Flood   Cause
  2026-02-17 16:00      2974       2917   +57    1.6  Taro pit     seen    raised sea?
  2026-02-18 04:00      3028       2941   +87    1.6  Airstrip     likely  raised sea
                                                 1.6  Taro pit     seen    raised sea?
  2026-02-18 16:00      3094       2977  +117    1.4  Airstrip     seen    raised sea?
                                                 1.4  Taro pit     seen    tide alone
  2026-02-19 05:00      3083       2940  +143    1.3  Airstrip     seen    raised sea
                                                 1.3  Taro pit     seen    raised sea?
  2026-02-19 17:00      3132       2975  +157    1.5  Airstrip     seen    raised sea?
                                                 1.6  Clinic       likely  raised sea?
                                                 0.0  Lagoon road  seen    raised sea
                                                 1.6  Taro pit     seen    tide alone
  2026-02-20 05:00      3121       2963  +158    1.6  Airstrip     seen    raised sea?
                                                 1.6  Taro pit     seen    raised sea?
  2026-02-20 17:00      3082       2935  +147    1.5  Airstrip     seen    raised sea
                                                 1.5  Taro pit     seen    raised sea?
  2026-02-21 06:00      3028       2906  +122    1.2  Airstrip     seen    raised sea
                                                 1.2  Taro pit     likely  raised sea?
  It may have begun earlier: no note rules out a flood on the tide before it (Taro pit).
  It may have gone on: no note rules out a flood on the tide after it (Airstrip, Taro pit).

Likely floods that nobody noted
  Peak              Measured  Predicted  Rise  Waves  Place     Flood   Cause
  2026-02-18 04:00      3028       2941   +87    1.6  Airstrip  likely  raised sea
  2026-02-19 17:00      3132       2975  +157    1.6  Clinic    likely  raised sea?
  2026-02-21 06:00      3028       2906  +122    1.2  Taro pit  likely  raised sea?

Floods better explained by waves
  Peak              Measured  Predicted  Rise  Waves  Place       Flood  Cause
  2026-02-15 14:00      2786       2751   +35    4.0  Ocean road  seen   waves

About the records
  Airstrip has a surveyed level of 3020, and its notes alone give 3028.
  Clinic has a surveyed level of 3125, and its notes alone give none.
  The gauge's zero was lowered 80 mm at 2026-02-17 22:00, so that's taken off its readings from then on.
  The gauge didn't fully measure the high tide of 2026-02-13 13:00.
  The gauge didn't fully measure the high tide of 2026-02-22 06:00.
  The gauge didn't fully measure the high tide of 2026-02-23 07:00.
