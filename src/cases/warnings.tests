// The warnings that an episode may have begun earlier, or gone on.
import server/scenarios
import ./setup { as_predicted, curve, expect_output, january, set_waves, with_points }

test "a tide that nobody noted, 1 mm under a flood, ends an episode with a warning" with scenarios {
  records = as_predicted(curve([2800, 2900, 2899, 2900, 2800]), wave_step: 1h)
  written = [
    "2026-01-01 06:00Z,Airstrip,dry",
    "2026-01-01 18:00Z,Airstrip,wet",
    "2026-01-02 18:00Z,Airstrip,wet",
  ]
  expected = """
    5 high tides, from 2026-01-01 06:00 to 2026-01-03 06:00 (UTC+00:00).
    2 episodes, with 2 floods seen and 0 more likely.
    Levels are in millimeters above the gauge's original zero, and waves are in meters.
    A cause has a "?" if no dry note shows that the place stays dry without it.

    Places
      Place     Floods at  Dry at  Delay  Tides wet  Tides dry  Overruled
      Airstrip       2900    2800   0h00          2          1          0

    Episode 1: 1 high tide
      Peak              Measured  Predicted  Rise  Waves  Place     Flood  Cause
      2026-01-01 18:00      2900       2900     0    1.0  Airstrip  seen   tide alone
      It may have gone on: no note rules out a flood on the tide after it (Airstrip).

    Episode 2: 1 high tide
      Peak              Measured  Predicted  Rise  Waves  Place     Flood  Cause
      2026-01-02 18:00      2900       2900     0    1.0  Airstrip  seen   tide alone
      It may have begun earlier: no note rules out a flood on the tide before it (Airstrip).

    Likely floods that nobody noted
      None.

    Floods better explained by waves
      None.

    """
  expect_output(records, written, "", expected)
}

// The dry notes at the jetty and the pit show seas 50 and 51 mm below the second peak.
test "the warning names each place that no note clears" with scenarios {
  var records = as_predicted(curve([2900, 2850, 2500, 2600, 2550]), wave_step: 1h)
  records.sea = with_points(records.sea, [("01 18:30", 2800), ("01 18:40", 2799)])
  set_waves(edit records, 3000, "02 18:00")
  set_waves(edit records, 2500, "03 06:00")
  written = [
    "2026-01-01 06:00Z,Airstrip,wet",
    "2026-01-01 06:00Z,Jetty,wet",
    "2026-01-01 06:00Z,Taro pit,wet",
    "2026-01-01 18:30Z,Jetty,dry",
    "2026-01-01 18:40Z,Taro pit,dry",
    "2026-01-02 18:00Z,Ocean road,wet",
    "2026-01-01 18:00Z,Ocean road,dry",
  ]
  expected = """
    5 high tides, from 2026-01-01 06:00 to 2026-01-03 06:00 (UTC+00:00).
    2 episodes, with 4 floods seen and 0 more likely.
    Levels are in millimeters above the gauge's original zero, and waves are in meters.
    A cause has a "?" if no dry note shows that the place stays dry without it.

    Places
      Place       Floods at  Dry at  Delay  Tides wet  Tides dry  Overruled
      Airstrip         2900       -   0h00          1          0          0
      Jetty            2900    2800   0h00          1          1          0
      Ocean road          -    2850   0h00          1          1          0
      Taro pit         2900    2799   0h00          1          1          0

    Episode 1: 1 high tide
      Peak              Measured  Predicted  Rise  Waves  Place     Flood  Cause
      2026-01-01 06:00      2900       2900     0    1.0  Airstrip  seen   tide alone
                                                     1.0  Jetty     seen   tide alone
                                                     1.0  Taro pit  seen   tide alone
      It may have begun earlier: the tide before it wasn't fully measured.
      It may have gone on: no note rules out a flood on the tide after it (Airstrip, Taro pit).

    Episode 2: 1 high tide
      Peak              Measured  Predicted  Rise  Waves  Place       Flood  Cause
      2026-01-02 18:00      2600       2600     0    3.0  Ocean road  seen   waves
      It may have gone on: no note rules out a flood on the tide after it (Ocean road).

    Likely floods that nobody noted
      None.

    Floods better explained by waves
      Peak              Measured  Predicted  Rise  Waves  Place       Flood  Cause
      2026-01-02 18:00      2600       2600     0    3.0  Ocean road  seen   waves

    """
  expect_output(records, written, "", expected)
}

test "a dry note doesn't clear a road if a swell came after it" with scenarios {
  var records = as_predicted(curve([2600, 2600, 2600, 2600, 2900]))
  set_waves(edit records, 3000, "01 15:00", until: "01 18:00")
  set_waves(edit records, 3200, "02 09:00")
  written = [
    "2026-01-01 06:00Z,Ocean road,dry",
    "2026-01-01 18:00Z,Ocean road,wet",
    "2026-01-02 06:00Z,Ocean road,dry",
    "2026-01-03 06:00Z,Ocean road,dry",
  ]
  expected = """
    5 high tides, from 2026-01-01 06:00 to 2026-01-03 06:00 (UTC+00:00).
    1 episode, with 1 flood seen and 0 more likely.
    Levels are in millimeters above the gauge's original zero, and waves are in meters.
    A cause has a "?" if no dry note shows that the place stays dry without it.

    Places
      Place       Floods at  Dry at  Delay  Tides wet  Tides dry  Overruled
      Ocean road          -    2900   0h00          1          3          0

    Episode 1: 1 high tide
      Peak              Measured  Predicted  Rise  Waves  Place       Flood  Cause
      2026-01-01 18:00      2600       2600     0    3.0  Ocean road  seen   waves
      It may have gone on: no note rules out a flood on the tide after it (Ocean road).

    Likely floods that nobody noted
      None.

    Floods better explained by waves
      Peak              Measured  Predicted  Rise  Waves  Place       Flood  Cause
      2026-01-01 18:00      2600       2600     0    3.0  Ocean road  seen   waves

    """
  expect_output(records, written, "", expected)
}

test "\"Dry at\" doesn't clear a road if the buoy failed after a flood in high waves"
    with scenarios {
  var records = as_predicted(curve([2600, 2800, 2600, 2700]))
  set_waves(edit records, 3000, "01 15:00", until: "01 18:00")
  records.waves.retain(wave => not (january("02 00:00") <= wave.time < january("02 12:00")))
  written = ["2026-01-01 18:00Z,Ocean road,wet", "2026-01-02 18:00Z,Ocean road,dry"]
  expected = """
    4 high tides, from 2026-01-01 06:00 to 2026-01-02 18:00 (UTC+00:00).
    1 episode, with 1 flood seen and 0 more likely.
    Levels are in millimeters above the gauge's original zero, and waves are in meters.
    A cause has a "?" if no dry note shows that the place stays dry without it.

    Places
      Place       Floods at  Dry at  Delay  Tides wet  Tides dry  Overruled
      Ocean road          -    2700   0h00          1          1          0

    Episode 1: 1 high tide
      Peak              Measured  Predicted  Rise  Waves  Place       Flood  Cause
      2026-01-01 18:00      2800       2800     0    3.0  Ocean road  seen   waves?
      It may have gone on: no note rules out a flood on the tide after it (Ocean road).

    Likely floods that nobody noted
      None.

    Floods better explained by waves
      Peak              Measured  Predicted  Rise  Waves  Place       Flood  Cause
      2026-01-01 18:00      2800       2800     0    3.0  Ocean road  seen   waves?

    About the records
      There's no wave record for the high tide of 2026-01-02 06:00.

    """
  expect_output(records, written, "", expected)
}
