// Which tide a note is about.
import server/scenarios
import ../samples { Row }
import ./setup {
  as_predicted, curve, expect_output, january, raise_sea, set_levels, set_waves, spaced,
}

test "with one tide a day, a wet note five hours before a peak is about that peak" with scenarios {
  day = [
    600, 614, 654, 717, 800, 896, 1000, 1104, 1200, 1283, 1346, 1386,
    1400, 1386, 1346, 1283, 1200, 1104, 1000, 896, 800, 717, 654, 614,
  ]
  var records = as_predicted(spaced(1h, day.repeat(3) + [day[0]]))
  raise_sea(edit records, 400, "02 00:00", until: "02 23:00")
  expected = """
    3 high tides, from 2026-01-01 12:00 to 2026-01-03 12:00 (UTC+00:00).
    1 episode, with 1 flood seen and 0 more likely.
    Levels are in millimeters above the gauge's original zero, and waves are in meters.
    A cause has a "?" if no dry note shows that the place stays dry without it.

    Places
      Place  Floods at  Dry at  Delay  Tides wet  Tides dry  Overruled
      Road        1800       -   0h00          1          0          0

    Episode 1: 1 high tide
      Peak              Measured  Predicted  Rise  Waves  Place  Flood  Cause
      2026-01-02 12:00      1800       1400  +400    1.0  Road   seen   raised sea?
      It may have begun earlier: no note rules out a flood on the tide before it (Road).
      It may have gone on: no note rules out a flood on the tide after it (Road).

    Likely floods that nobody noted
      None.

    Floods better explained by waves
      None.

    """
  expect_output(records, ["2026-01-02 07:00Z,Road,wet"], "", expected)
}

test "a wet note at the top of an early surge is about that surge" with scenarios {
  var records = as_predicted(curve(List.filled(4, 1150), low: 850))
  set_levels(edit records, [("01 12:00", 1100), ("01 13:00", 1500), ("01 14:00", 1300)])
  set_waves(edit records, 3000, "01 00:00", until: "03 00:00")
  records.places = [Row { name: "Road", floods_at: 1400 }, Row { name: "Jetty", floods_at: 1400 }]
  written = ["2026-01-01 13:00Z,Road,wet", "2026-01-01 12:50Z,Jetty,wet"]
  expected = """
    episode,place,flood,cause,high_tide,peak_time,gauge,measured_mm,predicted_mm,rise_mm,waves_m
    1,Jetty,seen,raised sea?,2026-01-01 18:00+00:00,2026-01-01 13:00+00:00,complete,1500,1150,350,3
    1,Road,seen,raised sea?,2026-01-01 18:00+00:00,2026-01-01 13:00+00:00,complete,1500,1150,350,3

    """
  expect_output(records, written, "--places places.csv --csv floods", expected)
}

test "a late flood stays with its tide, though a lower one comes ten hours later" with scenarios {
  day = [
    1407, 1463, 1435, 1348, 1237, 1140, 1085, 1085, 1130, 1197, 1250, 1256,
    1193, 1057, 865, 652, 463, 340, 315, 396, 570, 803, 1050, 1263,
  ]
  var records = as_predicted(spaced(1h, day.repeat(3) + [day[0]]))
  raise_sea(edit records, 100, "01 20:00", until: "02 05:00")
  expected = """
    6 high tides, from 2026-01-01 01:00 to 2026-01-03 11:00 (UTC+00:00).
    1 episode, with 1 flood seen and 0 more likely.
    Levels are in millimeters above the gauge's original zero, and waves are in meters.
    A cause has a "?" if no dry note shows that the place stays dry without it.

    Places
      Place  Floods at  Dry at  Delay  Tides wet  Tides dry  Overruled
      Pit         1563       -   6h30          1          0          0

    Episode 1: 1 high tide
      Peak              Measured  Predicted  Rise  Waves  Place  Flood  Cause
      2026-01-02 01:00      1563       1463  +100    1.0  Pit    seen   raised sea?
      It may have begun earlier: no note rules out a flood on the tide before it (Pit).
      It may have gone on: no note rules out a flood on the tide after it (Pit).

    Likely floods that nobody noted
      None.

    Floods better explained by waves
      None.

    About the records
      The gauge didn't fully measure the high tide of 2026-01-01 01:00.

    """
  expect_output(records, ["2026-01-02 07:30Z,Pit,wet"], "", expected)
}

test "a tide's notes end 8 hours after a late peak, if that was fully measured" with scenarios {
  var records = as_predicted(curve(List.filled(6, 1500), low: 500))
  set_levels(edit records, [("01 19:00", 1700), ("01 20:00", 1900), ("01 21:00", 1500)])
  records.sea.retain(level => not (january("02 15:00") <= level.time <= january("02 21:00")))
  records.places = ["Pit", "Road", "Well"].map(name => Row { name, floods_at: 1800 })
  written = [
    "2026-01-02 03:59Z,Pit,wet",
    "2026-01-02 04:00Z,Road,wet",
    "2026-01-03 01:59Z,Well,wet",
  ]
  expected = """
    6 high tides, from 2026-01-01 06:00 to 2026-01-03 18:00 (UTC+00:00).
    1 episode, with 3 floods seen and 2 more likely.
    Levels are in millimeters above the gauge's original zero, and waves are in meters.
    A cause has a "?" if no dry note shows that the place stays dry without it.

    Places
      Place  Floods at  Dry at  Delay  Tides wet  Tides dry  Overruled
      Pit         1800       -   7h59          1          0          0
      Road        1800       -   0h00          1          0          1
      Well        1800       -      -          1          0          0

    Episode 1: 3 high tides
      Peak              Measured  Predicted    Rise  Waves  Place  Flood   Cause
      2026-01-01 20:00      1900       1500    +400    1.0  Pit    seen    raised sea?
                                                       1.0  Road   likely  raised sea?
                                                       1.0  Well   likely  raised sea?
      2026-01-02 06:00      1500       1500       0    1.0  Road   seen    unexplained
      2026-01-02 14:00     >=750       1500  >=-750    1.0  Well   seen    unknown (gauge gap)
      It may have begun earlier: no note rules out a flood on the tide before it (Pit, Road, Well).
      It may have gone on: no note rules out a flood on the tide after it (Well).

    Likely floods that nobody noted
      Peak              Measured  Predicted  Rise  Waves  Place  Flood   Cause
      2026-01-01 20:00      1900       1500  +400    1.0  Road   likely  raised sea?
                                                     1.0  Well   likely  raised sea?

    Floods better explained by waves
      None.

    About the records
      Pit has a surveyed level of 1800, and its notes alone give 1900.
      Road has a surveyed level of 1800, and its notes alone give 1500.
      Well has a surveyed level of 1800, and its notes alone give none.
      The gauge didn't fully measure the high tide of 2026-01-02 18:00.

    """
  expect_output(records, written, "--places places.csv", expected)
}

test "a wet note with no tide is set apart, and keeps its own spelling" with scenarios {
  var records = as_predicted(curve([2900, 2700, 2700, 2800, 2600]))
  records.predictions.retain(
    level => not (january("02 02:00") <= level.time <= january("02 10:00"))
  )
  records.sea.retain(level => level.time < january("03 00:00"))
  records.waves.retain(wave => wave.time < january("02 12:00"))
  written = [
    "2026-01-01 06:00Z,Jetty,wet",
    "2026-01-02 06:00Z,JETTY,wet",
    "2026-01-02 06:30Z,Jetty,dry",
    "2026-01-04 18:00Z,Jetty,dry",
    "2026-01-02 18:00Z,Jetty,wet",
    "2026-01-03 06:00Z,Jetty,wet",
  ]
  expected = """
    4 high tides, from 2026-01-01 06:00 to 2026-01-03 06:00 (UTC+00:00).
    2 episodes, with 3 floods seen and 0 more likely.
    Levels are in millimeters above the gauge's original zero, and waves are in meters.
    A cause has a "?" if no dry note shows that the place stays dry without it.

    Places
      Place  Floods at  Dry at  Delay  Tides wet  Tides dry  Overruled
      Jetty       2900       -   0h00          3          0          0

    Episode 1: 1 high tide
      Peak              Measured  Predicted  Rise  Waves  Place  Flood  Cause
      2026-01-01 06:00      2900       2900     0    1.0  Jetty  seen   tide alone
      It may have begun earlier: the tide before it wasn't fully measured.
      It may have gone on: no note rules out a flood on the tide after it (Jetty).

    Episode 2: 2 high tides
      Peak              Measured  Predicted  Rise  Waves  Place  Flood  Cause
      2026-01-02 18:00      2800       2800     0      -  Jetty  seen   unknown (no wave record)
      2026-01-03 06:00         -       2600     -      -  Jetty  seen   unknown (gauge gap)
      It may have begun earlier: the tide before it wasn't fully measured.
      It may have gone on: the tide after it wasn't fully measured.

    Likely floods that nobody noted
      None.

    Floods better explained by waves
      None.

    About the records
      The predictions have a gap between the high tides of 2026-01-01 18:00 and 2026-01-02 18:00.
      The gauge didn't fully measure the high tide of 2026-01-03 06:00.
      There's no wave record for the 2 high tides from 2026-01-02 18:00 to 2026-01-03 06:00.
      JETTY was seen wet at 2026-01-02 06:00, but the predictions don't cover that tide.
      The predictions don't cover 2 dry notes.

    """
  expect_output(records, written, "", expected)
}
