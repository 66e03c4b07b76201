// What a wet note shows of a flood's waves, and what it teaches.
import server/scenarios
import ../samples { Row }
import ./setup { as_predicted, curve, expect_output, set_waves }

test "a swell that comes five hours after a wet note isn't blamed for it" with scenarios {
  var records = as_predicted(curve([2900, 2700, 2950]), wave_step: 1h)
  set_waves(edit records, 4000, "01 11:00")
  expected = """
    episode,place,flood,cause,high_tide,peak_time,gauge,measured_mm,predicted_mm,rise_mm,waves_m
    1,Taro pit,seen,tide alone,2026-01-01 06:00+00:00,2026-01-01 06:00+00:00,complete,2900,2900,0,1
    2,Taro pit,likely,tide alone,2026-01-02 06:00+00:00,2026-01-02 06:00+00:00,complete,2950,2950,0,1

    """
  expect_output(records, ["2026-01-01 06:00Z,Taro pit,wet"], "--csv floods", expected)
}

test "a flood's waves end with the first reading at or after its last wet note" with scenarios {
  var records = as_predicted(curve([2900]), wave_step: 1h)
  set_waves(edit records, 3000, "01 07:00")
  set_waves(edit records, 3500, "01 08:00")
  set_waves(edit records, 4000, "01 09:00")
  written = [
    "2026-01-01 05:30Z,Jetty,wet",
    "2026-01-01 06:00Z,Lagoon road,wet",
    "2026-01-01 06:10Z,Ocean road,wet",
    "2026-01-01 05:30Z,Point,wet",
    "2026-01-01 07:10Z,Point,wet",
  ]
  expected = """
    episode,place,flood,cause,high_tide,peak_time,gauge,measured_mm,predicted_mm,rise_mm,waves_m
    1,Jetty,seen,tide alone,2026-01-01 06:00+00:00,2026-01-01 06:00+00:00,complete,2900,2900,0,1
    1,Lagoon road,seen,tide alone,2026-01-01 06:00+00:00,2026-01-01 06:00+00:00,complete,2900,2900,0,1
    1,Ocean road,seen,waves?,2026-01-01 06:00+00:00,2026-01-01 06:00+00:00,complete,2900,2900,0,3
    1,Point,seen,waves?,2026-01-01 06:00+00:00,2026-01-01 06:00+00:00,complete,2900,2900,0,3.5

    """
  expect_output(records, written, "--csv floods", expected)
}

// Without the puddle, the dry note would show a low sea, and the second tide would be a likely
// flood.
test "an overruled wet note still sets the delay, which can hide a flood" with scenarios {
  var records = as_predicted(curve([2600, 2900, 2600]))
  records.places = [Row { name: "Road", floods_at: 2800 }]
  written = ["2026-01-01 11:00Z,Road,wet", "2026-01-01 23:00Z,Road,dry"]
  expected = """
    3 high tides, from 2026-01-01 06:00 to 2026-01-02 06:00 (UTC+00:00).
    1 episode, with 1 flood seen and 0 more likely.
    Levels are in millimeters above the gauge's original zero, and waves are in meters.
    A cause has a "?" if no dry note shows that the place stays dry without it.

    Places
      Place  Floods at  Dry at  Delay  Tides wet  Tides dry  Overruled
      Road        2800       -   5h00          1          1          2

    Episode 1: 1 high tide
      Peak              Measured  Predicted  Rise  Waves  Place  Flood  Cause
      2026-01-01 06:00      2600       2600     0    1.0  Road   seen   unexplained
      It may have begun earlier: the tide before it wasn't fully measured.

    Likely floods that nobody noted
      None.

    Floods better explained by waves
      None.

    About the records
      Road has a surveyed level of 2800, and its notes alone give none.

    """
  expect_output(records, written, "--places places.csv", expected)
}

test "a second wet note during a swell undoes a level that was learned in a calm" with scenarios {
  var records = as_predicted(curve([2700, 2600, 2900]))
  set_waves(edit records, 2250, "01 09:00")
  written = ["2026-01-01 06:00Z,Pit,wet", "2026-01-01 06:00Z,Well,wet", "2026-01-01 09:00Z,Pit,wet"]
  expected = """
    episode,place,flood,cause,high_tide,peak_time,gauge,measured_mm,predicted_mm,rise_mm,waves_m
    1,Pit,seen,waves?,2026-01-01 06:00+00:00,2026-01-01 06:00+00:00,complete,2700,2700,0,2.25
    1,Well,seen,tide alone,2026-01-01 06:00+00:00,2026-01-01 06:00+00:00,complete,2700,2700,0,1
    2,Well,likely,tide alone,2026-01-02 06:00+00:00,2026-01-02 06:00+00:00,complete,2900,2900,0,1

    """
  expect_output(records, written, "--csv floods --high-waves 2.25", expected)
}
