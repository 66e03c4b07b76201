// What a dry note shows that a place withstood.
import server/scenarios { CommandResult, run_command, write_file }
import ../main { with_tool }
import ../samples { Row }
import ./setup { as_predicted, curve, expect_output, set_waves, with_points, write_records }

test "a road that's dry an hour before a swell hasn't withstood it" with scenarios {
  var records = as_predicted(curve([2700, 2600, 2900, 2600, 2750]), wave_step: 1h)
  set_waves(edit records, 3000, "01 06:00")
  set_waves(edit records, 3500, "02 07:00")
  set_waves(edit records, 3200, "03 06:00")
  written = [
    "2026-01-01 06:00Z,Ocean road,wet",
    "2026-01-01 06:00Z,Point,wet",
    "2026-01-02 06:00Z,Ocean road,dry",
    "2026-01-02 07:00Z,Point,dry",
  ]
  expected = """
    episode,place,flood,cause,high_tide,peak_time,gauge,measured_mm,predicted_mm,rise_mm,waves_m
    1,Ocean road,seen,waves,2026-01-01 06:00+00:00,2026-01-01 06:00+00:00,complete,2700,2700,0,3
    1,Point,seen,waves,2026-01-01 06:00+00:00,2026-01-01 06:00+00:00,complete,2700,2700,0,3
    2,Ocean road,likely,waves,2026-01-03 06:00+00:00,2026-01-03 06:00+00:00,complete,2750,2750,0,3.2

    """
  expect_output(records, written, "--csv floods", expected)
}

// The jetty and the path are noted dry in seas 50 and 51 mm below the surge's top.
test "a dry note from nine minutes before a brief surge doesn't hide it" with scenarios {
  var records = as_predicted(curve(List.filled(4, 1500), low: 500))
  records.predictions = with_points(records.predictions, [("02 05:55", 1499), ("02 06:05", 1499)])
  records.sea = with_points(records.sea, [
    ("02 05:55", 1500),
    ("02 06:03", 1500),
    ("02 06:04", 2100),
    ("02 06:05", 2050),
    ("02 06:06", 2049),
    ("02 06:07", 1500),
  ])
  records.places = [Row { name: "Road", floods_at: 1700 }]
  written = """
    time,place,state,comment
    2026-01-02 05:55Z,Road,dry,"Looked at the road, the field, the pit, and the ramp.
    All dry, so far."
    2026-01-02 06:05Z,Jetty,dry,
    2026-01-02 06:06Z,Path,dry,
    """
  expected = """
    4 high tides, from 2026-01-01 06:00 to 2026-01-02 18:00 (UTC+00:00).
    1 episode, with 0 floods seen and 1 more likely.
    Levels are in millimeters above the gauge's original zero, and waves are in meters.
    A cause has a "?" if no dry note shows that the place stays dry without it.

    Places
      Place  Floods at  Dry at  Delay  Tides wet  Tides dry  Overruled
      Jetty          -    2100      -          0          1          0
      Path           -    2049      -          0          1          0
      Road        1700    1500      -          0          1          0

    Episode 1: 1 high tide, which nobody noted
      Peak              Measured  Predicted  Rise  Waves  Place  Flood   Cause
      2026-01-02 06:04      2100       1500  +600    1.0  Road   likely  raised sea

    Likely floods that nobody noted
      Peak              Measured  Predicted  Rise  Waves  Place  Flood   Cause
      2026-01-02 06:04      2100       1500  +600    1.0  Road   likely  raised sea

    Floods better explained by waves
      None.

    About the records
      Road has a surveyed level of 1700, and its notes alone give none.

    """
  with_tool(() => {
    write_records(records)
    write_file("in/notes.csv", written)
    expect run_command("in --places places.csv") == CommandResult { stdout: expected }
  })
}
