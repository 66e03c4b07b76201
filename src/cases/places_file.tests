// What the places file changes: surveys, arcs and a place's own high waves.
import server/scenarios
import ../samples { Row }
import ./setup { as_predicted, curve, expect_output, raise_sea, set_waves }

test "a survey overrules a puddle, and floods a place that nobody noted" with scenarios {
  var records = as_predicted(curve([2600, 2750, 2900, 2700]))
  raise_sea(edit records, 60, "01 12:00", until: "01 23:00")
  records.places = [
    Row { name: "Airstrip", floods_at: 2800 },
    Row { name: "Clinic", floods_at: 2900 },
    Row { name: "Jetty", floods_at: 2805 },
    Row { name: "School" },
  ]
  written = [
    "2026-01-01 06:00Z,airstrip,wet",
    "2026-01-02 18:00Z,airstrip,dry",
    "2026-01-02 06:00Z,Jetty,wet",
  ]
  expected = """
    4 high tides, from 2026-01-01 06:00 to 2026-01-02 18:00 (UTC+00:00).
    1 episode, with 2 floods seen and 4 more likely.
    Levels are in millimeters above the gauge's original zero, and waves are in meters.
    A cause has a "?" if no dry note shows that the place stays dry without it.

    Places
      Place     Floods at  Dry at  Delay  Tides wet  Tides dry  Overruled
      Airstrip       2800    2700   0h00          1          1          1
      Clinic         2900       -      -          0          0          0
      Jetty          2805       -   0h00          1          0          0
      School            -       -      -          0          0          0

    Episode 1: 3 high tides
      Peak              Measured  Predicted  Rise  Waves  Place     Flood   Cause
      2026-01-01 06:00      2600       2600     0    1.0  Airstrip  seen    unexplained
      2026-01-01 18:00      2810       2750   +60    1.0  Airstrip  likely  raised sea?
                                                     1.0  Jetty     likely  raised sea?
      2026-01-02 06:00      2900       2900     0    1.0  Airstrip  likely  tide alone
                                                     1.0  Clinic    likely  tide alone
                                                     1.0  Jetty     seen    tide alone
      It may have begun earlier: the tide before it wasn't fully measured.
      It may have gone on: no note rules out a flood on the tide after it (Clinic, Jetty).

    Likely floods that nobody noted
      Peak              Measured  Predicted  Rise  Waves  Place     Flood   Cause
      2026-01-01 18:00      2810       2750   +60    1.0  Airstrip  likely  raised sea?
                                                     1.0  Jetty     likely  raised sea?
      2026-01-02 06:00      2900       2900     0    1.0  Airstrip  likely  tide alone
                                                     1.0  Clinic    likely  tide alone

    Floods better explained by waves
      None.

    About the records
      Airstrip has a surveyed level of 2800, and its notes alone give none.
      Clinic has a surveyed level of 2900, and its notes alone give none.
      Jetty has a surveyed level of 2805, and its notes alone give 2900.

    """
  expect_output(records, written, "--places places.csv", expected)
}

test "each shore is flooded only by the swells that it faces" with scenarios {
  var records = as_predicted(curve([2600, 2700, 2700, 2700]))
  set_waves(edit records, 1000, "01 00:00", until: "03 00:00", from: 90)
  set_waves(edit records, 3000, "01 03:00", until: "01 09:00", from: 90)
  set_waves(edit records, 3500, "01 15:00", until: "01 21:00", from: 270)
  set_waves(edit records, 3000, "02 03:00", until: "02 09:00", from: 100)
  set_waves(edit records, 3500, "02 15:00", until: "02 21:00", from: 260)
  records.places = [
    Row { name: "East road", arc: (45_000, 135_000) },
    Row { name: "West shore", arc: (225_000, 315_000) },
  ]
  written = [
    "2026-01-01 06:00Z,East road,wet",
    "2026-01-01 18:00Z,East road,dry",
    "2026-01-01 18:00Z,West shore,wet",
  ]
  expected = """
    episode,place,flood,cause,high_tide,peak_time,gauge,measured_mm,predicted_mm,rise_mm,waves_m
    1,East road,seen,waves,2026-01-01 06:00+00:00,2026-01-01 06:00+00:00,complete,2600,2600,0,3
    1,West shore,seen,waves?,2026-01-01 18:00+00:00,2026-01-01 18:00+00:00,complete,2700,2700,0,3.5
    1,East road,likely,waves,2026-01-02 06:00+00:00,2026-01-02 06:00+00:00,complete,2700,2700,0,3
    1,West shore,likely,waves?,2026-01-02 18:00+00:00,2026-01-02 18:00+00:00,complete,2700,2700,0,3.5

    """
  expect_output(records, written, "--places places.csv --csv floods", expected)
}

test "an arc crosses north with its ends, and no swell without a direction is withstood"
    with scenarios {
  var records = as_predicted(curve(List.filled(7, 2600)))
  set_waves(edit records, 1000, "01 00:00", until: "04 12:00", from: 90)
  set_waves(edit records, 3000, "01 03:00", until: "01 09:00", from: 360)
  set_waves(edit records, 3000, "01 15:00", until: "01 21:00", from: 315)
  set_waves(edit records, 3000, "02 03:00", until: "02 09:00", from: 314)
  set_waves(edit records, 3000, "02 15:00", until: "02 21:00", from: 45)
  set_waves(edit records, 3000, "03 03:00", until: "03 09:00", from: 46)
  set_waves(edit records, 3000, "03 15:00", until: "03 21:00", from: none)
  set_waves(edit records, 3000, "04 03:00", until: "04 09:00", from: none)
  records.places = [Row { name: "North Point", arc: (315_000, 45_000) }]
  written = ["2026-01-01 06:00Z,north point,wet", "2026-01-04 06:00Z,north point,dry"]
  expected = """
    episode,place,flood,cause,high_tide,peak_time,gauge,measured_mm,predicted_mm,rise_mm,waves_m
    1,North Point,seen,waves,2026-01-01 06:00+00:00,2026-01-01 06:00+00:00,complete,2600,2600,0,3
    1,North Point,likely,waves,2026-01-01 18:00+00:00,2026-01-01 18:00+00:00,complete,2600,2600,0,3
    2,North Point,likely,waves,2026-01-02 18:00+00:00,2026-01-02 18:00+00:00,complete,2600,2600,0,3
    3,North Point,likely,waves,2026-01-03 18:00+00:00,2026-01-03 18:00+00:00,complete,2600,2600,0,3

    """
  expect_output(records, written, "--places places.csv --csv floods", expected)
}

test "a place has its own high waves, and a swell outside an arc teaches no level" with scenarios {
  var records = as_predicted(curve([2600, 2700, 2800, 2900]))
  set_waves(edit records, 1000, "01 00:00", until: "03 00:00", from: 90)
  set_waves(edit records, 1800, "01 03:00", until: "01 09:00", from: 90)
  set_waves(edit records, 3000, "01 15:00", until: "01 21:00", from: 270)
  set_waves(edit records, 1800, "02 03:00", until: "02 09:00", from: 90)
  records.places = [
    Row { name: "Causeway", high_waves: 1800 },
    Row { name: "East road", arc: (45_000, 135_000) },
  ]
  written = [
    "2026-01-01 06:00Z,Causeway,wet",
    "2026-01-01 06:00Z,Taro pit,wet",
    "2026-01-01 18:30Z,East road,wet",
    "2026-01-02 18:00Z,East road,wet",
  ]
  expected = """
    episode,place,flood,cause,high_tide,peak_time,gauge,measured_mm,predicted_mm,rise_mm,waves_m
    1,Causeway,seen,waves?,2026-01-01 06:00+00:00,2026-01-01 06:00+00:00,complete,2600,2600,0,1.8
    1,Taro pit,seen,tide alone,2026-01-01 06:00+00:00,2026-01-01 06:00+00:00,complete,2600,2600,0,1.8
    1,Causeway,likely,waves?,2026-01-01 18:00+00:00,2026-01-01 18:00+00:00,complete,2700,2700,0,3
    1,East road,seen,unexplained,2026-01-01 18:00+00:00,2026-01-01 18:00+00:00,complete,2700,2700,0,1
    1,Taro pit,likely,tide alone,2026-01-01 18:00+00:00,2026-01-01 18:00+00:00,complete,2700,2700,0,3
    1,Causeway,likely,waves?,2026-01-02 06:00+00:00,2026-01-02 06:00+00:00,complete,2800,2800,0,1.8
    1,Taro pit,likely,tide alone,2026-01-02 06:00+00:00,2026-01-02 06:00+00:00,complete,2800,2800,0,1.8
    1,East road,seen,tide alone,2026-01-02 18:00+00:00,2026-01-02 18:00+00:00,complete,2900,2900,0,1
    1,Taro pit,likely,tide alone,2026-01-02 18:00+00:00,2026-01-02 18:00+00:00,complete,2900,2900,0,1

    """
  expect_output(records, written, "--places places.csv --csv floods", expected)
}
