// These tests run the real main on a simulated machine.
import server/scenarios { CommandResult, run_command, start_command, write_file }
import ./fixtures { levels_csv, places_header, tides_of, without_hours }
import ./gauge { ZeroChange }
import ./samples { Records, Row }
import ./series { Point, Series }
import ./cases/setup {
  as_predicted, curve, expect_output, january, raise_sea, set_levels, set_waves, spaced,
  with_points, write_records,
}

// The gauge's zero is raised by 100 mm at hour 12. It misses the third crest and the whole fourth.
fn gauge_csv() -> Text {
  points = tides_of([1200, 1500, 1200]).points.map(point => {
    Point { ..point, mm: if point.time < fixtures.hour(12) { point.mm } else { point.mm - 100 } }
  })

  levels_csv(without_hours(Series { points }, 30, 36).points)
}

const notes_csv = """
  time,place,state
  1970-01-01 06:00Z,Road,wet
  1970-01-01 18:00Z,Road,dry
  1970-01-01 20:00Z,Pit,wet
  1970-01-01 08:00Z,Pit,dry
  1970-01-02 20:00Z,Pit,wet
  1970-01-05 20:00Z,Pit,wet
  """

// Runs a scene on a machine that has the tool, and a few days of records in the folder "in".
pub fn with_tool(scene: fn()) {
  scenarios.run(main, autostart: false, files: [("in/zero.csv", "")], () => {
    write_file("in/gauge.csv", gauge_csv())
    write_file("in/predictions.csv", levels_csv(tides_of([1250, 1200, 1200, 1200]).points))
    write_file("in/zero.csv", "time,raised_mm\n1970-01-01 12:00Z,100\n")
    write_file("in/waves.csv", "time,height_m\n1970-01-01 03:00Z,1.5\n1970-01-01 09:00Z,2.25\n")
    write_file("in/notes.csv", notes_csv)
    scene()
  })
}

test "each tide is split, after the zero is corrected" with scenarios {
  with_tool(() => {
    expected = """
      high_tide,peak_time,gauge,measured_mm,predicted_mm,rise_mm,waves_m
      1969-12-31 19:00-11:00,1969-12-31 19:00-11:00,complete,1200,1250,-50,2.25
      1970-01-01 07:00-11:00,1970-01-01 07:00-11:00,complete,1500,1200,300,
      1970-01-01 19:00-11:00,1970-01-01 18:00-11:00,partial,1000,1200,-200,
      1970-01-02 07:00-11:00,,missing,,1200,,

      """
    warnings = """
      water-rise: The gauge's zero was raised 100 mm at 1970-01-01 01:00, so that's added to its readings from then on.
      water-rise: The gauge didn't fully measure the 2 high tides from 1970-01-01 19:00 to 1970-01-02 07:00.
      water-rise: There's no wave record for the 3 high tides from 1970-01-01 07:00 to 1970-01-02 07:00.
      water-rise: Pit was seen wet at 1970-01-05 09:00, but the predictions don't cover that tide.

      """
    expect run_command("in --csv tides --utc-offset -11:00")
      == CommandResult { stdout: expected, stderr: warnings }
  })
}

test "each flood is listed with its episode and its cause" with scenarios {
  with_tool(() => {
    expected = """
      episode,place,flood,cause,high_tide,peak_time,gauge,measured_mm,predicted_mm,rise_mm,waves_m
      "1","Road","seen","waves","1970-01-01 06:00+00:00","1970-01-01 06:00+00:00","complete","1200","1250","-50","2.25"
      1,Pit,seen,raised sea,1970-01-01 18:00+00:00,1970-01-01 18:00+00:00,complete,1500,1200,300,
      2,Pit,seen,unknown (gauge gap),1970-01-02 18:00+00:00,,missing,,1200,,

      """
    warnings = """
      water-rise: The gauge's zero was raised 100 mm at 1970-01-01 12:00, so that's added to its readings from then on.
      water-rise: The gauge didn't fully measure the 2 high tides from 1970-01-02 06:00 to 1970-01-02 18:00.
      water-rise: There's no wave record for the 3 high tides from 1970-01-01 18:00 to 1970-01-02 18:00.
      water-rise: Pit was seen wet at 1970-01-05 20:00, but the predictions don't cover that tide.

      """
    expect run_command("in --csv floods --high-waves 2.25")
      == CommandResult { stdout: expected, stderr: warnings }
    expect run_command("in --csv floods").stdout.contains("unexplained")
  })
}

test "the report has the places, the episodes, the likely floods and the waves" with scenarios {
  with_tool(() => {
    write_file("in/notes.csv", notes_csv + "\n1970-01-01 06:10Z,Wharf,wet")
    expected = """
      4 high tides, from 1970-01-01 06:00 to 1970-01-02 18:00 (UTC+00:00).
      2 episodes, with 4 floods seen and 1 more likely.
      Levels are in millimeters above the gauge's original zero, and waves are in meters.
      A cause has a "?" if no dry note shows that the place stays dry without it.

      Places
        Place  Floods at  Dry at  Delay  Tides wet  Tides dry  Overruled
        Pit         1500    1200   2h00          2          1          0
        Road           -    1500   0h00          1          1          1
        Wharf       1200       -   0h10          1          0          0

      Episode 1: 2 high tides
        Peak              Measured  Predicted  Rise  Waves  Place  Flood   Cause
        1970-01-01 06:00      1200       1250   -50   2.25  Road   seen    unexplained
                                                      2.25  Wharf  seen    tide alone
        1970-01-01 18:00      1500       1200  +300      -  Pit    seen    raised sea
                                                         -  Wharf  likely  tide alone
        It may have begun earlier: the tide before it wasn't fully measured.
        It may have gone on: the tide after it wasn't fully measured.

      Episode 2: 1 high tide
        Peak              Measured  Predicted  Rise  Waves  Place  Flood  Cause
        1970-01-02 18:00         -       1200     -      -  Pit    seen   unknown (gauge gap)
        It may have begun earlier: the tide before it wasn't fully measured.
        It may have gone on: the tide after it wasn't fully measured.

      Likely floods that nobody noted
        Peak              Measured  Predicted  Rise  Waves  Place  Flood   Cause
        1970-01-01 18:00      1500       1200  +300      -  Wharf  likely  tide alone

      Floods better explained by waves
        None.

      About the records
        The gauge's zero was raised 100 mm at 1970-01-01 12:00, so that's added to its readings from then on.
        The gauge didn't fully measure the 2 high tides from 1970-01-02 06:00 to 1970-01-02 18:00.
        There's no wave record for the 3 high tides from 1970-01-01 18:00 to 1970-01-02 18:00.
        Pit was seen wet at 1970-01-05 20:00, but the predictions don't cover that tide.

      """
    expect run_command("in") == CommandResult { stdout: expected }
  })
}

test "a peak that the gauge may have missed is shown as a lower limit" with scenarios {
  with_tool(() => {
    write_file("in/notes.csv", "time,place,state\n1970-01-02 06:00Z,Pit\u{1b},wet")
    expect run_command("in").stdout.contains(
      "  1970-01-02 05:00    >=1000       1200  >=-200      -  Pit\u{fffd}   seen   unknown (gauge gap)\n"
    )
  })
}

test "a missing file or a wrong option exits with 2" with scenarios {
  with_tool(() => {
    expect run_command("x") == CommandResult {
      exit_code: 2,
      stderr: "water-rise: \"x/gauge.csv\": no such file or folder\n",
    }

    expect run_command("in --utc-offset 12").exit_code == 2
    expect run_command("--help").stdout.contains("usage")
  })
}

test "a places file has to be readable, and needs high waves to be above 0" with scenarios {
  with_tool(() => {
    expect run_command("in --places places.csv") == CommandResult {
      exit_code: 2,
      stderr: "water-rise: \"places.csv\": no such file or folder\n",
    }

    write_file("places.csv", places_header)
    expect run_command("in --places places.csv") == run_command("in")
    expect run_command("in --high-waves 0").exit_code == 0

    refused = run_command("in --high-waves 0 --places places.csv")
    expect refused.exit_code == 2
    expect refused.stderr.contains("--high-waves has to be above 0 with --places")
  })
}

test "--spike is a whole number of millimeters from 1 to 30000" with scenarios {
  with_tool(() => {
    expect run_command("in --spike 1").exit_code == 0
    expect run_command("in --spike 30000") == run_command("in")

    refused =
      run_command("in --spike {each("0", "-1", "30001", "1.5", "3e2", "0x10", "1_0", "x", "")}")
    expect refused.exit_code == 2 and refused.stdout.is_empty()
    expect refused.stderr.contains("--spike")
  })
}

test "a reader that goes away ends the tool with 141" with scenarios {
  with_tool(() => {
    process = start_command("in")
    process.close_output()
    expect process.wait_for_exit(1m) == 141
  })
}

test "a sea that's just as predicted isn't called raised between hourly predictions"
    with scenarios {
  records = Records {
    predictions: spaced(1h, [
      1000, 1126, 1470, 1940, 2410, 2754, 2880, 2754, 2410, 1940, 1470, 1126,
      1000, 1032, 1278, 1704, 2196, 2622, 2868, 2868, 2622, 2196, 1704, 1278, 1032,
    ]),
    sea: spaced(30m, [
      1000, 1032, 1126, 1275, 1470, 1697, 1940, 2183, 2410, 2605, 2754, 2848,
      2880, 2848, 2754, 2605, 2410, 2183, 1940, 1697, 1470, 1275, 1126, 1032,
      1000, 1000, 1032, 1127, 1278, 1475, 1704, 1950, 2196, 2425, 2622, 2773,
      2868, 2900, 2868, 2773, 2622, 2425, 2196, 1950, 1704, 1475, 1278, 1127, 1032,
    ]),
    waves: spaced(1h, List.filled(25, 1000)),
  }

  written = ["2026-01-01 06:00Z,Airstrip,wet", "2026-01-01 18:30Z,Airstrip,wet"]
  expected = """
    episode,place,flood,cause,high_tide,peak_time,gauge,measured_mm,predicted_mm,rise_mm,waves_m
    1,Airstrip,seen,tide alone,2026-01-01 06:00+00:00,2026-01-01 06:00+00:00,complete,2880,2880,0,1
    1,Airstrip,seen,tide alone,2026-01-01 18:00+00:00,2026-01-01 18:30+00:00,complete,2900,2899,1,1

    """
  expect_output(records, written, "--csv floods", expected)
}

// The tides have, in turn: no finer reading, one, a top that ends in half a millimeter, uneven
// predictions, and a finer reading that's too far from high water.
test "high water is between even predictions only if the gauge read between them" with scenarios {
  predicted = [
    1014, 1057, 1339, 1785, 2275, 2678, 2886, 2843, 2561, 2115, 1625, 1222,
    1014, 1057, 1339, 1785, 2275, 2678, 2886, 2843, 2561, 2115, 1625, 1222,
    1014, 1057, 1339, 1785, 2275, 2688, 2884, 2884, 2561, 2115, 1625, 1222,
    1014, 1057, 1339, 1785, 2275, 2678, 2886, 2843, 2561, 2115, 1625, 1222,
    1014, 1057, 1339, 1785, 2275, 2678, 2886, 2843, 2561, 2115, 1625, 1222, 1014,
  ]
  finer = [
    ("01 18:20", 2900),
    ("02 06:30", 2950),
    ("02 17:30", 2811),
    ("02 18:20", 2900),
    ("03 07:30", 2728),
  ]
  records = Records {
    predictions: with_points(spaced(1h, predicted), [("02 17:30", 2811)]),
    sea: with_points(spaced(1h, predicted), finer),
    changes: [ZeroChange { time: january("01 18:10"), raised_mm: 100 }],
    waves: spaced(1h, List.filled(61, 1000)),
  }

  expected = """
    high_tide,peak_time,gauge,measured_mm,predicted_mm,rise_mm,waves_m
    2026-01-01 06:00+00:00,2026-01-01 06:00+00:00,complete,2886,2886,0,1
    2026-01-01 18:00+00:00,2026-01-01 18:20+00:00,complete,2900,2900,0,1
    2026-01-02 06:00+00:00,2026-01-02 06:30+00:00,complete,2950,2909,41,1
    2026-01-02 18:00+00:00,2026-01-02 18:20+00:00,complete,2900,2886,14,1
    2026-01-03 06:00+00:00,2026-01-03 06:00+00:00,complete,2886,2886,0,1

    """
  expect_output(records, [], "--csv tides", expected)
}

test "a swell that comes five hours after a wet note isn't blamed for it" with scenarios {
  var records = as_predicted(curve([2900, 2700, 2950]), wave_step: 1h)
  set_waves(edit records, 4000, "01 11:00")
  expected = """
    episode,place,flood,cause,high_tide,peak_time,gauge,measured_mm,predicted_mm,rise_mm,waves_m
    1,Taro pit,seen,tide alone,2026-01-01 06:00+00:00,2026-01-01 06:00+00:00,complete,2900,2900,0,1
    2,Taro pit,likely,tide alone,2026-01-02 06:00+00:00,2026-01-02 06:00+00:00,complete,2950,2950,0,1

    """
  expect_output(records, ["2026-01-01 06:00Z,Taro pit,wet"], "--csv floods", expected)
}

test "a flood's waves end with the first reading at or after its last wet note" with scenarios {
  var records = as_predicted(curve([2900]), wave_step: 1h)
  set_waves(edit records, 3000, "01 07:00")
  set_waves(edit records, 3500, "01 08:00")
  set_waves(edit records, 4000, "01 09:00")
  written = [
    "2026-01-01 05:30Z,Jetty,wet",
    "2026-01-01 06:00Z,Lagoon road,wet",
    "2026-01-01 06:10Z,Ocean road,wet",
    "2026-01-01 05:30Z,Point,wet",
    "2026-01-01 07:10Z,Point,wet",
  ]
  expected = """
    episode,place,flood,cause,high_tide,peak_time,gauge,measured_mm,predicted_mm,rise_mm,waves_m
    1,Jetty,seen,tide alone,2026-01-01 06:00+00:00,2026-01-01 06:00+00:00,complete,2900,2900,0,1
    1,Lagoon road,seen,tide alone,2026-01-01 06:00+00:00,2026-01-01 06:00+00:00,complete,2900,2900,0,1
    1,Ocean road,seen,waves?,2026-01-01 06:00+00:00,2026-01-01 06:00+00:00,complete,2900,2900,0,3
    1,Point,seen,waves?,2026-01-01 06:00+00:00,2026-01-01 06:00+00:00,complete,2900,2900,0,3.5

    """
  expect_output(records, written, "--csv floods", expected)
}

test "a road that's dry an hour before a swell hasn't withstood it" with scenarios {
  var records = as_predicted(curve([2700, 2600, 2900, 2600, 2750]), wave_step: 1h)
  set_waves(edit records, 3000, "01 06:00")
  set_waves(edit records, 3500, "02 07:00")
  set_waves(edit records, 3200, "03 06:00")
  written = [
    "2026-01-01 06:00Z,Ocean road,wet",
    "2026-01-01 06:00Z,Point,wet",
    "2026-01-02 06:00Z,Ocean road,dry",
    "2026-01-02 07:00Z,Point,dry",
  ]
  expected = """
    episode,place,flood,cause,high_tide,peak_time,gauge,measured_mm,predicted_mm,rise_mm,waves_m
    1,Ocean road,seen,waves,2026-01-01 06:00+00:00,2026-01-01 06:00+00:00,complete,2700,2700,0,3
    1,Point,seen,waves,2026-01-01 06:00+00:00,2026-01-01 06:00+00:00,complete,2700,2700,0,3
    2,Ocean road,likely,waves,2026-01-03 06:00+00:00,2026-01-03 06:00+00:00,complete,2750,2750,0,3.2

    """
  expect_output(records, written, "--csv floods", expected)
}

test "with one tide a day, a wet note five hours before a peak is about that peak" with scenarios {
  day = [
    600, 614, 654, 717, 800, 896, 1000, 1104, 1200, 1283, 1346, 1386,
    1400, 1386, 1346, 1283, 1200, 1104, 1000, 896, 800, 717, 654, 614,
  ]
  var records = as_predicted(spaced(1h, day.repeat(3) + [day[0]]))
  raise_sea(edit records, 400, "02 00:00", until: "02 23:00")
  expected = """
    3 high tides, from 2026-01-01 12:00 to 2026-01-03 12:00 (UTC+00:00).
    1 episode, with 1 flood seen and 0 more likely.
    Levels are in millimeters above the gauge's original zero, and waves are in meters.
    A cause has a "?" if no dry note shows that the place stays dry without it.

    Places
      Place  Floods at  Dry at  Delay  Tides wet  Tides dry  Overruled
      Road        1800       -   0h00          1          0          0

    Episode 1: 1 high tide
      Peak              Measured  Predicted  Rise  Waves  Place  Flood  Cause
      2026-01-02 12:00      1800       1400  +400    1.0  Road   seen   raised sea?
      It may have begun earlier: no note rules out a flood on the tide before it (Road).
      It may have gone on: no note rules out a flood on the tide after it (Road).

    Likely floods that nobody noted
      None.

    Floods better explained by waves
      None.

    """
  expect_output(records, ["2026-01-02 07:00Z,Road,wet"], "", expected)
}

test "a wet note at the top of an early surge is about that surge" with scenarios {
  var records = as_predicted(curve(List.filled(4, 1150), low: 850))
  set_levels(edit records, [("01 12:00", 1100), ("01 13:00", 1500), ("01 14:00", 1300)])
  set_waves(edit records, 3000, "01 00:00", until: "03 00:00")
  records.places = [Row { name: "Road", floods_at: 1400 }, Row { name: "Jetty", floods_at: 1400 }]
  written = ["2026-01-01 13:00Z,Road,wet", "2026-01-01 12:50Z,Jetty,wet"]
  expected = """
    episode,place,flood,cause,high_tide,peak_time,gauge,measured_mm,predicted_mm,rise_mm,waves_m
    1,Jetty,seen,raised sea?,2026-01-01 18:00+00:00,2026-01-01 13:00+00:00,complete,1500,1150,350,3
    1,Road,seen,raised sea?,2026-01-01 18:00+00:00,2026-01-01 13:00+00:00,complete,1500,1150,350,3

    """
  expect_output(records, written, "--places places.csv --csv floods", expected)
}

test "a late flood stays with its tide, though a lower one comes ten hours later" with scenarios {
  day = [
    1407, 1463, 1435, 1348, 1237, 1140, 1085, 1085, 1130, 1197, 1250, 1256,
    1193, 1057, 865, 652, 463, 340, 315, 396, 570, 803, 1050, 1263,
  ]
  var records = as_predicted(spaced(1h, day.repeat(3) + [day[0]]))
  raise_sea(edit records, 100, "01 20:00", until: "02 05:00")
  expected = """
    6 high tides, from 2026-01-01 01:00 to 2026-01-03 11:00 (UTC+00:00).
    1 episode, with 1 flood seen and 0 more likely.
    Levels are in millimeters above the gauge's original zero, and waves are in meters.
    A cause has a "?" if no dry note shows that the place stays dry without it.

    Places
      Place  Floods at  Dry at  Delay  Tides wet  Tides dry  Overruled
      Pit         1563       -   6h30          1          0          0

    Episode 1: 1 high tide
      Peak              Measured  Predicted  Rise  Waves  Place  Flood  Cause
      2026-01-02 01:00      1563       1463  +100    1.0  Pit    seen   raised sea?
      It may have begun earlier: no note rules out a flood on the tide before it (Pit).
      It may have gone on: no note rules out a flood on the tide after it (Pit).

    Likely floods that nobody noted
      None.

    Floods better explained by waves
      None.

    About the records
      The gauge didn't fully measure the high tide of 2026-01-01 01:00.

    """
  expect_output(records, ["2026-01-02 07:30Z,Pit,wet"], "", expected)
}

test "a tide's notes end 8 hours after a late peak, if that was fully measured" with scenarios {
  var records = as_predicted(curve(List.filled(6, 1500), low: 500))
  set_levels(edit records, [("01 19:00", 1700), ("01 20:00", 1900), ("01 21:00", 1500)])
  records.sea.retain(level => not (january("02 15:00") <= level.time <= january("02 21:00")))
  records.places = ["Pit", "Road", "Well"].map(name => Row { name, floods_at: 1800 })
  written = [
    "2026-01-02 03:59Z,Pit,wet",
    "2026-01-02 04:00Z,Road,wet",
    "2026-01-03 01:59Z,Well,wet",
  ]
  expected = """
    6 high tides, from 2026-01-01 06:00 to 2026-01-03 18:00 (UTC+00:00).
    1 episode, with 3 floods seen and 2 more likely.
    Levels are in millimeters above the gauge's original zero, and waves are in meters.
    A cause has a "?" if no dry note shows that the place stays dry without it.

    Places
      Place  Floods at  Dry at  Delay  Tides wet  Tides dry  Overruled
      Pit         1800       -   7h59          1          0          0
      Road        1800       -   0h00          1          0          1
      Well        1800       -      -          1          0          0

    Episode 1: 3 high tides
      Peak              Measured  Predicted    Rise  Waves  Place  Flood   Cause
      2026-01-01 20:00      1900       1500    +400    1.0  Pit    seen    raised sea?
                                                       1.0  Road   likely  raised sea?
                                                       1.0  Well   likely  raised sea?
      2026-01-02 06:00      1500       1500       0    1.0  Road   seen    unexplained
      2026-01-02 14:00     >=750       1500  >=-750    1.0  Well   seen    unknown (gauge gap)
      It may have begun earlier: no note rules out a flood on the tide before it (Pit, Road, Well).
      It may have gone on: no note rules out a flood on the tide after it (Well).

    Likely floods that nobody noted
      Peak              Measured  Predicted  Rise  Waves  Place  Flood   Cause
      2026-01-01 20:00      1900       1500  +400    1.0  Road   likely  raised sea?
                                                     1.0  Well   likely  raised sea?

    Floods better explained by waves
      None.

    About the records
      Pit has a surveyed level of 1800, and its notes alone give 1900.
      Road has a surveyed level of 1800, and its notes alone give 1500.
      Well has a surveyed level of 1800, and its notes alone give none.
      The gauge didn't fully measure the high tide of 2026-01-02 18:00.

    """
  expect_output(records, written, "--places places.csv", expected)
}

// The jetty and the path are noted dry in seas 50 and 51 mm below the surge's top.
test "a dry note from nine minutes before a brief surge doesn't hide it" with scenarios {
  var records = as_predicted(curve(List.filled(4, 1500), low: 500))
  records.predictions = with_points(records.predictions, [("02 05:55", 1499), ("02 06:05", 1499)])
  records.sea = with_points(records.sea, [
    ("02 05:55", 1500),
    ("02 06:03", 1500),
    ("02 06:04", 2100),
    ("02 06:05", 2050),
    ("02 06:06", 2049),
    ("02 06:07", 1500),
  ])
  records.places = [Row { name: "Road", floods_at: 1700 }]
  written = """
    time,place,state,comment
    2026-01-02 05:55Z,Road,dry,"Looked at the road, the field, the pit, and the ramp.
    All dry, so far."
    2026-01-02 06:05Z,Jetty,dry,
    2026-01-02 06:06Z,Path,dry,
    """
  expected = """
    4 high tides, from 2026-01-01 06:00 to 2026-01-02 18:00 (UTC+00:00).
    1 episode, with 0 floods seen and 1 more likely.
    Levels are in millimeters above the gauge's original zero, and waves are in meters.
    A cause has a "?" if no dry note shows that the place stays dry without it.

    Places
      Place  Floods at  Dry at  Delay  Tides wet  Tides dry  Overruled
      Jetty          -    2100      -          0          1          0
      Path           -    2049      -          0          1          0
      Road        1700    1500      -          0          1          0

    Episode 1: 1 high tide, which nobody noted
      Peak              Measured  Predicted  Rise  Waves  Place  Flood   Cause
      2026-01-02 06:04      2100       1500  +600    1.0  Road   likely  raised sea

    Likely floods that nobody noted
      Peak              Measured  Predicted  Rise  Waves  Place  Flood   Cause
      2026-01-02 06:04      2100       1500  +600    1.0  Road   likely  raised sea

    Floods better explained by waves
      None.

    About the records
      Road has a surveyed level of 1700, and its notes alone give none.

    """
  with_tool(() => {
    write_records(records)
    write_file("in/notes.csv", written)
    expect run_command("in --places places.csv") == CommandResult { stdout: expected }
  })
}

test "a low tide with no neighbor doesn't take its peak from a higher one's slope" with scenarios {
  day = [
    1800, 1753, 1620, 1424, 1200, 982, 800, 672, 600, 576, 580, 594,
    600, 594, 580, 576, 600, 672, 800, 982, 1200, 1424, 1620, 1753,
  ]
  var records = as_predicted(spaced(1h, day.repeat(4) + [day[0]]))
  records.predictions.retain(level => level.time != january("03 01:00"))
  expected = """
    high_tide,peak_time,gauge,measured_mm,predicted_mm,rise_mm,waves_m
    2026-01-01 12:00+00:00,2026-01-01 12:00+00:00,complete,600,600,0,1
    2026-01-02 00:00+00:00,2026-01-02 00:00+00:00,complete,1800,1800,0,1
    2026-01-02 12:00+00:00,2026-01-02 12:00+00:00,complete,600,600,0,1
    2026-01-03 12:00+00:00,2026-01-03 12:00+00:00,complete,600,600,0,1
    2026-01-04 00:00+00:00,2026-01-04 00:00+00:00,complete,1800,1800,0,1
    2026-01-04 12:00+00:00,2026-01-04 12:00+00:00,complete,600,600,0,1

    """
  expect_output(records, [], "--csv tides", expected)
}
