// Each tide's peak, and the predicted high water that it's split against.
import server/scenarios { CommandResult, run_command, write_file }
import ../gauge { ZeroChange }
import ../main { with_tool }
import ../samples { Records }
import ./setup {
  as_predicted, curve, expect_output, january, raise_sea, write_records, spaced, with_points,
}

test "a sea that's just as predicted isn't called raised between hourly predictions"
    with scenarios {
  records = Records {
    predictions: spaced(1h, [
      1000, 1126, 1470, 1940, 2410, 2754, 2880, 2754, 2410, 1940, 1470, 1126,
      1000, 1032, 1278, 1704, 2196, 2622, 2868, 2868, 2622, 2196, 1704, 1278, 1032,
    ]),
    sea: spaced(30m, [
      1000, 1032, 1126, 1275, 1470, 1697, 1940, 2183, 2410, 2605, 2754, 2848,
      2880, 2848, 2754, 2605, 2410, 2183, 1940, 1697, 1470, 1275, 1126, 1032,
      1000, 1000, 1032, 1127, 1278, 1475, 1704, 1950, 2196, 2425, 2622, 2773,
      2868, 2900, 2868, 2773, 2622, 2425, 2196, 1950, 1704, 1475, 1278, 1127, 1032,
    ]),
    waves: spaced(1h, List.filled(25, 1000)),
  }

  written = ["2026-01-01 06:00Z,Airstrip,wet", "2026-01-01 18:30Z,Airstrip,wet"]
  expected = """
    episode,place,flood,cause,high_tide,peak_time,gauge,measured_mm,predicted_mm,rise_mm,waves_m
    1,Airstrip,seen,tide alone,2026-01-01 06:00+00:00,2026-01-01 06:00+00:00,complete,2880,2880,0,1
    1,Airstrip,seen,tide alone,2026-01-01 18:00+00:00,2026-01-01 18:30+00:00,complete,2900,2899,1,1

    """
  expect_output(records, written, "--csv floods", expected)
}

// The tides have, in turn: no finer reading, one, a top that ends in half a millimeter, uneven
// predictions, and a finer reading that's too far from high water.
test "high water is between even predictions only if the gauge read between them" with scenarios {
  predicted = [
    1014, 1057, 1339, 1785, 2275, 2678, 2886, 2843, 2561, 2115, 1625, 1222,
    1014, 1057, 1339, 1785, 2275, 2678, 2886, 2843, 2561, 2115, 1625, 1222,
    1014, 1057, 1339, 1785, 2275, 2688, 2884, 2884, 2561, 2115, 1625, 1222,
    1014, 1057, 1339, 1785, 2275, 2678, 2886, 2843, 2561, 2115, 1625, 1222,
    1014, 1057, 1339, 1785, 2275, 2678, 2886, 2843, 2561, 2115, 1625, 1222, 1014,
  ]
  finer = [
    ("01 18:20", 2900),
    ("02 06:30", 2950),
    ("02 17:30", 2811),
    ("02 18:20", 2900),
    ("03 07:30", 2728),
  ]
  records = Records {
    predictions: with_points(spaced(1h, predicted), [("02 17:30", 2811)]),
    sea: with_points(spaced(1h, predicted), finer),
    changes: [ZeroChange { time: january("01 18:10"), raised_mm: 100 }],
    waves: spaced(1h, List.filled(61, 1000)),
  }

  expected = """
    high_tide,peak_time,gauge,measured_mm,predicted_mm,rise_mm,waves_m
    2026-01-01 06:00+00:00,2026-01-01 06:00+00:00,complete,2886,2886,0,1
    2026-01-01 18:00+00:00,2026-01-01 18:20+00:00,complete,2900,2900,0,1
    2026-01-02 06:00+00:00,2026-01-02 06:30+00:00,complete,2950,2909,41,1
    2026-01-02 18:00+00:00,2026-01-02 18:20+00:00,complete,2900,2886,14,1
    2026-01-03 06:00+00:00,2026-01-03 06:00+00:00,complete,2886,2886,0,1

    """
  expect_output(records, [], "--csv tides", expected)
}

test "a low tide with no neighbor doesn't take its peak from a higher one's slope" with scenarios {
  day = [
    1800, 1753, 1620, 1424, 1200, 982, 800, 672, 600, 576, 580, 594,
    600, 594, 580, 576, 600, 672, 800, 982, 1200, 1424, 1620, 1753,
  ]
  var records = as_predicted(spaced(1h, day.repeat(4) + [day[0]]))
  records.predictions.retain(level => level.time != january("03 01:00"))
  expected = """
    high_tide,peak_time,gauge,measured_mm,predicted_mm,rise_mm,waves_m
    2026-01-01 12:00+00:00,2026-01-01 12:00+00:00,complete,600,600,0,1
    2026-01-02 00:00+00:00,2026-01-02 00:00+00:00,complete,1800,1800,0,1
    2026-01-02 12:00+00:00,2026-01-02 12:00+00:00,complete,600,600,0,1
    2026-01-03 12:00+00:00,2026-01-03 12:00+00:00,complete,600,600,0,1
    2026-01-04 00:00+00:00,2026-01-04 00:00+00:00,complete,1800,1800,0,1
    2026-01-04 12:00+00:00,2026-01-04 12:00+00:00,complete,600,600,0,1

    """
  expect_output(records, [], "--csv tides", expected)
}

test "a rise is found across a change of the zero, with the notes and the log in local time"
    with scenarios {
  var records = as_predicted(curve([2700, 2900, 2750]))
  raise_sea(edit records, 60, "01 12:00", until: "01 23:00")

  // So far the times are local ones, which are 11 hours behind UTC.
  for edit point in records.predictions { point.time += 11h }
  for edit point in records.sea { point.time += 11h }
  for edit point in records.waves { point.time += 11h }
  records.changes = [ZeroChange { time: january("01 16:00") + 11h, raised_mm: -80 }]
  expected = """
    3 high tides, from 2026-01-01 06:00 to 2026-01-02 06:00 (UTC-11:00).
    1 episode, with 1 flood seen and 0 more likely.
    Levels are in millimeters above the gauge's original zero, and waves are in meters.
    A cause has a "?" if no dry note shows that the place stays dry without it.

    Places
      Place     Floods at  Dry at  Delay  Tides wet  Tides dry  Overruled
      Taro pit       2960    2700   1h30          1          1          0

    Episode 1: 1 high tide
      Peak              Measured  Predicted  Rise  Waves  Place     Flood  Cause
      2026-01-01 18:00      2960       2900   +60    1.0  Taro pit  seen   raised sea?
      It may have gone on: no note rules out a flood on the tide after it (Taro pit).

    Likely floods that nobody noted
      None.

    Floods better explained by waves
      None.

    About the records
      The gauge's zero was lowered 80 mm at 2026-01-01 16:00, so that's taken off its readings from then on.

    """
  with_tool(() => {
    write_records(records)
    write_file("in/zero.csv", "time,raised_mm\n2026-01-01 16:00,-80\n")
    written = "2026-01-01 07:30,Taro pit,dry\n2026-01-01 19:30,Taro pit,wet\n"
    write_file("in/notes.csv", "time,place,state\n" + written)
    expect run_command("in --utc-offset -11:00") == CommandResult { stdout: expected }
  })
}
