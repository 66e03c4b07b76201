// Each tide's peak, and the predicted high water that it's split against.
import server/scenarios
import ../gauge { ZeroChange }
import ../samples { Records }
import ./setup { as_predicted, expect_output, january, spaced, with_points }

test "a sea that's just as predicted isn't called raised between hourly predictions"
    with scenarios {
  records = Records {
    predictions: spaced(1h, [
      1000, 1126, 1470, 1940, 2410, 2754, 2880, 2754, 2410, 1940, 1470, 1126,
      1000, 1032, 1278, 1704, 2196, 2622, 2868, 2868, 2622, 2196, 1704, 1278, 1032,
    ]),
    sea: spaced(30m, [
      1000, 1032, 1126, 1275, 1470, 1697, 1940, 2183, 2410, 2605, 2754, 2848,
      2880, 2848, 2754, 2605, 2410, 2183, 1940, 1697, 1470, 1275, 1126, 1032,
      1000, 1000, 1032, 1127, 1278, 1475, 1704, 1950, 2196, 2425, 2622, 2773,
      2868, 2900, 2868, 2773, 2622, 2425, 2196, 1950, 1704, 1475, 1278, 1127, 1032,
    ]),
    waves: spaced(1h, List.filled(25, 1000)),
  }

  written = ["2026-01-01 06:00Z,Airstrip,wet", "2026-01-01 18:30Z,Airstrip,wet"]
  expected = """
    episode,place,flood,cause,high_tide,peak_time,gauge,measured_mm,predicted_mm,rise_mm,waves_m
    1,Airstrip,seen,tide alone,2026-01-01 06:00+00:00,2026-01-01 06:00+00:00,complete,2880,2880,0,1
    1,Airstrip,seen,tide alone,2026-01-01 18:00+00:00,2026-01-01 18:30+00:00,complete,2900,2899,1,1

    """
  expect_output(records, written, "--csv floods", expected)
}

// The tides have, in turn: no finer reading, one, a top that ends in half a millimeter, uneven
// predictions, and a finer reading that's too far from high water.
test "high water is between even predictions only if the gauge read between them" with scenarios {
  predicted = [
    1014, 1057, 1339, 1785, 2275, 2678, 2886, 2843, 2561, 2115, 1625, 1222,
    1014, 1057, 1339, 1785, 2275, 2678, 2886, 2843, 2561, 2115, 1625, 1222,
    1014, 1057, 1339, 1785, 2275, 2688, 2884, 2884, 2561, 2115, 1625, 1222,
    1014, 1057, 1339, 1785, 2275, 2678, 2886, 2843, 2561, 2115, 1625, 1222,
    1014, 1057, 1339, 1785, 2275, 2678, 2886, 2843, 2561, 2115, 1625, 1222, 1014,
  ]
  finer = [
    ("01 18:20", 2900),
    ("02 06:30", 2950),
    ("02 17:30", 2811),
    ("02 18:20", 2900),
    ("03 07:30", 2728),
  ]
  records = Records {
    predictions: with_points(spaced(1h, predicted), [("02 17:30", 2811)]),
    sea: with_points(spaced(1h, predicted), finer),
    changes: [ZeroChange { time: january("01 18:10"), raised_mm: 100 }],
    waves: spaced(1h, List.filled(61, 1000)),
  }

  expected = """
    high_tide,peak_time,gauge,measured_mm,predicted_mm,rise_mm,waves_m
    2026-01-01 06:00+00:00,2026-01-01 06:00+00:00,complete,2886,2886,0,1
    2026-01-01 18:00+00:00,2026-01-01 18:20+00:00,complete,2900,2900,0,1
    2026-01-02 06:00+00:00,2026-01-02 06:30+00:00,complete,2950,2909,41,1
    2026-01-02 18:00+00:00,2026-01-02 18:20+00:00,complete,2900,2886,14,1
    2026-01-03 06:00+00:00,2026-01-03 06:00+00:00,complete,2886,2886,0,1

    """
  expect_output(records, [], "--csv tides", expected)
}

test "a low tide with no neighbor doesn't take its peak from a higher one's slope" with scenarios {
  day = [
    1800, 1753, 1620, 1424, 1200, 982, 800, 672, 600, 576, 580, 594,
    600, 594, 580, 576, 600, 672, 800, 982, 1200, 1424, 1620, 1753,
  ]
  var records = as_predicted(spaced(1h, day.repeat(4) + [day[0]]))
  records.predictions.retain(level => level.time != january("03 01:00"))
  expected = """
    high_tide,peak_time,gauge,measured_mm,predicted_mm,rise_mm,waves_m
    2026-01-01 12:00+00:00,2026-01-01 12:00+00:00,complete,600,600,0,1
    2026-01-02 00:00+00:00,2026-01-02 00:00+00:00,complete,1800,1800,0,1
    2026-01-02 12:00+00:00,2026-01-02 12:00+00:00,complete,600,600,0,1
    2026-01-03 12:00+00:00,2026-01-03 12:00+00:00,complete,600,600,0,1
    2026-01-04 00:00+00:00,2026-01-04 00:00+00:00,complete,1800,1800,0,1
    2026-01-04 12:00+00:00,2026-01-04 12:00+00:00,complete,600,600,0,1

    """
  expect_output(records, [], "--csv tides", expected)
}
