// What a wet note shows of a flood's waves, and what it teaches.
import server/scenarios
import ./setup { as_predicted, curve, expect_output, set_waves }

test "a swell that comes five hours after a wet note isn't blamed for it" with scenarios {
  var records = as_predicted(curve([2900, 2700, 2950]), wave_step: 1h)
  set_waves(edit records, 4000, "01 11:00")
  expected = """
    episode,place,flood,cause,high_tide,peak_time,gauge,measured_mm,predicted_mm,rise_mm,waves_m
    1,Taro pit,seen,tide alone,2026-01-01 06:00+00:00,2026-01-01 06:00+00:00,complete,2900,2900,0,1
    2,Taro pit,likely,tide alone,2026-01-02 06:00+00:00,2026-01-02 06:00+00:00,complete,2950,2950,0,1

    """
  expect_output(records, ["2026-01-01 06:00Z,Taro pit,wet"], "--csv floods", expected)
}

test "a flood's waves end with the first reading at or after its last wet note" with scenarios {
  var records = as_predicted(curve([2900]), wave_step: 1h)
  set_waves(edit records, 3000, "01 07:00")
  set_waves(edit records, 3500, "01 08:00")
  set_waves(edit records, 4000, "01 09:00")
  written = [
    "2026-01-01 05:30Z,Jetty,wet",
    "2026-01-01 06:00Z,Lagoon road,wet",
    "2026-01-01 06:10Z,Ocean road,wet",
    "2026-01-01 05:30Z,Point,wet",
    "2026-01-01 07:10Z,Point,wet",
  ]
  expected = """
    episode,place,flood,cause,high_tide,peak_time,gauge,measured_mm,predicted_mm,rise_mm,waves_m
    1,Jetty,seen,tide alone,2026-01-01 06:00+00:00,2026-01-01 06:00+00:00,complete,2900,2900,0,1
    1,Lagoon road,seen,tide alone,2026-01-01 06:00+00:00,2026-01-01 06:00+00:00,complete,2900,2900,0,1
    1,Ocean road,seen,waves?,2026-01-01 06:00+00:00,2026-01-01 06:00+00:00,complete,2900,2900,0,3
    1,Point,seen,waves?,2026-01-01 06:00+00:00,2026-01-01 06:00+00:00,complete,2900,2900,0,3.5

    """
  expect_output(records, written, "--csv floods", expected)
}
