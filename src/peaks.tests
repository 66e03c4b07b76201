import ./fixtures { hour, tides_of, without_hours }

fn first_peak(sea: Series) -> Peak? { peak_of(tides.high_tides(tides_of([1200]))[0], 1200, sea) }

test "the rise is what the sea adds to the predicted tide, and may be negative" {
  expect first_peak(tides_of([1501]))
    == Peak { time: hour(6), measured: 1501, predicted: 1200, rise: 301, is_complete: true }
  expect first_peak(tides_of([1100]))?.rise == -100
}

test "a tide that's only late has no rise" {
  late = tides_of([1200]).points.map(point => Point { ..point, time: point.time + 40m })
  expect first_peak(Series { points: late }) == Peak.new(hour(6) + 40m, 1200, 1200, true)
}

test "a gap anywhere in a tide makes its peak incomplete, unless it takes just an hour of that tide" {
  expect first_peak(without_hours(tides_of([1200]), 6, 6)) == Peak.new(hour(5), 1000, 1200, false)
  expect first_peak(without_hours(tides_of([1200]), 7, 7))?.is_complete == false
  expect first_peak(without_hours(tides_of([1200]), 4, 12))?.is_complete == false
  expect first_peak(without_hours(tides_of([1200]), 1, 3))?.is_complete == false

  missing = each(0..=24)
  expect first_peak(without_hours(tides_of([1200, 1200]), missing, missing))?.is_complete
    == (missing == 0 or missing >= 12)
}

test "a tide with no readings has no peak" {
  expect first_peak(without_hours(tides_of([1200, 1200]), 0, 11)) is none
}
