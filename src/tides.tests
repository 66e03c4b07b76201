import ./fixtures { hour, hourly, hourly_with_gaps, series_of, tides_of, without_hours }

fn crest_times(predictions: Series) -> List<Moment> {
  high_tides(predictions).map(tide => tide.crest.time)
}

test "successive tides meet at low water" {
  expect high_tides(tides_of([1200, 600])) == [
    HighTide {
      crest: Point { time: hour(6), mm: 1200 },
      follows_previous: false,
      span: Span { start: hour(0), end: hour(12) },
    },
    HighTide {
      crest: Point { time: hour(18), mm: 600 },
      follows_previous: true,
      span: Span { start: hour(12), end: hour(24) },
    },
  ]
}

test "a flat top or a double crest is one high tide" {
  expect crest_times(hourly([0, 5, 9, 9, 9, 5, 0])) == [hour(2)]
  expect crest_times(hourly([0, 5, 8, 7, 7, 9, 5, 0])) == [hour(5)]
}

test "the end of the predictions, or the edge of a gap, isn't a high tide" {
  expect crest_times(hourly([9, 5, 0, 5, 9])).is_empty()
  expect crest_times(hourly([3, 3, 3, 3])).is_empty()
  expect crest_times(series_of([])).is_empty()
  expect crest_times(without_hours(tides_of([600, 600]), 6, 6)) == [hour(18)]
}

test "tides aren't successive across a gap that could hide one" {
  whole = tides_of([600, 600, 600])
  expect high_tides(without_hours(whole, 14, 22)).map(tide => tide.follows_previous)
    == [false, false]
  expect high_tides(without_hours(whole, 11, 13)).map(tide => tide.follows_previous)
    == [false, true, true]
}

test "where there's one tide a day, those are successive" {
  daily = hourly(List.filled_by(49, i => 12 - (i % 24 - 12).abs()))
  expect high_tides(daily).map(tide => tide.follows_previous) == [false, true]
}

test "low water comes after the crest, even if the predictions never fall between two crests" {
  found = high_tides(series_of([(0, 0), (1, 1), (2, 1), (4, 1), (5, 2), (6, 0)]))
  expect found.map(tide => tide.span.end) == [hour(2), hour(11)]
}

test "with no neighbor, low water is 6 hours away, or before the nearest higher prediction" {
  (slope, reach_back, reach_on) = each<(List<Int>, Int, Int)>(
    ([4, 3, 2, 3, 4, 5, 6], 6, 6),  // It's only higher 7 hours away.
    ([4, 3, 2, 3, 4, 6, 7], 3, 3),
    ([4, 2, 2, 6, 7, 8, 9], 3, 2),  // The earliest of a tie counts.
    ([4, 3, 4, 6, 0, 8, 9], 2, 2),
    ([4, 3, 2, 3], 6, 6),
  )
  predictions = hourly(slope.reversed() + [5] + slope)
  top = slope.size
  tide = high_tides(predictions).first_where(found => found.crest.time == hour(top))
  expect tide?.span == Span { start: hour(top - reach_back), end: hour(top + reach_on) }
}

test "whatever is predicted, a tide holds its crest and doesn't overlap the next" (
  heights: List<u8?>,
) {
  found = high_tides(hourly_with_gaps(heights.map(height => height.map(mm => Int(mm)))))
  for i, tide in found {
    expect tide.span.has(tide.crest.time)
    if i > 0 { expect found[i - 1].span.end <= tide.span.start }
  }
}
