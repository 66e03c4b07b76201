import ./fixtures { hour, series_of }

fn with_gap() -> Series {
  series_of([(0, 100), (1, 300), (2, 300), (4, 900), (5, -100)])
}

test "the highest point is the earliest of a tie, and a span leaves out its end" {
  expect with_gap().highest(Span { start: hour(0), end: hour(4) })
    == Point { time: hour(1), mm: 300 }
  expect with_gap().highest(Span { start: hour(4), end: hour(9) })?.mm == 900
  expect with_gap().highest(Span { start: hour(3), end: hour(4) }) is none
}

test "a series doesn't cover a gap, or the time beyond its ends" {
  expect with_gap().covers(hour(0), hour(2))
  expect with_gap().covers(hour(4), hour(5))
  expect not with_gap().covers(hour(0), hour(2) + 1s)
  expect not with_gap().covers(hour(4) - 1s, hour(5))
  expect not with_gap().covers(hour(0) - 1s, hour(1))
  expect not with_gap().covers(hour(4), hour(5) + 1s)
  expect not series_of([]).covers(hour(0), hour(1))
}

test "a height is found between neighbors, but not in a gap" {
  expect with_gap().height_at(hour(0) + 15m) == 150
  expect with_gap().height_at(hour(4)) == 900
  expect with_gap().height_at(hour(4) + 30m) == 400
  expect with_gap().height_at(each(hour(-1), hour(3), hour(6))) is none
}
