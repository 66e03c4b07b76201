import ./fixtures { hour, series_of }

test "a still sea stays still while the zero is raised and lowered" {
  readings = series_of([(0, 1000), (1, 880), (2, 880), (3, 1030)])
  changes = [
    ZeroChange { time: hour(2) + 30m, raised_mm: -150 },
    ZeroChange { time: hour(1), raised_mm: 120 },
  ]
  expect sea_levels(readings, changes) == series_of([(0, 1000), (1, 1000), (2, 1000), (3, 1000)])
}

test "a change before the first reading moves them all, and one after the last moves none" {
  changes = [
    ZeroChange { time: hour(-100), raised_mm: 7 },
    ZeroChange { time: hour(100), raised_mm: 500 },
  ]
  expect sea_levels(series_of([(0, 10), (1, 20)]), changes) == series_of([(0, 17), (1, 27)])
}
