import ./fixtures { hour, hourly, series_of }
import ./model
import ./samples

fn spikes_in(heights: [Int]) -> List<Int> {
  screen(hourly(heights), [], 300).spikes.map(spike => spike.mm)
}

test "a spike is more than the limit above both neighbors, or below both" {
  expect screen(hourly([1000, 1401, 1100]), [], 300)
    == Screened { kept: series_of([(0, 1000), (2, 1100)]), spikes: series_of([(1, 1401)]).points }
  expect spikes_in([1100, 699, 1000]) == [699]
  expect spikes_in([1000, each(700, 1050, 1400), 1100]).is_empty()
  expect spikes_in([1100, each(700, 1050, 1400), 1000]).is_empty()
}

test "a steep rise, two bad readings in a row, and the first and last readings are kept" {
  heights = each<List<Int>>([0, 1000, 2000], [0, 5000, 5000, 0], [5000, 0, 0, 5000], [5000], [])
  expect screen(hourly(heights), [], 300) == Screened { kept: hourly(heights), spikes: [] }
}

test "a reading beside a gap is kept" {
  var points = hourly([0, 5000, 0]).points
  (index, further) = each((0, -1us), (2, 1us))
  points[index].time += further
  expect screen(Series { points }, [], 300).spikes.is_empty()
}

test "each reading is judged once, and a spike still serves as a neighbor" {
  expect spikes_in([0, 900, 1, 901, 2]) == [900, 1, 901]
  expect spikes_in([0, 1000, 2000, 0]) == [2000]
}

test "a change of the zero doesn't make a spike of a real high water" {
  changes = [ZeroChange { time: hour(2), raised_mm: 500 }]
  expect screen(hourly([2400, 2800, 2250]), changes, 300).spikes.is_empty()
}

test "a change of the zero doesn't hide a spike, which keeps the gauge's own number" {
  changes = [ZeroChange { time: hour(1), raised_mm: 500 }]
  expect screen(hourly([1000, 1100, 500]), changes, 300).spikes == series_of([(1, 1100)]).points
}

test "the spikes are those that the model finds in the true sea" {
  records = samples.with_spikes(each(0..200))
  limit = each(99, 100, 300)
  times = model.spike_times(records, limit)
  readings = records.readings()
  expect screen(Series { points: readings }, records.changes, limit) == Screened {
    kept: Series { points: readings.filter(reading => not times.has(reading.time)) },
    spikes: readings.filter(reading => times.has(reading.time)),
  }
}
