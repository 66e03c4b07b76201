// Finds the gauge's wild readings, so that they can be left out before the analysis begins.
import ./gauge { ZeroChange }
import ./series { Point, Series, max_step }

// Both hold readings as the gauge gave them, in order of time.
pub data Screened { kept: Series, spikes: List<Point> }

fn stands_out(levels: [Point], index: Int, limit: Int) -> Bool {
  before = levels.get(index - 1) else return false
  after = levels.get(index + 1) else return false
  level = levels[index]
  if level.time - before.time > max_step or after.time - level.time > max_step { return false }

  level.mm - max(before.mm, after.mm) > limit or min(before.mm, after.mm) - level.mm > limit
}

// Sets apart each reading that's more than `limit` mm above both of its neighbors, or below both.
pub fn screen(readings: Series, changes: [ZeroChange], limit: Int) -> Screened {
  // Among the gauge's own numbers, a change of the zero would look like a jump of the sea.
  levels = gauge.sea_levels(readings, changes)
  var kept = List<Point>(), spikes = List<Point>()
  for i, reading in readings.points {
    if stands_out(levels.points, i, limit) { spikes.push(reading) } else { kept.push(reading) }
  }

  Screened { kept: Series { points: kept }, spikes }
}
