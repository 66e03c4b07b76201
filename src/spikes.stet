// Finds the gauge's wild readings, so that they can be left out before the analysis begins.
import ./gauge { ZeroChange }
import ./series { Point, Series, max_step }

// Both hold readings as the gauge gave them, in order of time.
pub data Screened { kept: Series, spikes: List<Point> }

// Whether the level at this index is a spike, in the words of README.md.
spec fn is_spike(levels: [Point], index: Int, limit: Int) -> Bool {
  if index <= 0 or index >= levels.size - 1 { return false }

  (before, level, after) = (levels[index - 1], levels[index], levels[index + 1])
  is_above = level.mm > before.mm + limit and level.mm > after.mm + limit
  is_below = level.mm < before.mm - limit and level.mm < after.mm - limit
  level.time - before.time <= 1h and after.time - level.time <= 1h and (is_above or is_below)
}

// The readings before `end` that are spikes among these levels, or else those that aren't.
spec fn judged(
  readings: [Point],
  levels: [Point],
  limit: Int,
  end: Int,
  as_spikes: Bool,
) -> [Point] {
  if end <= 0 or end > readings.size { return [] }

  earlier = judged(readings, levels, limit, end - 1, as_spikes)
  if is_spike(levels, end - 1, limit) == as_spikes {
    earlier + [readings[end - 1]]
  } else {
    earlier
  }
}

fn stands_out(levels: [Point], index: Int, limit: Int) -> Bool {
  claim result == is_spike(levels, index, limit)

  before = levels.get(index - 1) else return false
  after = levels.get(index + 1) else return false
  level = levels[index]
  if level.time - before.time > max_step or after.time - level.time > max_step { return false }

  level.mm - max(before.mm, after.mm) > limit or min(before.mm, after.mm) - level.mm > limit
}

// Sets apart each reading that's more than `limit` mm above both of its neighbors, or below both.
pub fn screen(readings: Series, changes: [ZeroChange], limit: Int) -> Screened {
  spec size = readings.points.size
  claim every sea: Series {
    if gauge.is_corrected(sea, readings, changes) {
      result.spikes == judged(readings.points, sea.points, limit, size, true)
        and result.kept.points == judged(readings.points, sea.points, limit, size, false)
    }
  }

  // Rule 13 of NOTES.md. No reading goes missing without being listed, and what's kept is just as
  // it was read.
  claim every reading in readings.points {
    result.kept.points.has(reading) != result.spikes.has(reading)
  }

  claim result.kept.points.size + result.spikes.size == readings.points.size

  // Among the gauge's own numbers, a change of the zero would look like a jump of the sea.
  levels = gauge.sea_levels(readings, changes)
  var kept = List<Point>(), spikes = List<Point>()
  for i, reading in readings.points {
    invariant kept.size + spikes.size == i
    invariant every point in kept {
      any k in 0..i { readings.points[k] == point }
    }

    invariant every point in spikes {
      any k in 0..i { readings.points[k] == point }
    }

    invariant every k in 0..i {
      kept.has(readings.points[k]) != spikes.has(readings.points[k])
    }

    if stands_out(levels.points, i, limit) { spikes.push(reading) } else { kept.push(reading) }
  }

  Screened { kept: Series { points: kept }, spikes }
}

// Judging and correcting can be done in either order.
proof fn judging_keeps_the_correction(
  levels: Series,
  readings: Series,
  changes: [ZeroChange],
  limit: Int,
  end: Int,
  as_spikes: Bool,
) {
  require gauge.is_corrected(levels, readings, changes)
  require 0 <= end <= levels.points.size

  spec found = judged(readings.points, levels.points, limit, end, as_spikes)
  spec sea = judged(levels.points, levels.points, limit, end, as_spikes)
  claim sea.size == found.size and every i, reading in found {
    sea[i].time == reading.time and sea[i].mm == reading.mm + gauge.zero_at(changes, reading.time)
  }

  if end > 0 {
    judging_keeps_the_correction(levels, readings, changes, limit, end - 1, as_spikes)
  }
}

// Rule 3 of NOTES.md. What's left out, and the levels that remain, depend on the sea alone. So
// they're the same for two gauges that read the same sea, however their zeros were moved.
pub proof fn the_zero_never_makes_or_hides_a_spike(
  levels: Series,
  readings: Series,
  changes: [ZeroChange],
  limit: Int,
) {
  require gauge.is_corrected(levels, readings, changes)

  spec (sea, size) = (levels.points, levels.points.size)
  claim if screen(readings, changes, limit) returns found {
    found.spikes.map(spike => spike.time)
      == judged(sea, sea, limit, size, true).map(level => level.time)
  }

  claim if screen(readings, changes, limit) returns found
      and gauge.sea_levels(found.kept, changes) returns kept {
    kept.points == judged(sea, sea, limit, size, false)
  }

  judging_keeps_the_correction(levels, readings, changes, limit, size, true)
  judging_keeps_the_correction(levels, readings, changes, limit, size, false)
}
