// Turns the gauge's readings into sea levels that all have the same zero point.
import ./series { Point, Series }

// From `time` on, the gauge's zero is this much higher, so it reads this much less for the same
// sea.
pub data ZeroChange { time: Moment, raised_mm: Int }

// How far the zero is above the original one at this time.
pub spec fn zero_at(changes: [ZeroChange], time: Moment) -> Int {
  changes.sum(change => if change.time <= time { change.raised_mm } else { 0 })
}

// Whether the levels are these readings, each with the changes that were logged by its time.
pub spec fn is_corrected(levels: Series, readings: Series, changes: [ZeroChange]) -> Bool {
  levels.points.size == readings.points.size and every i, reading in readings.points {
    levels.points[i].time == reading.time
      and levels.points[i].mm == reading.mm + zero_at(changes, reading.time)
  }
}

// Returns the sea level above the gauge's original zero. The changes may be in any order.
pub fn sea_levels(readings: Series, changes: [ZeroChange]) -> Series {
  claim is_corrected(result, readings, changes)

  points = readings.points.map(reading => {
    zero = changes.sum(change => if change.time <= reading.time { change.raised_mm } else { 0 })
    Point { time: reading.time, mm: reading.mm + zero }
  })

  Series { points }
}

// Logging one more change, and shifting the readings as that change would, leaves the sea as it
// was.
pub proof fn a_change_never_moves_the_sea(
  readings: Series,
  changes: [ZeroChange],
  shifted: Series,
  more_changes: [ZeroChange],
  change: ZeroChange,
) {
  require more_changes == changes + [change]
  require shifted.points.size == readings.points.size
  require every i, reading in readings.points {
    shifted.points[i].time == reading.time
      and shifted.points[i].mm
        == if reading.time < change.time { reading.mm } else { reading.mm - change.raised_mm }
  }

  claim sea_levels(shifted, more_changes).points == sea_levels(readings, changes).points
}
