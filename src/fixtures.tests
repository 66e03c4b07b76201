// Helpers that the tests of several modules share.
import ./series { Point, Series }

// Returns the time this many hours after the start of 1970.
pub fn hour(number: Int) -> Moment { Moment.epoch() + 1h * number }

// Makes a series from pairs of an hour and a height.
pub fn series_of(pairs: [(Int, Int)]) -> Series {
  Series { points: pairs.map(((number, mm)) => Point { time: hour(number), mm }) }
}
