// Helpers that the tests of several modules share.
import ./notes { Note }
import ./sea { Sea }
import ./series { Point, Series }

// Returns the time this many hours after the start of 1970.
pub fn hour(number: Int) -> Moment { Moment.epoch() + 1h * number }

// Makes a series from pairs of an hour and a height.
pub fn series_of(pairs: [(Int, Int)]) -> Series {
  Series { points: pairs.map(((number, mm)) => Point { time: hour(number), mm }) }
}

// Makes a series with a height for each hour from hour 0, and a gap wherever there's none.
pub fn hourly_with_gaps(heights: [Int?]) -> Series {
  var pairs = List<(Int, Int)>()
  for number, height in heights {
    if height is some(mm) { pairs.push((number, mm)) }
  }

  series_of(pairs)
}

pub fn hourly(heights: [Int]) -> Series { hourly_with_gaps(heights.map(mm => some(mm))) }

// Makes an hourly series with a tide every 12 hours. The first has its low water at hour 0 and its
// crest at hour 6. The water is at 0 at each low, and rises and falls in straight lines.
pub fn tides_of(crests: [Int]) -> Series {
  var pairs: List<(Int, Int)> = [(0, 0)]
  for index, height in crests {
    for step in 1..=12 {
      pairs.push((12 * index + step, height * (6 - (step - 6).abs()) / 6))
    }
  }

  series_of(pairs)
}

// Leaves out the points from one hour to another, including both.
pub fn without_hours(whole: Series, first: Int, last: Int) -> Series {
  Series { points: whole.points.filter(point => not (hour(first) <= point.time <= hour(last))) }
}

// Makes a sea with these crests, predicted and measured, and no record of waves.
pub fn sea_of(predicted: [Int], measured: [Int]) -> Sea {
  Sea.new(tides_of(measured), [], tides_of(predicted), series_of([]))
}

// Returns the time of a crest of `tides_of`, counting from 0.
pub fn crest(index: Int) -> Moment { hour(12 * index + 6) }

pub fn wet(place: Str, time: Moment) -> Note { Note { time, place, state: :wet } }

pub fn dry(place: Str, time: Moment) -> Note { Note { time, place, state: :dry } }

pub fn levels_csv(points: [Point]) -> Text {
  "time,level_mm\n" + points.map(point => "{point.time},{point.mm}\n").join("")
}

pub const places_header = "place,open_from_deg,open_to_deg,high_waves_m,floods_at_mm\n"
