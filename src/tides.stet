// Finds the high tides in the predictions, and shares out the time between them.
import ./series { Point, Series, Span }

// A smaller crest this near to a larger one is part of the same high tide.
const crest_reach = 3h

// No whole tide can hide in a gap of the predictions between crests that are this close.
const one_tide_apart = 15h

// The furthest that a tide reaches from its crest on a side where it has no known neighbor.
const half_tide = 6h

pub data HighTide {
  crest: Point,  // the highest prediction, whose time is that of high water
  // false for the first tide, and where the predictions may have missed one
  follows_previous: Bool,
  span: Span,  // from low water to low water
}

// Whether a prediction is the highest within 3 hours, with an hour of predictions on each side.
spec fn is_high_water(predictions: Series, point: Point) -> Bool {
  predictions.has_highest(Span { start: point.time - 3h, end: point.time + 3h + 1us }, point)
    and predictions.has_no_gap(point.time - 1h, point.time + 1h)
}

// Whether the predictions rise to this point, and no further.
spec fn turns_at(points: [Point], i: Int) -> Bool {
  0 < i < points.size - 1 and points[i - 1].mm < points[i].mm and points[i + 1].mm <= points[i].mm
}

// Whether the predictions are at their lowest between two points at this time, and not before.
spec fn is_low_water(predictions: Series, earlier: Point, later: Point, time: Moment) -> Bool {
  earlier.time < time < later.time and any low in predictions.points {
    low.time == time and every point in predictions.points {
      if earlier.time < point.time < later.time {
        low.mm < point.mm or (low.mm == point.mm and time <= point.time)
      }
    }
  }
}

// Whether this is low water before a crest that follows no tide.
spec fn is_lone_start(predictions: Series, crest: Point, time: Moment) -> Bool {
  near = Span { start: crest.time - 6h, end: crest.time }
  match predictions.points.last_where(point => near.has(point.time) and point.mm > crest.mm) {
    some(higher) => is_low_water(predictions, higher, crest, time)
    none => time == crest.time - 6h
  }
}

// Whether this is low water after a crest that no tide follows.
spec fn is_lone_end(predictions: Series, crest: Point, time: Moment) -> Bool {
  near = Span { start: crest.time, end: crest.time + 6h + 1us }
  match predictions.points.first_where(point => near.has(point.time) and point.mm > crest.mm) {
    some(higher) => is_low_water(predictions, crest, higher, time)
    none => time == crest.time + 6h
  }
}

fn is_crest(predictions: Series, point: Point) -> Bool {
  claim result == is_high_water(predictions, point)

  nearby = Span { start: point.time - crest_reach, end: point.time + crest_reach + 1us }
  predictions.highest(nearby) == point
    and predictions.covers(point.time - series.max_step, point.time + series.max_step)
}

fn crests(predictions: Series) -> List<Point> {
  claim every crest in result { is_high_water(predictions, crest) }
  claim every k in 1..result.size { result[k - 1].time < result[k].time }
  claim every i, point in predictions.points {
    if turns_at(predictions.points, i) and is_high_water(predictions, point) { result.has(point) }
  }

  points = predictions.points
  var found = List<Point>()
  for i in 1..points.size - 1 {
    is_turning = points[i - 1].mm < points[i].mm and points[i].mm >= points[i + 1].mm
    if is_turning and is_crest(predictions, points[i]) { found.push(points[i]) }
  }

  found
}

fn are_successive(predictions: Series, earlier: Point, later: Point) -> Bool {
  later.time - earlier.time <= one_tide_apart or predictions.covers(earlier.time, later.time)
}

fn low_water_between(predictions: Series, earlier: Point, later: Point) -> Moment {
  claim is_low_water(predictions, earlier, later, result)

  between = predictions.during(Span { start: earlier.time + 1us, end: later.time })
  lowest = between.min_by(point => point.mm) else panic("a crest has a prediction on each side")
  lowest.time
}

// A low tide can be less than 6 hours from the slope of a higher one, whose crest isn't predicted.
fn lone_span(predictions: Series, crest: Point) -> Span {
  claim is_lone_start(predictions, crest, result.start)
  claim is_lone_end(predictions, crest, result.end)
  claim every point in predictions.points {
    if result.has(point.time) and point.time != crest.time { point.mm <= crest.mm }
  }

  var span = Span { start: crest.time - half_tide, end: crest.time + half_tide }
  before = predictions.during(Span { start: span.start, end: crest.time })
  if before.last_where(point => point.mm > crest.mm) is some(higher) {
    span.start = low_water_between(predictions, higher, crest)
  }

  after = predictions.during(Span { start: crest.time, end: span.end + 1us })
  if after.first_where(point => point.mm > crest.mm) is some(higher) {
    span.end = low_water_between(predictions, crest, higher)
  }

  span
}

// Whether each tide holds its crest, and either meets the one before or is well clear of it.
pub spec fn are_in_order(all: [HighTide]) -> Bool {
  every k, tide in all {
    tide.span.start <= tide.crest.time < tide.span.end
      and if tide.follows_previous {
        k > 0 and all[k - 1].span.end == tide.span.start
      } else {
        k == 0 or all[k - 1].span.end < tide.crest.time - 6h
      }
  }
}

// Whether no tide takes in the slope of a higher one, on a side where it has no neighbor.
spec fn stay_below_crests(all: [HighTide], predictions: Series) -> Bool {
  every k, tide in all {
    every point in predictions.points {
      has_neighbor = if point.time < tide.crest.time {
        tide.follows_previous
      } else {
        k + 1 < all.size and all[k + 1].follows_previous
      }

      if tide.span.has(point.time) and not has_neighbor { point.mm <= tide.crest.mm }
    }
  }
}

pub fn high_tides(predictions: Series) -> List<HighTide> {
  // These are all the predicted high waters, in order.
  claim every tide in result { is_high_water(predictions, tide.crest) }
  claim every k in 1..result.size { result[k - 1].crest.time < result[k].crest.time }
  claim every i, point in predictions.points {
    if turns_at(predictions.points, i) and is_high_water(predictions, point) {
      any tide in result { tide.crest == point }
    }
  }

  // Tides are successive just if they're at most 15 hours apart, or have no gap between them.
  claim every k, tide in result {
    tide.follows_previous
      == (k > 0
        and (tide.crest.time - result[k - 1].crest.time <= 15h
          or predictions.has_no_gap(result[k - 1].crest.time, tide.crest.time)))
  }

  // Successive tides meet at low water, so no reading between their crests is left out.
  claim every k, tide in result {
    if k > 0 and tide.follows_previous {
      result[k - 1].span.end == tide.span.start
        and is_low_water(predictions, result[k - 1].crest, tide.crest, tide.span.start)
    } else {
      is_lone_start(predictions, tide.crest, tide.span.start)
    }
  }

  claim every k, tide in result {
    if not (k + 1 < result.size and result[k + 1].follows_previous) {
      is_lone_end(predictions, tide.crest, tide.span.end)
    }
  }

  claim are_in_order(result)
  claim stay_below_crests(result, predictions)

  var found = List<HighTide>()
  for crest in crests(predictions) {
    var tide = HighTide { crest, follows_previous: false, span: lone_span(predictions, crest) }
    if edit found.last() is some(previous) and are_successive(predictions, previous.crest, crest) {
      tide.follows_previous = true
      tide.span.start = low_water_between(predictions, previous.crest, crest)
      previous.span.end = tide.span.start
    }

    found.push(tide)
  }

  found
}

// Whether this is the top of the parabola through three heights, with a half rounded up.
spec fn is_rounded_top(mm: Int, a: Int, b: Int, c: Int) -> Bool {
  divisor = 8 * (2 * b - a - c)
  (2 * (mm - b) - 1) * divisor <= 2 * (a - c) * (a - c) < (2 * (mm - b) + 1) * divisor
}

fn parabola_top(a: Int, b: Int, c: Int) -> Int {
  require a < b and c <= b  // A crest is the earliest of a tie.
  claim is_rounded_top(result, a, b, c) and result >= b

  bend = 2 * b - a - c
  b + ((a - c) * (a - c) + 4 * bend) / (8 * bend)
}

// Whether the gauge has a reading between these times, at a time that has no prediction.
spec fn reads_finer(sea: Series, predictions: Series, first: Moment, last: Moment) -> Bool {
  any reading in sea.points {
    first < reading.time < last and every point in predictions.points { point.time != reading.time }
  }
}

// Whether this is the height of the predicted high water at a crest.
pub spec fn is_height_of(mm: Int, crest: Point, predictions: Series, sea: Series) -> Bool {
  points = predictions.points
  points.has(crest) and every i, b in points {
    if b == crest {
      points.get(i - 1) is some(a)
        and points.get(i + 1) is some(c)
        and if b.time - a.time == c.time - b.time
            and reads_finer(sea, predictions, a.time, c.time) {
              is_rounded_top(mm, a.mm, b.mm, c.mm)
            } else {
              mm == b.mm
            }
    }
  }
}

// A gauge that reads between the predictions can catch a top that they miss, so it's compared with
// the top of their parabola. One that doesn't misses the top by as much as they do.
pub fn high_water_height(crest: Point, predictions: Series, sea: Series) -> Int {
  proved require predictions.points.has(crest)
  claim is_height_of(result, crest, predictions, sea)
  claim result >= crest.mm

  at = predictions.index_from(crest.time)
  prove predictions.points[at] == crest
  (before, after) = (predictions.points[at - 1], predictions.points[at + 1])
  between = sea.during(Span { start: before.time + 1us, end: after.time })
  is_finer = between.any(reading => reading.time != crest.time)
  prove is_finer == reads_finer(sea, predictions, before.time, after.time)
  is_even = crest.time - before.time == after.time - crest.time
  if is_even and is_finer { parabola_top(before.mm, crest.mm, after.mm) } else { crest.mm }
}
