// Finds the high tides in the predictions, and shares out the time between them.
import ./series { Point, Series, Span }

// A smaller crest this near to a larger one is part of the same high tide.
const crest_reach = 3h

// No whole tide can hide in a gap of the predictions between crests that are this close.
const one_tide_apart = 15h

// How far a tide reaches from its crest on a side where it has no known neighbor.
const half_tide = 6h

// Water can seep up long after a crest, so a tide's notes reach further after it than before it.
const notes_before = 4h
const notes_after = 8h

pub data HighTide {
  crest: Point,  // the predicted high water
  // false for the first tide, and where the predictions may have missed one
  follows_previous: Bool,
  span: Span,        // from low water to low water
  notes_span: Span,  // when a note is taken to be about this tide
}

fn is_crest(predictions: Series, point: Point) -> Bool {
  nearby = Span { start: point.time - crest_reach, end: point.time + crest_reach + 1us }
  predictions.highest(nearby) == point
    and predictions.covers(point.time - series.max_step, point.time + series.max_step)
}

fn crests(predictions: Series) -> List<Point> {
  points = predictions.points
  var found = List<Point>()
  for i in 1..points.size - 1 {
    is_turning = points[i - 1].mm < points[i].mm and points[i].mm >= points[i + 1].mm
    if is_turning and is_crest(predictions, points[i]) { found.push(points[i]) }
  }

  found
}

fn are_successive(predictions: Series, earlier: Point, later: Point) -> Bool {
  later.time - earlier.time <= one_tide_apart or predictions.covers(earlier.time, later.time)
}

fn low_water_between(predictions: Series, earlier: Point, later: Point) -> Moment {
  between = predictions.during(Span { start: earlier.time + 1us, end: later.time })
  lowest = between.min_by(point => point.mm) else panic("a crest has a prediction on each side")
  lowest.time
}

// Returns the high tides in order. No two of their spans overlap, and nor do their notes' spans.
pub fn high_tides(predictions: Series) -> List<HighTide> {
  var found = List<HighTide>()
  for crest in crests(predictions) {
    var tide = HighTide {
      crest,
      follows_previous: false,
      span: Span { start: crest.time - half_tide, end: crest.time + half_tide },
      notes_span: Span { start: crest.time - notes_before, end: crest.time + notes_after },
    }

    if edit found.last() is some(previous) and are_successive(predictions, previous.crest, crest) {
      tide.follows_previous = true
      tide.span.start = low_water_between(predictions, previous.crest, crest)
      previous.span.end = tide.span.start
      previous.notes_span.end = tide.notes_span.start
    }

    found.push(tide)
  }

  found
}
