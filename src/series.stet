// Heights that were measured or predicted over time: the sea, the tide or the waves.

// Points that are further apart than this have a gap between them.
pub const max_step = 1h

pub data Point { time: Moment, mm: Int }

// A stretch of time, which includes its start but not its end.
pub data Span { start: Moment, end: Moment }

pub fn Span.has(self, time: Moment) -> Bool {
  // Many claims call this, so a slip here would otherwise change what they all mean.
  claim result == not (time < @start or time >= @end)

  @start <= time < @end
}

pub data Series { points: List<Point> }
  where every i in 1..points.size { points[i - 1].time < points[i].time }

// Whether `found` is the highest point in the span and the earliest of a tie, or is none because
// the span has no points.
pub spec fn Series.has_highest(self, span: Span, found: Point?) -> Bool {
  top = found else return every point in @points { not span.has(point.time) }
  @points.has(top) and span.has(top.time) and every point in @points {
    if span.has(point.time) {
      point.mm < top.mm or (point.mm == top.mm and top.time <= point.time)
    }
  }
}

// The same, for just the height of that point.
pub spec fn Series.has_greatest_height(self, span: Span, found: Int?) -> Bool {
  mm = found else return every point in @points { not span.has(point.time) }
  (any point in @points { span.has(point.time) and point.mm == mm }) and every point in @points {
    if span.has(point.time) { point.mm <= mm }
  }
}

// Whether the points reach from `first` to `last`, with no longer step than this on the way.
pub spec fn Series.has_no_step_over(self, step: Duration, first: Moment, last: Moment) -> Bool {
  not @points.is_empty()
    and @points[0].time <= first
    and last <= @points[@points.size - 1].time
    and every i in 1..@points.size {
      if first < @points[i].time and @points[i - 1].time < last {
        @points[i].time - @points[i - 1].time <= step
      }
    }
}

pub spec fn Series.has_no_gap(self, first: Moment, last: Moment) -> Bool {
  @has_no_step_over(1h, first, last)
}

// Returns the index of the first point at or after this time.
pub fn Series.index_from(self, time: Moment) -> Int {
  claim 0 <= result <= @points.size
  claim every i, point in @points { (i < result) == (point.time < time) }

  @points.partition_point(point => point.time < time)
}

// Returns the first point at or after this time.
pub fn Series.first_from(self, time: Moment) -> Point? {
  claim result == @points.first_where(point => point.time >= time)

  @points.get(@index_from(time))
}

pub fn Series.during(self, span: Span) -> [Point] {
  later = @points[@index_from(span.start)..]
  later[..later.partition_point(point => point.time < span.end)]
}

// Returns the highest point in the span, or the earliest of them if there's a tie.
pub fn Series.highest(self, span: Span) -> Point? {
  claim @has_highest(span, result)

  @during(span).max_by(point => point.mm)
}

// Returns whether the points reach from `first` to `last` with no longer step than this.
pub fn Series.covers(self, first: Moment, last: Moment, step: Duration = max_step) -> Bool {
  claim result == @has_no_step_over(step, first, last)

  start = @points.partition_point(point => point.time <= first)
  end = @index_from(last)
  if start == 0 or end == @points.size { return false }

  for i in start..=end {
    if @points[i].time - @points[i - 1].time > step { return false }
  }

  true
}

// Returns the height on a straight line between the nearest points, or none in a gap.
pub fn Series.height_at(self, time: Moment) -> Int? {
  claim (result is not none) == @has_no_gap(time, time)
  claim every point in @points {
    if point.time == time { result == point.mm }
  }

  claim every i in 1..@points.size {
    if result is some(mm) and @points[i - 1].time < time < @points[i].time {
      min(@points[i - 1].mm, @points[i].mm) <= mm <= max(@points[i - 1].mm, @points[i].mm)
    }
  }

  index = @index_from(time)
  after = try @points.get(index)
  if after.time == time { return after.mm }

  before = try @points.get(index - 1)
  step = after.time - before.time
  if step > max_step { return none }

  change = (after.mm - before.mm).mul_div((time - before.time).micros(), step.micros(), :half_even)
    else panic("a part of a step is no larger than the step")
  before.mm + change
}
