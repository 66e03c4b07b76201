// What the instruments say about each high tide.
import ./arcs { Arc, Direction }
import ./gauge { ZeroChange }
import ./handovers
import ./peaks { Peak }
import ./series { Point, Series, Span }
import ./tides { HighTide }

pub data Tide {
  high: HighTide,
  predicted: Int,  // the height of high water, which may be above the highest prediction
  peak: Peak?,
  waves: Int?,       // the highest that were recorded from any direction, in millimeters
  notes_span: Span,  // when a note is taken to be about this tide
}

// Returns the peak, unless the gauge may have missed it.
pub fn Tide.complete_peak(self) -> Peak? {
  claim result == if @peak?.is_complete == true { @peak } else { none }

  peak = try @peak
  if peak.is_complete { peak } else { none }
}

// Whether the spans for notes are in order, so that no note can belong to two tides.
pub spec fn share_no_notes(all: [Tide]) -> Bool {
  every k, tide in all {
    tide.notes_span.start <= tide.notes_span.end
      and every i in 0..k { all[i].notes_span.end <= tide.notes_span.start }
  }
}

// This doesn't keep the raw readings, so nothing that comes later can use them by mistake.
pub type Sea {
  pub readonly levels: Series,
  pub readonly zero_changes: List<ZeroChange>,
  pub readonly waves: Series,
  pub readonly directions: Map<Moment, Direction>,  // of the wave readings that have one
  pub readonly tides: List<Tide>,
}
  claim share_no_notes(@tides)
  claim every tide in @tides {
    peaks.is_peak_of(tide.peak, tide.high, tide.predicted, @levels)
  }
  claim every tide in @tides { @waves.has_greatest_height(tide.high.span, tide.waves) }

  // A higher sea could come in any gap, so a fully measured tide is never unread for over an hour.
  claim every tide in @tides {
    if tide.peak?.is_complete == true {
      @levels.has_no_gap(tide.high.span.start + 1h, tide.high.span.end - 1h)
    }
  }

fn measure(highs: [HighTide], predictions: Series, levels: Series, waves: Series) -> List<Tide> {
  proved require every high in highs { predictions.points.has(high.crest) }
  proved require tides.are_in_order(highs)
  claim result.size == highs.size
  claim every k, tide in result {
    tide.high == highs[k]
      and tide.predicted >= tide.high.crest.mm
      and tides.is_height_of(tide.predicted, tide.high.crest, predictions, levels)
      and peaks.is_peak_of(tide.peak, tide.high, tide.predicted, levels)
      and waves.has_greatest_height(tide.high.span, tide.waves)
  }

  claim handovers.are_notes_spans(result, levels)

  heights = highs.map(high => tides.high_water_height(high.crest, predictions, levels))
  tops = List.filled_by(highs.size, k => peaks.peak_of(highs[k], heights[k], levels))
  ends = List.filled_by(
    highs.size,
    k => handovers.notes_end(highs[k], tops[k], highs.get(k + 1), levels),
  )
  List.filled_by(highs.size, k => {
    high = highs[k]
    start = if high.follows_previous {
      ends[k - 1]
    } else {
      high.crest.time - handovers.notes_before
    }

    Tide {
      high,
      predicted: heights[k],
      peak: tops[k],
      waves: waves.highest(high.span)?.mm,
      notes_span: Span { start, end: ends[k] },
    }
  })
}

pub fn Sea.new(
  readings: Series,
  zero_changes: [ZeroChange],
  predictions: Series,
  take waves: Series,
  take directions: Map<Moment, Direction> = Map(),
) -> Sea {
  claim gauge.is_corrected(result.levels, readings, zero_changes)
  claim result.zero_changes == zero_changes and result.waves == old waves
  claim identical(result.directions, old directions)
  claim result.tides.map(tide => tide.high) == tides.high_tides(predictions)
  claim every tide in result.tides {
    tide.predicted >= tide.high.crest.mm
      and tides.is_height_of(tide.predicted, tide.high.crest, predictions, result.levels)
  }

  // The tides depend on the gauge's readings only through the corrected levels.
  claim if measure(
    tides.high_tides(predictions),
    predictions,
    result.levels,
    old waves,
  ) returns all {
    result.tides == all
  }

  claim handovers.are_notes_spans(result.tides, result.levels)

  // A note that's made before a tide's ebb has ended is never put down to a later tide, and one
  // that's made at its high water is always about it.
  claim every k, tide in result.tides {
    tide.notes_span.has(tide.high.crest.time)
      and every i in 0..k { result.tides[i].high.span.end <= tide.notes_span.start }
  }

  claim every tide in result.tides { handovers.yields_to_a_higher_sea(tide, result.levels) }

  levels = gauge.sea_levels(readings, zero_changes)
  measured = measure(tides.high_tides(predictions), predictions, levels, waves)
  proof handovers.no_note_strays(measured, levels)
  Sea { levels, zero_changes, waves, directions, tides: measured }
}

// A reading with no direction may have reached a place that has an arc, but that isn't certain.
pub type Reach = possible | certain

// The height that a wave reading counts as at a place with this arc, or with none.
pub fn Sea.height_within(self, arc: Arc?, reach: Reach, wave: Point) -> Int {
  open = arc else return wave.mm
  counts = if @directions.get(wave.time) is some(from) {
    open.has(from)
  } else {
    reach is :possible
  }

  if counts { wave.mm } else { 0 }
}

// Whether `found` is the most that any reading in the span counts as, or is none because the span
// has no readings.
pub spec fn Sea.has_highest_waves(self, span: Span, arc: Arc?, reach: Reach, found: Int?) -> Bool {
  mm = found else return every wave in @waves.points { not span.has(wave.time) }
  (any wave in @waves.points {
    span.has(wave.time) and @height_within(arc, reach, wave) == mm
  })
    and every wave in @waves.points {
      if span.has(wave.time) { @height_within(arc, reach, wave) <= mm }
    }
}

pub fn Sea.highest_waves(self, span: Span, arc: Arc?, reach: Reach) -> Int? {
  claim @has_highest_waves(span, arc, reach, result)

  @waves.during(span).map(wave => @height_within(arc, reach, wave)).max()
}

// Two gauges that read the same sea give the same peaks, however their zeros were moved.
pub proof fn the_zero_never_moves_a_peak(
  levels: Series,
  readings: Series,
  changes: [ZeroChange],
  other_readings: Series,
  other_changes: [ZeroChange],
  predictions: Series,
  waves: Series,
) {
  require gauge.is_corrected(levels, readings, changes)
  require gauge.is_corrected(levels, other_readings, other_changes)

  claim if Sea.new(readings, changes, predictions, waves) returns one
      and Sea.new(other_readings, other_changes, predictions, waves) returns other {
    one.levels == other.levels and one.tides == other.tides
  }
}
