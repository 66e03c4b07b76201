// Splits the highest sea of each tide into the predicted tide and the additional rise.
import ./series { Point, Series, max_step }
import ./tides { HighTide }

pub type Peak {
  pub readonly time: Moment,
  pub readonly measured: Int,
  pub readonly predicted: Int,
  pub readonly rise: Int,
  pub readonly is_complete: Bool,  // If it's false, the sea may have gone higher during a gap.
}
  claim @predicted + @rise == @measured

pub fn Peak.new(time: Moment, measured: Int, predicted: Int, is_complete: Bool) -> Peak {
  claim result.measured == measured and result.predicted == predicted

  Peak { time, measured, predicted, rise: measured - predicted, is_complete }
}

// Whether this is what the record shows of the tide: its highest reading, split against its
// predicted high water. It's complete just if the tide is never unread for over an hour, and
// there's no gap within an hour of either.
pub spec fn is_peak_of(found: Peak?, tide: HighTide, predicted: Int, sea: Series) -> Bool {
  peak = found else return sea.has_highest(tide.span, none)
  first = min(tide.span.start + 1h, min(peak.time, tide.crest.time) - 1h)
  last = max(tide.span.end - 1h, max(peak.time, tide.crest.time) + 1h)
  sea.has_highest(tide.span, Point { time: peak.time, mm: peak.measured })
    and peak.predicted == predicted
    and peak.is_complete == sea.has_no_gap(first, last)
}

// Returns none if the gauge has no reading during this tide.
pub fn peak_of(tide: HighTide, predicted: Int, sea: Series) -> Peak? {
  claim is_peak_of(result, tide, predicted, sea)

  highest = try sea.highest(tide.span)
  first = min(tide.span.start + max_step, min(highest.time, tide.crest.time) - max_step)
  last = max(tide.span.end - max_step, max(highest.time, tide.crest.time) + max_step)
  Peak.new(highest.time, highest.mm, predicted, sea.covers(first, last))
}
