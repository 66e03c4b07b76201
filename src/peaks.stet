// Splits the highest sea of each tide into the predicted tide and the additional rise.
import ./series { Series }
import ./tides { HighTide }

pub type Peak {
  pub readonly time: Moment,
  pub readonly measured: Int,
  pub readonly predicted: Int,
  pub readonly rise: Int,
  pub readonly is_complete: Bool,  // If it's false, the sea may have gone higher during a gap.
}
  claim @predicted + @rise == @measured

pub fn Peak.new(time: Moment, measured: Int, predicted: Int, is_complete: Bool) -> Peak {
  claim result.measured == measured and result.predicted == predicted

  Peak { time, measured, predicted, rise: measured - predicted, is_complete }
}

// Returns none if the gauge has no reading during this tide.
pub fn peak_of(tide: HighTide, sea: Series) -> Peak? {
  claim if result is some(peak) {
    peak.predicted == tide.crest.mm
      and any point in sea.points { point.time == peak.time and point.mm == peak.measured }
  }

  highest = try sea.highest(tide.span)
  is_complete = sea.covers(
    min(highest.time, tide.crest.time) - series.max_step,
    max(highest.time, tide.crest.time) + series.max_step,
  )
  Peak.new(highest.time, highest.mm, tide.crest.mm, is_complete)
}
