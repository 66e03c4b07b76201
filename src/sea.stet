// What the instruments say about each high tide.
import ./gauge { ZeroChange }
import ./peaks { Peak }
import ./series { Series }
import ./tides { HighTide }

pub data Tide {
  high: HighTide,
  peak: Peak?,
  waves: Int?,  // the highest that were recorded, in millimeters
}

// Returns the peak, unless the gauge may have missed it.
pub fn Tide.complete_peak(self) -> Peak? {
  peak = try @peak
  if peak.is_complete { peak } else { none }
}

// This doesn't keep the raw readings, so nothing that comes later can use them by mistake.
pub type Sea {
  pub readonly levels: Series,
  pub readonly zero_changes: List<ZeroChange>,
  pub readonly waves: Series,
  pub readonly tides: List<Tide>,
}

pub fn Sea.new(
  readings: Series,
  zero_changes: [ZeroChange],
  predictions: Series,
  take waves: Series,
) -> Sea {
  levels = gauge.sea_levels(readings, zero_changes)
  measured = tides.high_tides(predictions).map(high => {
    Tide { high, peak: peaks.peak_of(high, levels), waves: waves.highest(high.span)?.mm }
  })

  Sea { levels, zero_changes, waves, tides: measured }
}
