// The place floods at 1500 and stays dry at 1400. Waves are high from 2500.
fn cause(predicted: Int, measured: Int, waves: Int?, is_complete: Bool) -> Cause {
  peak = Peak.new(Moment.epoch(), measured, predicted, is_complete)
  explain(peak, waves, Levels { floods_at: 1500, dry_at: 1400, overruled: 0 }, 2500)
}

test cause {
  1500, 1500, none, true  => :tide
  1500, 1900, 4000, true  => :tide
  1499, 1500, 1000, true  => :maybe_raised_sea
  1400, 1500, 4000, true  => :raised_sea
  1400, 1500, 1000, false => :raised_sea
  1600, 1499, 2500, true  => :maybe_waves
  1300, 1400, 2500, true  => :waves
  1300, 1400, 2499, true  => :unexplained
  1300, 1400, none, true  => :no_wave_record
  1300, 1400, 4000, false => :gauge_gap
}

test "where no level is known, high waves may be the cause, unless the gauge has no reading" {
  unknown = Levels { floods_at: none, dry_at: none, overruled: 0 }
  expect explain(Peak.new(Moment.epoch(), 1500, 1500, true), 3000, unknown, 2500) == :maybe_waves
  expect explain(none, 3000, unknown, 2500) == :gauge_gap
}
