import math { tau }
import ./fixtures { hour, hourly_with_gaps, series_of, tides_of }

type Amplitude = Int where 100 <= it <= 1000
type Minute = Int where 0 <= it < 60

// Makes 12 hours of a real tide's curve, whose top is `late` minutes after the sixth hour.
fn curve(amplitude: Amplitude, late: Minute, step: Int) -> Series {
  points = List.filled_by(720 / step + 1, i => {
    angle = tau * F64(i * step - 360 - late) / 745.0
    mm = (F64(amplitude) * angle.cos()).round().to_int() else panic("a cosine is finite")
    Point { time: Moment.epoch() + 1m * (i * step), mm }
  })

  Series { points }
}

// A parabola misses the top of these curves by up to 1.5 mm, and rounding adds as much again.
test "a sea that follows the tide has no rise, however often each is given" (
  amplitude: Amplitude,
  late: Minute,
) {
  for reading_step in [1, 6, 10, 15, 30, 60] {
    for prediction_step in [10, 20, 30, 60] {
      readings = curve(amplitude, late, reading_step)
      sea = Sea.new(readings, [], curve(amplitude, late, prediction_step), Series { points: [] })
      peak = sea.tides[0].peak else panic("the gauge has no gap")
      expect peak.rise <= 3 and peak.predicted <= amplitude + 3
      if reading_step == prediction_step { expect peak.rise == 0 }
    }
  }
}

type Hour = Int where 0 <= it <= 72

test "a sea that's just as predicted has no rise, however uneven the tides and wherever they stop" (
  twice_daily: Amplitude,
  daily: Amplitude,
  phase: Minute,
  ends: (Hour, Hour),
  blank: Hour,
) {
  heights = List.filled_by(max(ends.0, ends.1) + 1, number => {
    height = F64(twice_daily) * (tau * F64(number) / 12.42).cos()
      + F64(daily) * (tau * (F64(number) / 23.93 + F64(phase) / 60.0)).cos()
    mm = height.round().to_int() else panic("a cosine is finite")
    if number >= min(ends.0, ends.1) and number != blank { some(mm) } else { none }
  })

  levels = hourly_with_gaps(heights)
  for tide in Sea.new(levels, [], levels, series_of([])).tides { expect tide.peak?.rise == 0 }
}

test "waves from outside an arc count as 0 m, and those with no direction only may have come" {
  (from, possible, certain) =
    each<(Direction?, Int, Int)>((90_000, 3000, 3000), (270_000, 0, 0), (none, 3000, 0))
  var directions = Map<Moment, Direction>()
  if from is some(known) { directions[hour(6)] = known }

  sea = Sea.new(tides_of([900]), [], tides_of([900]), series_of([(6, 3000)]), directions)
  span = sea.tides[0].high.span
  east = Arc { from: 45_000, to: 135_000 }
  expect sea.highest_waves(span, east, :possible) == possible
  expect sea.highest_waves(span, east, :certain) == certain
  expect sea.highest_waves(span, none, :certain) == 3000
  expect sea.highest_waves(Span { ..span, end: hour(6) }, east, :possible) is none
}
