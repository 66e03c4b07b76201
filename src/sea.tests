import math { tau }
import ./series { Point }

type Amplitude = Int where 100 <= it <= 1000
type Minute = Int where 0 <= it < 60

// Makes 12 hours of a real tide's curve, whose top is `late` minutes after the sixth hour.
fn curve(amplitude: Amplitude, late: Minute, step: Int) -> Series {
  points = List.filled_by(720 / step + 1, i => {
    angle = tau * F64(i * step - 360 - late) / 745.0
    mm = (F64(amplitude) * angle.cos()).round().to_int() else panic("a cosine is finite")
    Point { time: Moment.epoch() + 1m * (i * step), mm }
  })

  Series { points }
}

// A parabola misses the top of these curves by up to 1.5 mm, and rounding adds as much again.
test "a sea that follows the tide has no rise, however often each is given" (
  amplitude: Amplitude,
  late: Minute,
) {
  for reading_step in [1, 6, 10, 15, 30, 60] {
    for prediction_step in [10, 20, 30, 60] {
      readings = curve(amplitude, late, reading_step)
      sea = Sea.new(readings, [], curve(amplitude, late, prediction_step), Series { points: [] })
      peak = sea.tides[0].peak else panic("the gauge has no gap")
      expect peak.rise <= 3 and peak.predicted <= amplitude + 3
      if reading_step == prediction_step { expect peak.rise == 0 }
    }
  }
}
