// Says what best explains a flood at one place.
import ./levels { Levels }
import ./peaks { Peak }
import ./sites { are_high }

// A cause has a question mark unless a dry note shows that the place stays dry without it.
pub table Cause    | label: Str {
  tide             | "tide alone"
  raised_sea       | "raised sea"
  maybe_raised_sea | "raised sea?"
  waves            | "waves"
  maybe_waves      | "waves?"
  unexplained      | "unexplained"
  gauge_gap        | "unknown (gauge gap)"
  no_wave_record   | "unknown (no wave record)"
}

pub fn Cause.blames_waves(self) -> Bool {
  claim result == (self == :waves or self == :maybe_waves)

  self is :waves | :maybe_waves
}

// Whether both heights are known, and the first is at least the second.
pub spec fn reaches(height: Int?, level: Int?) -> Bool {
  height is some(mm) and level is some(least) and mm >= least
}

pub fn stays_dry_at(levels: Levels, mm: Int) -> Bool { levels.dry_at is some(dry) and mm <= dry }

pub fn explain(peak: Peak?, waves: Int?, levels: Levels, high_waves: Int) -> Cause {
  // Waves are blamed just when they were high, and the whole peak was below the flooding level.
  claim (result is :waves | :maybe_waves)
    == (waves is some(height)
      and height >= high_waves
      and peak is some(top)
      and top.is_complete
      and not (levels.floods_at is some(level) and top.measured >= level))

  // A raised sea is never blamed unless the sea was higher than predicted.
  claim if result is :raised_sea | :maybe_raised_sea { peak is some(top) and top.rise > 0 }

  // The sea is blamed just when it reached the level, and the tide alone if that did too.
  claim (result is :tide | :raised_sea | :maybe_raised_sea)
    == reaches(peak?.measured, levels.floods_at)
  claim (result is :tide)
    == (reaches(peak?.measured, levels.floods_at) and reaches(peak?.predicted, levels.floods_at))

  // A sea that wasn't fully measured is never said to have been too low.
  claim (result is :gauge_gap)
    == (peak?.is_complete != true and not reaches(peak?.measured, levels.floods_at))

  // Nor are missing waves taken for low ones.
  claim if result is :unexplained { waves is some(height) and height < high_waves }
  claim if result is :no_wave_record { waves is none }

  // A cause is sure just if the place was seen dry in as high a sea as there'd be without it.
  claim if result is :raised_sea | :maybe_raised_sea {
    (result is :raised_sea) == reaches(levels.dry_at, peak?.predicted)
  }

  claim if result is :waves | :maybe_waves {
    (result is :waves) == reaches(levels.dry_at, peak?.measured)
  }

  highest = peak else return :gauge_gap
  if levels.floods_at is some(floods_at) and highest.measured >= floods_at {
    if highest.predicted >= floods_at { return :tide }
    return if stays_dry_at(levels, highest.predicted) { :raised_sea } else { :maybe_raised_sea }
  }

  if not highest.is_complete { return :gauge_gap }
  if waves is none { return :no_wave_record }
  if not are_high(waves, high_waves) { return :unexplained }

  if stays_dry_at(levels, highest.measured) { :waves } else { :maybe_waves }
}
