// Makes up a few days of awkward records, with gaps, ties, late peaks and notes at any time.
import random { Rng }
import ./gauge { ZeroChange }
import ./notes { Note }
import ./series { Point }

pub const high_waves = 2000

// A row of the places file. Directions are in thousandths of a degree, from 0 to 360 degrees.
pub data Row {
  name: Text,
  arc: (Int, Int)? = none,
  high_waves: Int? = none,
  floods_at: Int? = none,
}

// `sea` is the true sea level, wherever the gauge read it.
pub data Records {
  predictions: List<Point> = [],
  sea: List<Point> = [],
  changes: List<ZeroChange> = [],
  waves: List<Point> = [],
  directions: Map<Moment, Int> = Map(),
  notes: List<Note> = [],
  places: List<Row> = [],
}

// Returns what the gauge would have read, as its zero was moved.
pub fn Records.readings(self) -> List<Point> {
  var readings = @sea
  for change in @changes {
    for edit reading in readings {
      if reading.time >= change.time { reading.mm -= change.raised_mm }
    }
  }

  readings
}

fn pick<T: Copy>(edit rng: Rng, choices: [T]) -> T { choices[rng.below(choices.size)] }

// Makes one tide from low water to low water, with a point each hour and perhaps a gap.
fn curve(
  edit rng: Rng,
  start: Moment,
  hours: Int,
  top: Int,
  mm: Int,
  gap_odds: Int,
) -> List<Point> {
  gap_start = rng.below(hours + 2) - 2
  gap_hours = if rng.below(gap_odds) == 0 { pick(edit rng, [1, 1, 2, 4, 24]) } else { 0 }
  is_flat = rng.below(6) == 0
  var points = List<Point>()
  for i in 0..hours {
    if gap_start <= i < gap_start + gap_hours { continue }

    fall = if is_flat and i == top + 1 { 0 } else { 100 * (i - top).abs() }
    points.push(Point { time: start + 1h * i, mm: mm - fall })
  }

  points
}

// Adds a point here and there, half an hour after another and a little higher or lower.
fn with_half_hours(edit rng: Rng, hourly: [Point], odds: Int) -> List<Point> {
  var points = List<Point>()
  for point in hourly {
    points.push(point)
    if rng.below(odds) == 0 {
      points.push(Point { time: point.time + 30m, mm: point.mm + pick(edit rng, [-50, -1, 0, 13]) })
    }
  }

  points
}

// Adds a brief surge five minutes after some of the readings that a note was made at.
fn with_surges(edit rng: Rng, sea: [Point], written: [Note]) -> List<Point> {
  var points = List<Point>()
  for point in sea {
    points.push(point)
    if written.any(note => note.time == point.time) and rng.below(3) == 0 {
      points.push(Point { time: point.time + 5m, mm: point.mm + pick(edit rng, [50, 51, 600]) })
    }
  }

  points
}

// These are on both sides of each limit in NOTES.md, for delays of none and of two hours.
const minutes_after_crest: List<Int> = [
  -241, -240, -120, -61, -60, -30, -11, -10, 0, 0, 0, 0, 10, 11, 60, 109, 110, 120, 120, 130, 131,
  359, 360, 420, 479, 480, 539, 540, 659, 660,
]

const spellings: List<Text> = ["Pit", "Pit", "PIT", "road", "Road"]

pub fn records(seed: Int) -> Records {
  var rng = random.new(seed), made = Records {}, start = Moment.epoch()
  for _ in 0..3 + rng.below(10) {
    hours = pick(edit rng, [12, 12, 12, 12, 12, 12, 3, 4, 18, 20])
    top = hours / 2
    predicted = 1000 + 100 * rng.below(4)
    made.predictions += curve(edit rng, start, hours, top, predicted, 6)

    measured = predicted + pick(edit rng, [-100, 0, 0, 1, 100, 200])
    peak = top + pick(edit rng, [0, 0, 0, 0, -1, 1, 3])
    made.sea += curve(edit rng, start, hours, peak, measured, 3)

    for i in 0..hours {
      if rng.below(7) > 0 { continue }

      mm = high_waves + pick(edit rng, [-1000, -1000, -1, 0, 0, 1000])
      made.waves.push(Point { time: start + 1h * i, mm })
    }

    for _ in 0..rng.below(4) {
      time = start + 1h * top + 1m * pick(edit rng, minutes_after_crest)
      place = pick(edit rng, spellings)
      made.notes.push(Note { time, place, state: if rng.below(2) == 0 { :wet } else { :dry } })
    }

    if rng.below(4) == 0 {
      time = start + 30m * rng.below(2 * hours)
      made.changes.push(ZeroChange { time, raised_mm: rng.below(601) - 300 })
    }

    start += 1h * hours
  }

  rng.shuffle(edit made.notes)
  if rng.below(2) == 0 {
    made.sea = with_half_hours(edit rng, made.sea, 2)
    made.predictions = with_half_hours(edit rng, made.predictions, 8)
  }

  made.sea = with_surges(edit rng, made.sea, made.notes)
  made
}

// These are at the ends of the arcs below, and just beyond them.
const bearings: List<Int> = [0, 1, 44_999, 45_000, 135_000, 135_001, 270_000, 315_000, 360_000]

pub const arcs: List<(Int, Int)?> = [
  none,
  (0, 360_000),
  (45_000, 135_000),
  (135_000, 45_000),
  (315_000, 45_000),
  (270_000, 360_000),
]

// Adds a places file to the same records, and a direction to most of their waves. Nobody ever notes
// the clinic.
pub fn with_places(seed: Int) -> Records {
  var rng = random.new(~seed), made = records(seed)
  for wave in made.waves {
    if rng.below(4) > 0 { made.directions[wave.time] = pick(edit rng, bearings) }
  }

  for name in ["ROAD", "Clinic", "pit"] {
    if rng.below(4) == 0 { continue }

    made.places.push(Row {
      name,
      arc: pick(edit rng, arcs),
      high_waves: pick<Int?>(edit rng, [none, none, 1000, 2001]),
      floods_at: pick<Int?>(edit rng, [none, none, none, none, 1100, 1201, 1300, 5000]),
    })
  }

  made
}

// Makes about one in eight of the readings wild, in the same records.
pub fn with_spikes(seed: Int) -> Records {
  var rng = random.new(seed + 1_000_000), made = with_places(seed)
  for edit level in made.sea {
    if rng.below(8) == 0 {
      level.mm += pick(edit rng, [-401, -400, 200, 201, 400, 401, 1500])
    }
  }

  made
}
