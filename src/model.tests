// A slow, plain version of the rules in README.md and NOTES.md. It calls none of the program's
// code, and never sees the gauge's own readings or the changes of its zero.
import ./notes { Note }
import ./samples { Records, Row }
import ./series { Point }

pub data Tide {
  crest: Point,
  predicted: Int,
  follows_previous: Bool,
  peak: Point?,
  is_complete: Bool,
  waves: Int?,
}

pub data Place {
  name: Text,
  high_waves: Int,
  delay: Duration?,
  floods_at: Int?,
  dry_at: Int?,
  overruled: Int,
  learned: Int?,  // the flooding level by the notes alone
}

pub data Flood { episode: Int, tide: Tide, place: Text, is_seen: Bool, waves: Int?, cause: Text }

pub data Results {
  tides: List<Tide>,
  places: List<Place>,
  floods: List<Flood>,
  unmatched: List<Note>,
  // For each tide, the places where the notes rule out a flood, beside a flood in high waves and
  // beside any other.
  cleared_beside_rough: List<List<Text>>,
  cleared: List<List<Text>>,
}

// A tide, with the times that belong to it.
data Slot { tide: Tide, start: Moment, end: Moment, notes_start: Moment, notes_end: Moment }

fn Slot.takes(self, note: Note) -> Bool { @notes_start <= note.time < @notes_end }

fn has_no_gap(points: [Point], first: Moment, last: Moment, step: Duration = 1h) -> Bool {
  points.any(point => point.time <= first) and points.all(point => {
    next = points.first_where(other => other.time > point.time) else return point.time >= last
    next.time <= first or point.time >= last or next.time - point.time <= step
  })
}

fn highest(points: [Point], start: Moment, end: Moment) -> Point? {
  var best: Point? = none
  for point in points {
    if start <= point.time < end and (best is none or best is some(top) and point.mm > top.mm) {
      best = point
    }
  }

  best
}

// Returns the times of the readings that `--spike` leaves out.
pub fn spike_times(records: Records, mm: Int) -> List<Moment> {
  records.sea.filter_map(point => {
    before = try records.sea.last_where(other => point.time - 1h <= other.time < point.time)
    after = try records.sea.first_where(other => point.time < other.time <= point.time + 1h)
    is_above = point.mm > before.mm + mm and point.mm > after.mm + mm
    is_below = point.mm < before.mm - mm and point.mm < after.mm - mm
    if is_above or is_below { point.time } else { none }
  })
}

// Returns the time of low water between two crests, or none if they aren't successive.
fn low_water(predictions: [Point], earlier: Point?, later: Point?) -> Moment? {
  first = (try earlier).time
  last = (try later).time
  if last - first > 15h and not has_no_gap(predictions, first, last) { return none }

  lowest_between(predictions, first, last)
}

fn lowest_between(predictions: [Point], first: Moment, last: Moment) -> Moment {
  predictions.filter(point => first < point.time < last).sorted_by(point => point.mm)[0].time
}

// Returns the time of low water on a side with no successive tide, which is -1 for before or 1.
fn lone_low_water(predictions: [Point], crest: Point, side: Int) -> Moment {
  distances = predictions
    .filter(point => point.mm > crest.mm)
    .map(point => (point.time - crest.time) * side)
    .filter(distance => 0s < distance <= 6h)
  nearest = distances.min() else return crest.time + 6h * side
  higher = crest.time + nearest * side
  lowest_between(predictions, min(crest.time, higher), max(crest.time, higher))
}

fn predicted_at(b: Point, records: Records) -> Int {
  predictions = records.predictions
  at = predictions.find(b) else panic("a crest is a prediction")
  (a, c) = (predictions[at - 1], predictions[at + 1])
  is_finer = records.sea.any(reading => {
    a.time < reading.time < c.time and not predictions.any(point => point.time == reading.time)
  })

  if b.time - a.time != c.time - b.time or not is_finer { return b.mm }

  top = F64(b.mm) + F64(a.mm - c.mm).powi(2) / F64(8 * (2 * b.mm - a.mm - c.mm))
  (top + 0.5).floor().to_int() else panic("the parabola has a top")
}

fn slots_of(records: Records) -> List<Slot> {
  predictions = records.predictions
  crests = predictions.filter(point => {
    highest(predictions, point.time - 3h, point.time + 3h + 1s) == point
      and has_no_gap(predictions, point.time - 1h, point.time + 1h)
  })

  var slots = List<Slot>()
  for i, crest in crests {
    low_before = low_water(predictions, crests.get(i - 1), crest)
    low_after = low_water(predictions, crest, crests.get(i + 1))
    start = low_before else lone_low_water(predictions, crest, -1)
    end = low_after else lone_low_water(predictions, crest, 1)
    peak = highest(records.sea, start, end)
    is_complete = peak is some(top)
      and has_no_gap(records.sea, start + 1h, end - 1h)
      and has_no_gap(records.sea, min(top.time, crest.time) - 1h, max(top.time, crest.time) + 1h)
    waves = highest(records.waves, start, end)?.mm
    predicted = predicted_at(crest, records)
    follows_previous = low_before is not none
    tide = Tide { crest, predicted, follows_previous, peak, is_complete, waves }
    notes_start = if follows_previous { slots[i - 1].notes_end } else { crest.time - 4h }
    if i > 0 {
      slots[i - 1].notes_end = min(slots[i - 1].notes_end, notes_start)
    }

    notes_end = max(end, first_limit(tide, crests.get(i + 1), records.sea))
    slots.push(Slot { tide, start, end, notes_start, notes_end })
  }

  slots
}

// Returns the earliest of the times that end a tide's notes, once its low water has passed.
fn first_limit(tide: Tide, next: Point?, sea: [Point]) -> Moment {
  var limits: List<Moment> = [tide.crest.time + 8h]
  if tide.is_complete and tide.peak is some(peak) {
    if peak.time > tide.crest.time { limits = [peak.time + 8h] }

    higher = sea.filter(reading => reading.time > peak.time and reading.mm > peak.mm)
    limits += higher.map(reading => reading.time - 1h)
  }

  if next is some(crest) { limits.push(crest.time - 1h) }
  limits.sorted()[0]
}

// One tide at one place.
data Visit {
  slot: Slot,
  high_waves: Int,
  wet: List<Moment>,
  dry: List<Moment>,
  waves: Int?,
  tide_waves: Int?,
  dry_up_to: Int? = none,
  waves_withstood: Int? = none,
}

fn Visit.is_wet(self) -> Bool { not @wet.is_empty() }
fn Visit.is_rough(self) -> Bool { @waves is some(mm) and mm >= @high_waves }
fn Visit.peak(self) -> Point { @slot.tide.peak else panic("this tide has readings") }
fn Visit.reached(self, level: Int?) -> Bool { at_least(@slot.tide.peak?.mm, level) }

fn at_least(height: Int?, level: Int?) -> Bool { height is some(a) and level is some(b) and a >= b }

fn high_waves_at(row: Row) -> Int { row.high_waves else samples.high_waves }

fn has_arc(row: Row) -> Bool { row.arc is some((from, to)) and (to - from) % 360_000 != 0 }

// The wave record as it counts at one place.
fn waves_at(row: Row, records: Records) -> List<Point> {
  records.waves.map(wave => {
    some((from, to)) = row.arc else return wave
    direction = records.directions.get(wave.time) else return wave
    end = if to < from { to + 360_000 } else { to }
    is_inside = [-360_000, 0, 360_000].any(turn => from <= direction + turn <= end)
    if is_inside or not has_arc(row) { wave } else { Point { ..wave, mm: 0 } }
  })
}

fn visit_of(slot: Slot, row: Row, written: [Note], records: Records) -> Visit {
  wet = written.filter(note => slot.takes(note) and note.state == :wet).map(note => note.time)
  dry = written.filter(note => slot.takes(note) and note.state == :dry).map(note => note.time)
  end = max(slot.end, wet.max().map(last => last + 1s) else slot.end)
  next = records.waves.first_where(wave => wet.max() is some(last) and wave.time >= last)
  waves = waves_at(row, records)
  arrived = waves.filter(wave => not (next is some(first) and wave.time > first.time))
  visit = Visit {
    slot,
    high_waves: high_waves_at(row),
    wet,
    dry,
    waves: highest(arrived, slot.start, end)?.mm,
    tide_waves: highest(waves, slot.start, slot.end)?.mm,
  }

  last = wet.max() else return visit
  crest = slot.tide.crest.time
  has_gap = not has_no_gap(records.waves, min(crest, last), max(crest, last), 6h)
  if has_gap and not visit.is_rough() { Visit { ..visit, waves: none } } else { visit }
}

fn delay_of(measured_floods: [Visit]) -> Duration? {
  calm = measured_floods.filter(visit => not visit.is_rough())
  var delays = (if calm.is_empty() { measured_floods } else { calm[..] }).map(visit => {
    after = visit.wet.map(time => time - visit.peak().time).sorted()
    (after[0] + after[after.size - 1]) / 2
  })

  delays.sort()
  while delays.size > 2 { delays = copy delays[1..delays.size - 1] }
  middle = (try delays.first() + try delays.last()) / 2
  1m * max(middle / 1m, 0)
}

fn sea_at(time: Moment, visit: Visit, sea: [Point]) -> Int? {
  if visit.slot.tide.is_complete
      and -10m <= time - visit.peak().time <= 10m
      and at_least(between_readings(time, sea), visit.peak().mm - 50) {
    return visit.peak().mm
  }

  if time < visit.slot.start or time >= visit.slot.end { return none }

  between_readings(time, sea)
}

fn between_readings(time: Moment, sea: [Point]) -> Int? {
  before = try sea.last_where(point => point.time <= time)
  after = try sea.first_where(point => point.time >= time)
  if before == after { return before.mm }
  if after.time - before.time > 1h { return none }

  change = (after.mm - before.mm).mul_div(
    (time - before.time) / 1m,
    (after.time - before.time) / 1m,
    :half_even,
  )
  before.mm + try change
}

fn place_of(row: Row, delay: Duration?, measured_floods: [Visit], visits: [Visit]) -> Place {
  calm = measured_floods.filter(visit => visit.waves is not none and not visit.is_rough())
  unrecorded = measured_floods.filter(visit => visit.waves is none)
  wet = (if calm.is_empty() { unrecorded } else { calm }).map(visit => visit.peak().mm)
  dry = visits.filter_map(visit => visit.dry_up_to)

  var place = Place {
    name: row.name,
    high_waves: high_waves_at(row),
    delay,
    floods_at: none,
    dry_at: dry.max(),
    overruled: wet.size,
    learned: none,
  }

  for level in wet {
    overruled = wet.count(mm => mm < level) + dry.count(mm => mm >= level)
    if overruled < place.overruled
        or (overruled == place.overruled and at_least(level, place.floods_at)) {
      dry_at = dry.filter(mm => mm < level).max()
      place = Place { ..place, floods_at: level, dry_at, overruled, learned: level }
    }
  }

  surveyed = row.floods_at else return place
  Place {
    ..place,
    floods_at: surveyed,
    dry_at: dry.sorted().last_where(mm => mm < surveyed),
    overruled: wet.filter(mm => mm < surveyed).size + dry.filter(mm => mm >= surveyed).size,
  }
}

fn cause_of(visit: Visit, place: Place) -> Text {
  predicted = visit.slot.tide.predicted
  if visit.reached(place.floods_at) {
    if at_least(predicted, place.floods_at) { return "tide alone" }
    return if at_least(place.dry_at, predicted) { "raised sea" } else { "raised sea?" }
  }

  if not visit.slot.tide.is_complete { return "unknown (gauge gap)" }
  if visit.waves is none { return "unknown (no wave record)" }
  if not visit.is_rough() { return "unexplained" }
  if at_least(place.dry_at, visit.peak().mm) { "waves" } else { "waves?" }
}

fn Visit.is_as_bad_as(self, other: Visit) -> Bool {
  @reached(other.peak().mm) and at_least(@waves, other.waves)
}

fn Visit.withstood(self, other: Visit) -> Bool {
  sea = other.peak().mm
  @reached(sea) and at_least(@dry_up_to, sea) and at_least(@waves_withstood, other.waves)
}

fn has_flood(visit: Visit, visits: [Visit], place: Place) -> Bool {
  if visit.is_wet() { return true }
  if visit.reached(place.floods_at) {
    if not at_least(visit.dry_up_to, place.floods_at) { return true }
    if not at_least(visit.dry_up_to, visit.peak().mm - 50) { return true }
  }

  visits.any(seen => {
    seen.is_wet()
      and cause_of(seen, place).starts_with("waves")
      and visit.is_as_bad_as(seen)
      and not at_least(visit.dry_up_to, seen.peak().mm)
      and not visits.any(dry => dry.withstood(seen))
  })
}

fn is_cleared(visit: Visit, place: Place, is_beside_rough: Bool) -> Bool {
  peak = visit.slot.tide.peak else return false
  waves = visit.tide_waves
  is_rough = at_least(waves, place.high_waves)
  swell_came_later = is_rough and not at_least(visit.waves_withstood, waves)
  (at_least(visit.dry_up_to, peak.mm - 50) and not swell_came_later)
    or (at_least(place.dry_at, peak.mm)
      and not is_rough
      and not (waves is none and is_beside_rough))
}

fn cleared_on(index: Int, studied: [(Place, List<Visit>)], is_beside_rough: Bool) -> List<Text> {
  studied
    .filter(((place, visits)) => is_cleared(visits[index], place, is_beside_rough))
    .map(((place, _)) => place.name)
}

fn study(row: Row, written: [Note], slots: [Slot], records: Records) -> (Place, List<Visit>) {
  var visits = slots.map(slot => visit_of(slot, row, written, records))
  measured_floods = slots
    .map(slot => visit_of(slot, Row { ..row, arc: none }, written, records))
    .filter(visit => visit.is_wet() and visit.slot.tide.is_complete)
  delay = delay_of(measured_floods)
  for edit visit in visits {
    if visit.is_wet() { continue }

    for time in visit.dry.sorted() {
      felt = sea_at(time - (delay else 0s), visit, records.sea) else continue
      if visit.dry_up_to is some(most) and felt < most { continue }

      earlier = waves_at(row, records).filter(wave => {
        wave.time <= time and (records.directions.has(wave.time) or not has_arc(row))
      })

      visit.dry_up_to = felt
      visit.waves_withstood = highest(earlier, visit.slot.start, visit.slot.end)?.mm
    }
  }

  (place_of(row, delay, measured_floods, visits), visits)
}

// Finds the place's row, or makes up a blank one.
pub fn row_of(name: Str, records: Records) -> Row {
  records.places.first_where(row => row.name.lower_ascii() == name.lower_ascii()) else Row { name }
}

pub fn results(records: Records) -> Results {
  slots = slots_of(records)
  written = records.notes.sorted_by(note => (note.time, note.place[..], note.state == :dry))
  names = written.map(note => note.place) + records.places.map(row => row.name)
  var keys = names.map(name => name.lower_ascii()).sorted()
  keys.dedup()
  studied = keys.map(key => {
    name = names.first_where(spelled => spelled.lower_ascii() == key) else panic("a key has a name")
    own = written.filter(note => note.place.lower_ascii() == key)
    study(row_of(name, records), own, slots, records)
  })

  var floods = List<Flood>()
  for i, slot in slots {
    continues = slot.tide.follows_previous and floods.last()?.tide == slots[i - 1].tide
    episode = (floods.last()?.episode else 0) + if continues { 0 } else { 1 }
    for (place, visits) in studied {
      visit = visits[i]
      if not has_flood(visit, visits, place) { continue }

      floods.push(Flood {
        episode,
        tide: slot.tide,
        place: place.name,
        is_seen: visit.is_wet(),
        waves: visit.waves,
        cause: cause_of(visit, place),
      })
    }
  }

  Results {
    tides: slots.map(slot => slot.tide),
    places: studied.map(((place, _)) => place),
    floods,
    unmatched: written.filter(note => not slots.any(slot => slot.takes(note))),
    cleared_beside_rough: List.filled_by(slots.size, i => cleared_on(i, studied, true)),
    cleared: List.filled_by(slots.size, i => cleared_on(i, studied, false)),
  }
}

// Whether the notes rule out another flood at this one's place, on a tide beside it.
pub fn Results.clear(self, flood: Flood, beside: Int) -> Bool {
  high_waves = @places.first_where(place => place.name == flood.place)?.high_waves
  names = if at_least(flood.waves, high_waves) { @cleared_beside_rough } else { @cleared }
  names[beside].has(flood.place)
}
