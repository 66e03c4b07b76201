// Reads the observers' CSV files. Rows may come in any order, and other columns are ignored.
import csv
import unicode
import ./arcs { Arc, Direction }
import ./gauge { ZeroChange }
import ./notes { Note, State }
import ./quotes
import ./series { Point, Series, Span, max_step }
import ./sites { Site, Sites }
import ./times { UtcOffset }

// This is beyond any real sea or wave, but refuses marks for missing data such as -32767 and 99999.
type Millimeters = Int where -30_000 <= it <= 30_000

// These marks could also be real levels, depending on where the gauge's zero is.
const level_marks: List<Int> = [-9999, -999, 9999]
const looks_like_a_mark = "looks like a mark for missing data, so leave it blank"

// An atoll's sea doesn't move further than this in an hour.
const max_move_mm = 1000

pub type Meters = Decimal(3)
pub type WaveHeight = Meters where 0 <= it <= 30

type Degrees = Decimal(3)

pub data InputError { line: Int, message: Text }

// What one row says of one time: a level in millimeters, or a `Wave`.
pub data Reading<T> { time: Moment, value: T, line: Int }

data Wave { mm: Int, from: Direction? }

// A file's levels, and those among them that could be marks for missing data.
pub data Heights { series: Series, possible_marks: List<Reading<Int>> }

// `directions` has the readings that say where they came from. It's none if no column was read.
pub data Waves { heights: Series, directions: Map<Moment, Direction>? }

fn refuse_swallowed_rows(cells: [Text], line: Int) {
  if quotes.swallow_rows(cells) {
    fail InputError { line, message: "a quote here isn't closed until a later row" }
  }
}

fn malformed(e: csv.ParseError) -> InputError {
  InputError { line: e.line, message: "{e.kind.message()}" }
}

fn read_header(text: Str) -> csv.Reader {
  {
    var reader = csv.named_reader(text, ',')
    refuse_swallowed_rows(reader.names, reader.line)
    reader.rename_columns(name => name.trim().lower_ascii())
    reader
  } catch csv.ParseError(e) {
    fail malformed(e)
  }
}

fn each_row(text: Str, columns: [Str], handle: fn(csv.Reader) fails InputError) {
  {
    var reader = read_header(text)
    for column in columns {
      if not reader.names.any(name => name == column) {
        fail InputError { line: 1, message: "there's no column called {column}" }
      }
    }

    while reader.next() {
      refuse_swallowed_rows(reader.row, reader.line)
      if not reader.row.all(value => value.is_blank()) { handle(reader) }
    }
  } catch csv.ParseError(e) {
    fail malformed(e)
  }
}

fn cell(row: csv.Reader, column: Str) -> Str {
  unicode.trim(row.get(column) else panic("each_row checked the columns"))
}

fn bad_cell(row: csv.Reader, column: Str, problem: Str) -> InputError {
  InputError { line: row.line, message: "{column} \"{cell(row, column)}\" {problem}" }
}

fn time_of(row: csv.Reader, local: UtcOffset?) -> Moment {
  times.read_time(cell(row, "time"), local) catch e { fail bad_cell(row, "time", e.message) }
}

fn place_of(row: csv.Reader) -> Str {
  place = cell(row, "place")
  if place.is_empty() { fail bad_cell(row, "place", "is blank") }

  place
}

fn millimeters(row: csv.Reader, column: Str) -> Int {
  if cell(row, column).to_int() is some(number) and Millimeters.of(number) is some(mm) { return mm }
  fail bad_cell(row, column, "isn't a whole number of millimeters from -30000 to 30000")
}

fn wave_millimeters(row: csv.Reader, column: Str) -> Int {
  if Meters.read(cell(row, column)) is some(meters) and WaveHeight.of(meters) is some(height) {
    return height.units
  }

  fail bad_cell(row, column, "isn't a number of meters from 0 to 30, with at most 3 decimals")
}

// Returns none for a blank.
fn direction(row: csv.Reader, column: Str) -> Direction? {
  if cell(row, column).is_empty() { return none }
  if Degrees.read(cell(row, column)) is some(angle) and 0 <= angle <= 360 {
    return angle.units % arcs.full_circle
  }

  fail bad_cell(row, column, "isn't a number of degrees from 0 to 360, with at most 3 decimals")
}

// The sea can't get to a level without passing near it, while a mark comes out of nowhere.
fn stands_alone(point: Point, all: Series) -> Bool {
  nearby = all.during(Span { start: point.time - max_step, end: point.time + max_step + 1us })
  not nearby.any(other => 0 < (other.mm - point.mm).abs() <= max_move_mm)
}

// Refuses any of these that's in the series, with no other level there to show that it's real.
pub fn refuse_marks(possible_marks: [Reading<Int>], all: Series) {
  for mark in possible_marks {
    point = Point { time: mark.time, mm: mark.value }
    if all.first_from(point.time) == point and stands_alone(point, all) {
      fail InputError { line: mark.line, message: "level_mm \"{point.mm}\" {looks_like_a_mark}" }
    }
  }
}

// Returns the readings in order of time, and then of line. `value_of` returns none for a gap.
fn read_readings<T: Plain>(
  text: Str,
  local: UtcOffset?,
  column: Str,
  value_of: fn(csv.Reader) -> T? fails InputError,
) -> List<Reading<T>> {
  var readings = List<Reading<T>>()
  each_row(text, ["time", column], row => {
    time = time_of(row, local)
    if value_of(row) is some(value) { readings.push(Reading { time, value, line: row.line }) }
  })

  readings.sort_by_int(reading => reading.time.micros())
  readings
}

// Two lines that say different things of one time.
data Contradiction { earlier_line: Int, line: Int }

fn Contradiction.about(self, subject: Str) -> InputError {
  InputError { line: @line, message: "line {@earlier_line} has another {subject} for this time" }
}

// Downloads often overlap, so a row may be repeated, but not contradicted.
fn contradictions<T, V: Equal>(readings: [Reading<T>], part: fn(T) -> V) -> List<Contradiction> {
  var found = List<Contradiction>()
  for i in 1..readings.size {
    (earlier, later) = (readings[i - 1], readings[i])
    if earlier.time == later.time and part(earlier.value) != part(later.value) {
      found.push(Contradiction { earlier_line: earlier.line, line: later.line })
    }
  }

  found
}

fn heights_of<T>(readings: [Reading<T>], height: fn(T) -> Int) -> Series {
  if contradictions(readings, height).first() is some(found) { fail found.about("height") }

  var points = readings.map(reading => Point { time: reading.time, mm: height(reading.value) })
  points.dedup()
  Series { points }
}

// Reads gauge readings or tide predictions.
pub fn read_levels(text: Str, local: UtcOffset?) -> Heights {
  readings = read_readings<Int>(text, local, "level_mm", row => {
    if cell(row, "level_mm").is_empty() { none } else { millimeters(row, "level_mm") }
  })

  all = heights_of(readings, mm => mm)
  possible_marks = readings.filter(reading => level_marks.has(reading.value))
  refuse_marks(possible_marks, all)
  Heights { series: all, possible_marks }
}

// Fails with the first mistake in the file: a direction that couldn't be read, or a contradiction.
fn directions_of(readings: [Reading<Wave>], unreadable: InputError?) -> Map<Moment, Direction> {
  first = contradictions(readings, wave => wave.from).min_by(found => found.line)
  if unreadable is some(e) and not (first is some(found) and found.line < e.line) { fail e }
  if first is some(found) { fail found.about("from_deg") }

  var known = Map<Moment, Direction>()
  for reading in readings {
    if reading.value.from is some(from) { known[reading.time] = from }
  }

  known
}

// Unless `wants_directions`, from_deg is ignored like any other column.
pub fn read_waves(text: Str, local: UtcOffset?, wants_directions: Bool = false) -> Waves {
  has_directions = wants_directions and read_header(text).names.has("from_deg")

  // Any other mistake in the file is reported before one in a direction, so this one has to wait.
  var unreadable: InputError? = none
  readings = read_readings<Wave>(text, local, "height_m", row => {
    var from: Direction? = none
    if has_directions and unreadable is none {
      { from = direction(row, "from_deg") } catch e { unreadable = e }
    }

    if cell(row, "height_m").is_empty() { return none }

    Wave { mm: wave_millimeters(row, "height_m"), from }
  })

  heights = heights_of(readings, wave => wave.mm)
  directions = if has_directions { directions_of(readings, unreadable) } else { none }
  Waves { heights, directions }
}

// A change that was logged twice would move the sea, so two at the same time are refused.
pub fn read_zero_changes(text: Str, local: UtcOffset?) -> List<ZeroChange> {
  var changes = List<ZeroChange>(), seen = Set<Moment>()
  each_row(text, ["time", "raised_mm"], row => {
    time = time_of(row, local)
    if seen.has(time) { fail bad_cell(row, "time", "already has a change") }
    seen.add(time)
    changes.push(ZeroChange { time, raised_mm: millimeters(row, "raised_mm") })
  })

  changes.sorted_by(change => change.time)
}

pub fn read_notes(text: Str, local: UtcOffset?) -> List<Note> {
  var found = List<Note>()
  each_row(text, ["time", "place", "state"], row => {
    time = time_of(row, local)
    place = place_of(row)
    state = State.from_name(cell(row, "state").lower_ascii())
      else fail bad_cell(row, "state", "isn't wet or dry")
    found.push(Note { time, place, state })
  })

  found
}

// From 0 m, even a flat calm would count as high waves.
fn own_high_waves(row: csv.Reader) -> Int? {
  if cell(row, "high_waves_m").is_empty() { return none }

  mm = wave_millimeters(row, "high_waves_m")
  if mm == 0 { fail bad_cell(row, "high_waves_m", "has to be above 0") }

  mm
}

// A survey has no readings around it to show that a mark is a real level.
fn surveyed_level(row: csv.Reader) -> Int? {
  if cell(row, "floods_at_mm").is_empty() { return none }

  mm = millimeters(row, "floods_at_mm")
  if level_marks.has(mm) { fail bad_cell(row, "floods_at_mm", looks_like_a_mark) }

  mm
}

fn arc_of(row: csv.Reader) -> Arc? {
  match (direction(row, "open_from_deg"), direction(row, "open_to_deg")) {
    (some(from), some(to)) => arcs.between(from, to)
    (none, none) => none
    else => fail InputError {
      line: row.line,
      message: "an arc needs both open_from_deg and open_to_deg",
    }
  }
}

// Reads the places file. `high_waves` is for each place that has no height of its own.
pub fn read_sites(text: Str, high_waves: Int, has_directions: Bool) -> Sites {
  require high_waves > 0

  var found = Sites.new(high_waves)
  columns = ["place", "open_from_deg", "open_to_deg", "high_waves_m", "floods_at_mm"]
  each_row(text, columns, row => {
    site = Site {
      name: place_of(row),
      high_waves: own_high_waves(row) else high_waves,
      floods_at: surveyed_level(row),
      arc: arc_of(row),
    }

    if site.arc is not none and not has_directions {
      fail InputError {
        line: row.line,
        message: "an arc needs a column called from_deg in waves.csv",
      }
    }

    if not found.add(site) { fail bad_cell(row, "place", "is already listed") }
  })

  found
}
