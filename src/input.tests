import random
import ./fixtures { hour, levels_csv, places_header, series_of, tides_of }

test "levels are sorted, a blank is a gap, and a repeated row counts once" {
  text = "\u{feff}Station, Time ,LEVEL_MM\r\n"
    + "a,1970-01-01 02:00,-5\r\n"
    + "a,1970-01-01 01:00,\r\n"
    + ",,\r\n"
    + "a, 1970-01-01 00:00 , 12 \r\n"
    + "b,1970-01-01T14:00+12:00,-5\r\n"
  expect read_levels(text, times.utc).series == series_of([(0, 12), (2, -5)])
}

test "two heights for one time are refused" {
  expect read_levels(
    "time,level_mm\n1970-01-01 02:00,1\n1970-01-01 02:00,2\n",
    times.utc,
  ) fails InputError { line: 3, message: "line 2 has another height for this time" }
}

test "a level is in whole millimeters, and isn't a mark for missing data" {
  level = each("1.5", "-32767", "99999", "NaN", "9223372036854775808")
  expect read_levels("time,level_mm\n1970-01-01 02:00,{level}\n", times.utc) fails InputError {
    line: 2,
    ..,
  }
}

test "a missing column, a short row and a bad time are refused with their lines" {
  expect read_levels(each("", "time,level\n"), none) fails InputError { line: 1, .. }
  expect read_levels("time,level_mm\n\n1970-01-01 02:00Z\n", none) fails InputError { line: 3, .. }
  expect read_levels("time,level_mm\n1970-01-01 02:00,1\n", none) fails InputError { line: 2, .. }
}

test "waves are read in meters" {
  expect read_waves("time,height_m\n1970-01-01 00:00,2.75\n1970-01-01 03:00,3\n", times.utc).heights
    == series_of([(0, 2750), (3, 3000)])
  expect read_waves(
    "time,height_m\n1970-01-01 00:00,{each("-1", "99.00", "1.2345")}\n",
    times.utc,
  ) fails InputError { line: 2, .. }
}

test "a change of the zero needs an amount, and can't be logged twice" {
  log = "time,raised_mm\n1970-01-01 05:00,+120\n"
  expect read_zero_changes(log, times.utc) == [ZeroChange { time: hour(5), raised_mm: 120 }]
  expect read_zero_changes(
    log + each("1970-01-01 05:00,120", "1970-01-01 06:00,"),
    times.utc,
  ) fails InputError { line: 3, .. }
}

test "a note names a place, and says wet or dry" {
  expect read_notes("time,place,state,by\n1970-01-01 05:00,\" Pit, north \",Wet,Sina\n", times.utc)
    == [Note { time: hour(5), place: "Pit, north", state: :wet }]
  expect read_notes(
    "time,place,state\n1970-01-01 05:00,{each("Pit,", "Pit,damp", " ,dry")}",
    times.utc,
  ) fails InputError { line: 2, .. }
}

test "a level or a change may reach 30000 mm either way, and no further" {
  (mm, is_allowed) = each((-30_001, false), (-30_000, true), (30_000, true), (30_001, false))
  text = "time,level_mm,raised_mm\n1970-01-01 00:00Z,{mm},{mm}\n"
  if is_allowed {
    expect read_levels(text, none).series == series_of([(0, mm)])
    expect read_zero_changes(text, none) == [ZeroChange { time: hour(0), raised_mm: mm }]
  } else {
    expect read_levels(text, none) fails InputError { line: 2, .. }
    expect read_zero_changes(text, none) fails InputError { line: 2, .. }
  }
}

test "waves may be anything from a flat calm to 30 m" {
  expect read_waves("time,height_m\n1970-01-01 00:00Z,0\n1970-01-01 01:00Z,30\n", none).heights
    == series_of([(0, 0), (1, 30_000)])
  expect read_waves("time,height_m\n1970-01-01 00:00Z,30.001\n", none) fails InputError {
    line: 2,
    ..,
  }
}

test "changes of the zero are put in order of time" {
  log = "time,raised_mm\n1970-01-01 05:00,2\n1970-01-01 09:00,3\n1970-01-01 01:00,1\n"
  expect read_zero_changes(log, times.utc).map(change => change.raised_mm) == [1, 2, 3]
}

test "-9999 in the middle of a tide isn't taken for a low sea" {
  text = "time,level_mm\n1970-01-01 05:00Z,1400\n1970-01-01 06:00Z,-9999\n1970-01-01 07:00Z,1400\n"
  expect read_levels(text, none) fails InputError { line: 3, .. }
}

// Two tides of 2 m, on a gauge that reads this much at low water.
fn tides_above(low_water: Int) -> List<Point> {
  tides_of([2000, 2000]).points.map(point => Point { ..point, mm: point.mm + low_water })
}

fn refused_line(text: Str) -> Int? {
  _ = read_levels(text, none) catch e { return e.line }
  none
}

type Hour = Int where 0 <= it <= 24

// These seas stay over a meter from every mark. A nearer one can't be told from a reading.
type LowWater = Int where 2 <= it <= 6000

test "a mark for missing data is refused, wherever it is and however long it lasts" (
  low_water: LowWater,
  one_end: Hour,
  other_end: Hour,
) {
  mark = each(-99_999, -32_767, -9999, -999, 9999, 32_767, 99_999)
  first = min(one_end, other_end)
  var points = tides_above(low_water)
  for i in first..=max(one_end, other_end) { points[i].mm = mark }
  expect refused_line(levels_csv(points)) == first + 2
}

test "a sea that really passes through the value of a mark is believed" (at: Hour) {
  points = tides_above(each(-9999, -999, 9999) - tides_above(0)[at].mm)
  expect read_levels(levels_csv(points), none).series.points == points
}

test "ditto marks in a column of comments don't swallow a note" {
  text = """
    time,place,state,by
    1970-01-01 05:00Z,Pit,wet,Sina
    1970-01-01 06:00Z,Wharf,wet,"
    1970-01-01 07:00Z,Road,wet,"
    """
  expect read_notes(text, none) fails InputError { line: 3, .. }
}

// Counts the rows that are read from this text as each kind of file, or is none where it's refused.
fn rows_read(text: Str) -> List<Int?> {
  [
    some(read_notes(text, none).size) catch _ { none },
    some(read_zero_changes(text, none).size) catch _ { none },
    some(read_levels(text, none).series.points.size) catch _ { none },
    some(read_waves(text, none).heights.points.size) catch _ { none },
  ]
}

// Each row has a comment in the same column, and the first comment is that column's name.
fn with_comments(comments: [Str], column: Int) -> Text {
  var text = ""
  for i, comment in comments {
    row = if i == 0 {
      "time,place,state,raised_mm,level_mm,height_m"
    } else {
      "{hour(i)},Pit,wet,1,1,1"
    }

    var cells: List<Text> = row.split(',').map(value => "{value}")
    cells.insert(column, comment)
    text.add(cells.join(",") + "\n")
  }

  text
}

table Comment | typed: Str {
  blank       | ""
  ditto       | "\""
  opens       | "\"deep"
  closes      | "6\""
  two_lines   | "\"deep, brown\nwater, at 05:00\""
  dated       | "\"since, 1970-01-01 05:00Z\""
}

type Comments = List<Comment> where 1 <= it.size <= 6

test "whatever quotes are in a comment, every row is read or the file is refused" (
  comments: Comments,
) {
  text = with_comments(comments.map(comment => comment.typed), each(0..=6))
  is_well_quoted = comments.all(comment => comment is :blank | :two_lines | :dated)
  for count in rows_read(text) {
    expect count == (if is_well_quoted { comments.size - 1 } else { none })
  }
}

fn sites_in(rows: Str) -> Sites { read_sites(places_header + rows, 2500, true) }

test "a listed place has its own spelling, and may have its own height of waves" {
  listed = sites_in(" Mālae ,,,0.001,\n,,,,\nPit,,, ,\nReef,,,30,\n")
  expect listed.names() == ["Mālae", "Pit", "Reef"]
  expect listed.of("MĀLAE") == Site { name: "Mālae", high_waves: 1 }
  expect listed.of("pit") == Site { name: "Pit", high_waves: 2500 }
  expect listed.of("Reef").high_waves == 30_000
  expect listed.of("road") == Site { name: "road", high_waves: 2500 }
}

test "a blank place, a repeated one and a bad height of waves are refused" {
  row = each(
    " ,,,2,",
    "Mālae,,,,",
    "MĀLAE,,,2,",
    "Pit,,,0,",
    "Pit,,,-1,",
    "Pit,,,30.001,",
    "Pit,,,x,",
  )
  expect sites_in("Mālae,,,,\n{row}\n") fails InputError { line: 3, .. }
}

test "the places file needs all of its columns" {
  header = places_header.replace(each("place", "from", "_to", "high", "floods"), "other")
  expect read_sites(header, 2500, true) fails InputError { line: 1, .. }
}

test "a surveyed level is in whole millimeters, and isn't a mark for missing data" {
  mm = each(-30_000, 0, 9998, 30_000)
  expect sites_in("Pit,,,,{mm}\n").of("Pit").floods_at == mm

  bad = each("-30001", "30001", "2.8", "x", "-9999", "-999", "9999")
  expect sites_in("Pit,,,,{bad}\n") fails InputError { line: 2, .. }
}

test "an arc runs between two directions, unless they're the same" {
  (ends, arc) = each<(Str, Arc?)>(
    ("315,45.001", Arc { from: 315_000, to: 45_001 }),
    ("270,360", Arc { from: 270_000, to: 0 }),
    ("0,360", none),
    ("360,0", none),
    ("90,90.0", none),
    (",", none),
  )
  text = places_header + "Pit,{ends},,\n"
  expect read_sites(text, 2500, true).of("Pit").arc == arc

  // Only a real arc needs the waves to have directions.
  if arc is none {
    expect read_sites(text, 2500, false).of("Pit").arc is none
  } else {
    expect read_sites(text, 2500, false) fails InputError { line: 2, .. }
  }
}

test "half an arc is refused" {
  expect sites_in("Pit,{each("45,", ",45", "0, ")},,\n") fails InputError { line: 2, .. }
}

fn directions_in(rows: Str) -> Map<Moment, Direction>? {
  read_waves("time,height_m, From_Deg\n" + rows, times.utc, wants_directions: true).directions
}

test "a direction is from 0 to 360 degrees, with at most 3 decimals" {
  bad = each("-0.001", "360.001", "999", "1.2345", "NE", "9223372036854775808")
  expect sites_in(each("Pit,{bad},45,,", "Pit,45,{bad},,")) fails InputError { line: 2, .. }
  expect directions_in("1970-01-01 00:00,{each("1", "")},{bad}") fails InputError { line: 2, .. }
}

test "the waves may have no column of directions, or leave any of them blank" {
  text = "time,height_m\n1970-01-01 00:00Z,1\n"
  expect read_waves(text, none, wants_directions: true).directions is none
  expect directions_in("")?.size == 0
  expect directions_in("1970-01-01 00:00,1,\n1970-01-01 01:00,,90\n1970-01-01 02:00,1,359.999\n")
    == Map.of_pairs<Moment, Direction>([(hour(2), 359_999)])
}

// Gives a reading twice, with a row between them that's no reading.
fn repeated(first: Str, second: Str) -> Text {
  "1970-01-01 00:00,1,{first}\n1970-01-01 00:00,,7\n1970-01-01 00:00,1,{second}\n"
}

test "a repeated wave reading has to have the same direction" {
  expect directions_in(repeated("0", "360"))?.get(hour(0)) == 0
  expect directions_in(repeated("", ""))?.size == 0

  (first, second) = each(("90", "90.001"), ("", "90"), ("0", ""))
  expect directions_in(repeated(first, second)) fails InputError {
    line: 4,
    message: "line 2 has another from_deg for this time",
  }
}

const swallowed = "a quote here isn't closed until a later row"

// Counts the rows that any of the six files would give, or is none if the file is refused.
fn count_rows(text: Str) -> Int? {
  var count = 0
  each_row(text, [], _ => { count += 1 }) catch _ { return none }
  count
}

table Cell | typed: Str {
  ditto    | "\""
  word     | "x"
  empty    | ""
  quoted   | "\"Pit, north\""
}

// Nothing here looks like a time, so a swallowed row can only be known by its shape.
test "wherever ditto marks are, every row is read or the file is refused" (seed: Int) {
  var rng = random.new(seed)
  for _ in 0..100 {
    (width, height) = (2 + rng.below(6), 2 + rng.below(3))
    ending = ["\n", "\r\n", "\n\n"][rng.below(3)]
    var rows = List.filled_by(height, _ => {
      List.filled_by(width, _ => Cell.all[rng.below(Cell.all.size)])
    })

    // A row of nothing but empty cells would be skipped.
    for edit row in rows { row[rng.below(width)] = :word }

    header = List.filled_by(width, i => "c{i}").join(",")
    lines = rows.map(row => row.map(value => value.typed).join(","))
    count = count_rows("{header}{ending}{lines.join(ending)}")
    expect count == height or (count is none and rows.any(row => row.has(:ditto)))
  }
}

test "a quoted cell is refused if each of its lines has as many cells as the header" {
  (opening, closing) = each(("\"", "\""), ("\"deep", "6\""))
  between = each("", "\n", " \r\n", "x,\"\",x\n")
  (first, last) = each(
    ("{opening},x,x", "{closing},x,x"),
    ("\"Pit, north\",{opening},x", "x,{closing},\"Pit, north\""),
    ("x,\"deep\nwater\",{opening}", "x,x,{closing}"),
  )
  rows = "{first}\n{between}{last}\n"
  expect each_row("a,b,c\nx,x,x\n{rows}", [], _ => {}) fails InputError {
    line: 3,
    message: swallowed,
  }
}

test "ditto marks are refused if they hide a whole row among other marks, or beside a short row" {
  rows = each(
    "Clinic,\",\",\"\nSchool,\",\",\"\n",
    "Clinic,\",x,x\nSchool,\",\",x\nChurch,x,\",x\n",
    "Clinic,x,x,\"\nChurch,x,x\nSchool,x,x,\"\n",
    "Clinic,x,x,\" \nSchool,x,x,x\nChurch,x, \"\n",
  )
  expect each_row("a,b,c,d\n{rows}", [], _ => {}) fails InputError { line: 2, message: swallowed }
}

test "a header that swallows a row is refused at the line where it begins" {
  (above, line) = each(("", 1), ("\n\n", 3))
  expect each_row("{above}a,b,\"\nx,x,\"\n", [], _ => {}) fails InputError {
    line,
    message: swallowed,
  }
}

test "a comment of several lines is read, if one of them has too many cells or too few" {
  comment = each(
    "deep, brown\nwater, at, noon",
    "deep\nwater, at noon",
    "deep\nwater, at, high, noon",
    "deep\nbrown\nwater, at, noon",
    "deep\n",
    "\nwater, at, noon\n",
    "\n\n",
  )
  expect count_rows("a,b,c\nx,x,\"{comment}\"\nx,x,x\n") == 2
}
