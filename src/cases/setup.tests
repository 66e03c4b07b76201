// Makes up records for the tests in this folder, and runs the real main on them. The records that
// are made here all begin on 1 January 2026.
import math
import server/scenarios { CommandResult, run_command, write_file }
import ../fixtures { levels_csv, places_header }
import ../main { with_tool }
import ../samples { Records }
import ../series { Point }
import ../times

pub fn january(day_and_time: Str) -> Moment { times.read_time("2026-01-{day_and_time}", times.utc) }

// Makes a point at each step from the start of the month.
pub fn spaced(step: Duration, heights: [Int]) -> List<Point> {
  start = january("01 00:00")
  List.filled_by(heights.size, i => Point { time: start + step * i, mm: heights[i] })
}

pub fn with_points(points: [Point], others: [(Str, Int)]) -> List<Point> {
  extra = others.map(((time, mm)) => Point { time: january(time), mm })
  (extra + points).sorted_by(point => point.time)
}

// Makes a tide for each crest, from low water to low water. The crests are at 06:00 and 18:00.
pub fn curve(crests: [Int], low: Int = 1000, step: Duration = 1h) -> List<Point> {
  steps = 12h / step
  heights = crests.flat_map(crest => {
    List.filled_by(steps, i => {
      share = (1.0 - (math.tau * F64(i) / F64(steps)).cos()) / 2.0
      low + ((F64(crest - low) * share).round().to_int() else panic("a tide is finite"))
    })
  })

  spaced(step, heights + [low])
}

// Makes records of a sea that does just what's predicted, in waves that are a meter high.
pub fn as_predicted(levels: [Point], wave_step: Duration = 3h) -> Records {
  length = levels[levels.size - 1].time - levels[0].time
  waves = spaced(wave_step, List.filled(length / wave_step + 1, 1000))
  Records { predictions: levels, sea: levels, waves }
}

// Changes the wave reading at one time, or all of those until another, including both. `from` is in
// whole degrees.
pub fn set_waves(
  edit records: Records,
  mm: Int,
  first: Str,
  until: Str? = none,
  from: Int? = none,
) {
  for edit wave in records.waves {
    if not (january(first) <= wave.time <= january(until else first)) { continue }

    wave.mm = mm
    _ = records.directions.swap_remove(wave.time)
    if from is some(degrees) { records.directions[wave.time] = 1000 * degrees }
  }
}

// Puts these levels in place of the sea's own.
pub fn set_levels(edit records: Records, levels: [(Str, Int)]) {
  for (time, mm) in levels {
    edit level = records.sea.first_where(point => point.time == january(time))
      else panic("the gauge read then")
    level.mm = mm
  }
}

// Raises the sea from one time until another, including both.
pub fn raise_sea(edit records: Records, mm: Int, first: Str, until: Str) {
  for edit level in records.sea {
    if january(first) <= level.time <= january(until) { level.mm += mm }
  }
}

pub fn local(time: Moment) -> Text { "{time + 12h}"[.."1970-01-01T00:00".size].replace("T", " ") }

pub fn in_meters(mm: Int) -> Text { "{F64(mm) / 1000.0}" }

fn in_degrees(angle: Int?) -> Text { angle.map(known => "{F64(known) / 1000.0}") else "" }

// Writes a sample's files. The notes are in local time, 12 hours ahead, and the readings backward.
pub fn write_records(records: Records) {
  write_file("in/gauge.csv", levels_csv(records.readings().reversed()))
  write_file("in/predictions.csv", levels_csv(records.predictions))
  changes = records.changes.map(change => "{change.time},{change.raised_mm}\n")
  write_file("in/zero.csv", "time,raised_mm\n" + changes.join(""))
  waves = records.waves.map(point => {
    "{point.time},{in_meters(point.mm)},{in_degrees(records.directions.get(point.time))}\n"
  })

  write_file("in/waves.csv", "time,height_m,from_deg\n" + waves.join(""))
  written = records.notes.map(note => "{local(note.time)},{note.place},{note.state.name}\n")
  write_file("in/notes.csv", "time,place,state\n" + written.join(""))
  rows = records.places.map(row => {
    level = row.floods_at.map(mm => "{mm}") else ""
    arc = "{in_degrees(row.arc?.0)},{in_degrees(row.arc?.1)}"
    "{row.name},{arc},{row.high_waves.map(in_meters) else ""},{level}\n"
  })

  write_file("places.csv", places_header + rows.join(""))
}

pub fn expect_output(records: Records, note_rows: [Str], options: Str, expected: Str) {
  with_tool(() => {
    write_records(records)
    write_file("in/notes.csv", "time,place,state\n" + note_rows.join("\n"))
    ran = run_command("in {options}")
    expect ran.exit_code == 0
    expect ran.stdout == expected
  })
}

// Expects a run with --places to be refused, once one of its files has been given this text.
pub fn expect_refusal(records: Records, file: Str, text: Str, message: Str) {
  with_tool(() => {
    write_records(records)
    write_file(file, text)
    expect run_command("in --places places.csv")
      == CommandResult { exit_code: 1, stderr: "water-rise: {message}\n" }
  })
}

pub fn remarks_with(words: Str, output: Str) -> List<Text> {
  output.lines()
    .filter(line => line.contains(words))
    .map(line => { "{line.trim_prefix("water-rise:").trim()}" })
}
