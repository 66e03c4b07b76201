// What --spike leaves out, and what it says about that.
import server/scenarios { CommandResult, run_command, write_file }
import ../fixtures { levels_csv }
import ../gauge { ZeroChange }
import ../main { with_tool }
import ../model
import ../samples { Row }
import ../series { Point }
import ./setup {
  as_predicted, curve, expect_output, january, local, remarks_with, set_levels, write_records,
}

const jetty_notes: List<Text> = ["2026-01-01 06:00Z,Jetty,wet", "2026-01-01 18:00Z,Jetty,dry"]

test "a spike floods nothing once it's left out" with scenarios {
  var records = as_predicted(curve([3000, 2800, 2800, 2800], step: 30m))
  set_levels(edit records, [("02 07:00", 4179)])
  expected = """
    4 high tides, from 2026-01-01 06:00 to 2026-01-02 18:00 (UTC+00:00).
    1 episode, with 1 flood seen and 0 more likely.
    Levels are in millimeters above the gauge's original zero, and waves are in meters.
    A cause has a "?" if no dry note shows that the place stays dry without it.

    Places
      Place  Floods at  Dry at  Delay  Tides wet  Tides dry  Overruled
      Jetty       3000    2800   0h00          1          1          0

    Episode 1: 1 high tide
      Peak              Measured  Predicted  Rise  Waves  Place  Flood  Cause
      2026-01-01 06:00      3000       3000     0    1.0  Jetty  seen   tide alone
      It may have begun earlier: the tide before it wasn't fully measured.

    Likely floods that nobody noted
      None.

    Floods better explained by waves
      None.

    About the records
      The gauge's reading of 4179 at 2026-01-02 07:00 was left out as a spike.

    """
  expect_output(records, jetty_notes, "--spike 300", expected)
}

test "without --spike, a wild reading is believed" with scenarios {
  var records = as_predicted(curve([3000, 2800, 2800, 2800], step: 30m))
  set_levels(edit records, [("02 07:00", 4179)])
  expected = """
    episode,place,flood,cause,high_tide,peak_time,gauge,measured_mm,predicted_mm,rise_mm,waves_m
    1,Jetty,seen,tide alone,2026-01-01 06:00+00:00,2026-01-01 06:00+00:00,complete,3000,3000,0,1
    2,Jetty,likely,raised sea,2026-01-02 06:00+00:00,2026-01-02 07:00+00:00,complete,4179,2800,1379,1

    """
  expect_output(records, jetty_notes, "--csv floods", expected)
}

test "a reading that's just MM from a neighbor is kept, whether above or below" with scenarios {
  var records = as_predicted(curve([2800, 2800, 2800, 2800], step: 30m))
  set_levels(edit records, [
    ("01 06:00", 3069),
    ("01 18:00", 3070),
    ("02 07:00", 2236),
    ("02 19:00", 2235),
  ])
  expected = """
    4 high tides, from 2026-01-01 06:00 to 2026-01-02 18:00 (UTC+00:00).
    0 episodes, with 0 floods seen and 0 more likely.
    Levels are in millimeters above the gauge's original zero, and waves are in meters.
    A cause has a "?" if no dry note shows that the place stays dry without it.

    Places
      None.

    Likely floods that nobody noted
      None.

    Floods better explained by waves
      None.

    About the records
      The gauge's reading of 3070 at 2026-01-01 18:00 was left out as a spike.
      The gauge's reading of 2235 at 2026-01-02 19:00 was left out as a spike.

    """
  expect_output(records, [], "--spike 300", expected)
}

test "a spike among hourly readings leaves a gap" with scenarios {
  var records = as_predicted(curve([3000, 2800, 2800]))
  set_levels(edit records, [("01 18:00", 3700)])
  expected = """
    3 high tides, from 2026-01-01 06:00 to 2026-01-02 06:00 (UTC+00:00).
    1 episode, with 1 flood seen and 0 more likely.
    Levels are in millimeters above the gauge's original zero, and waves are in meters.
    A cause has a "?" if no dry note shows that the place stays dry without it.

    Places
      Place  Floods at  Dry at  Delay  Tides wet  Tides dry  Overruled
      Jetty       3000       -   0h00          1          0          0

    Episode 1: 1 high tide
      Peak              Measured  Predicted  Rise  Waves  Place  Flood  Cause
      2026-01-01 06:00      3000       3000     0    1.0  Jetty  seen   tide alone
      It may have begun earlier: the tide before it wasn't fully measured.
      It may have gone on: the tide after it wasn't fully measured.

    Likely floods that nobody noted
      None.

    Floods better explained by waves
      None.

    About the records
      The gauge's reading of 3700 at 2026-01-01 18:00 was left out as a spike.
      The gauge didn't fully measure the high tide of 2026-01-01 18:00.

    """
  expect_output(records, jetty_notes[..1], "--spike 300", expected)
}

test "the first reading, one beside a gap and two in a row are believed" with scenarios {
  var records = as_predicted(curve([2800, 2800, 2800], step: 30m))
  set_levels(edit records, [
    ("01 00:00", 3500),
    ("01 18:00", 3700),
    ("02 06:00", 3700),
    ("02 06:30", 3669),
  ])
  records.sea.retain(level => not (january("01 18:30") <= level.time <= january("01 19:00")))
  expected = """
    high_tide,peak_time,gauge,measured_mm,predicted_mm,rise_mm,waves_m
    2026-01-01 06:00+00:00,2026-01-01 00:00+00:00,partial,3500,2800,700,1
    2026-01-01 18:00+00:00,2026-01-01 18:00+00:00,partial,3700,2800,900,1
    2026-01-02 06:00+00:00,2026-01-02 06:00+00:00,complete,3700,2800,900,1

    """
  expect_output(records, [], "--spike 300 --csv tides", expected)
}

test "neighbors go by time, skip blanks and repeats, and may be spikes" with scenarios {
  var records = as_predicted(curve([2800, 2800], step: 30m))
  set_levels(edit records, [("01 05:30", 3669), ("01 06:30", 3669), ("01 18:00", 3700)])
  records.sea.retain(level => level.time != january("01 18:30"))
  expected = """
    2 high tides, from 2026-01-01 05:00 to 2026-01-01 17:30 (UTC+00:00).
    0 episodes, with 0 floods seen and 0 more likely.
    Levels are in millimeters above the gauge's original zero, and waves are in meters.
    A cause has a "?" if no dry note shows that the place stays dry without it.

    Places
      None.

    Likely floods that nobody noted
      None.

    Floods better explained by waves
      None.

    About the records
      The gauge's reading of 3669 at 2026-01-01 05:30 was left out as a spike.
      The gauge's reading of 2800 at 2026-01-01 06:00 was left out as a spike.
      The gauge's reading of 3669 at 2026-01-01 06:30 was left out as a spike.
      The gauge's reading of 3700 at 2026-01-01 18:00 was left out as a spike.
      The gauge didn't fully measure the 2 high tides from 2026-01-01 06:00 to 2026-01-01 18:00.

    """
  with_tool(() => {
    write_records(records)
    header = "time,level_mm\n"
    rows = levels_csv(records.sea.reversed()).trim_prefix(header)
    write_file("in/gauge.csv", "{header}2026-01-01 18:30Z,\n2026-01-01 18:00Z,3700\n{rows}")
    expect run_command("in --spike 300") == CommandResult { stdout: expected }
  })
}

test "a spike's remark has the gauge's own number, and comes before the gaps" with scenarios {
  var records = as_predicted(curve([3000, 2800, 2800], step: 30m))
  set_levels(edit records, [("02 06:00", 3800)])
  records.changes = [ZeroChange { time: january("01 00:00") - 1h, raised_mm: 100 }]
  records.waves.truncate(8)
  records.places = [Row { name: "Jetty", floods_at: 2950 }]
  expected = """
    3 high tides, from 2026-01-01 06:00 to 2026-01-02 05:30 (UTC+00:00).
    1 episode, with 1 flood seen and 0 more likely.
    Levels are in millimeters above the gauge's original zero, and waves are in meters.
    A cause has a "?" if no dry note shows that the place stays dry without it.

    Places
      Place  Floods at  Dry at  Delay  Tides wet  Tides dry  Overruled
      Jetty       2950       -   0h00          1          0          0

    Episode 1: 1 high tide
      Peak              Measured  Predicted  Rise  Waves  Place  Flood  Cause
      2026-01-01 06:00      3000       3000     0    1.0  Jetty  seen   tide alone
      It may have begun earlier: the tide before it wasn't fully measured.
      It may have gone on: no note rules out a flood on the tide after it (Jetty).

    Likely floods that nobody noted
      None.

    Floods better explained by waves
      None.

    About the records
      Jetty has a surveyed level of 2950, and its notes alone give 3000.
      The gauge's zero was raised 100 mm at 2025-12-31 23:00, so that's added to its readings from then on.
      The gauge's reading of 3700 at 2026-01-02 06:00 was left out as a spike.
      There's no wave record for the high tide of 2026-01-02 06:00.

    """
  expect_output(records, jetty_notes[..1], "--places places.csv --spike 300", expected)
}

// Splits what was printed into the remarks about spikes and all the rest.
fn without_spike_remarks(ran: CommandResult) -> (List<Text>, CommandResult) {
  named = remarks_with("as a spike", ran.stdout + ran.stderr)
  (stdout, stderr) = (without_spike_lines(ran.stdout), without_spike_lines(ran.stderr))
  (named, CommandResult { ..ran, stdout: stdout.trim_suffix("\nAbout the records\n"), stderr })
}

fn without_spike_lines(output: Str) -> Text {
  output.lines().filter(line => not line.contains("as a spike")).map(line => "{line}\n").join("")
}

// Expects --spike to name just the readings at these times, and otherwise to answer as the tool
// does once they're blanked by hand.
fn expect_as_if_blanked(readings: [Point], wild: [Moment], mm: Int, options: Str) {
  command = "in --utc-offset +12:00 {options}"
  write_file("in/gauge.csv", levels_csv(readings))
  (named, rest) = without_spike_remarks(run_command("{command} --spike {mm}"))
  expect named == readings.filter(reading => wild.has(reading.time)).map(reading => {
    "The gauge's reading of {reading.mm} at {local(reading.time)} was left out as a spike."
  })

  rows = readings.map(reading => {
    if wild.has(reading.time) { "{reading.time},\n" } else { "{reading.time},{reading.mm}\n" }
  })

  write_file("in/gauge.csv", "time,level_mm\n" + rows.join(""))
  expect rest == run_command(command)
}

test "apart from its remarks, --spike answers as if the spikes had been blanked" with scenarios {
  records = samples.with_spikes(each(0..30))
  mm = each(99, 300)
  with_tool(() => {
    write_records(records)
    for options in ["", "--places places.csv", "--csv floods", "--csv tides"] {
      expect_as_if_blanked(records.readings(), model.spike_times(records, mm), mm, options)
    }
  })
}

// Makes a reading every half hour from the start of 1970.
fn readings_of(heights: [Int]) -> List<Point> {
  List.filled_by(heights.size, i => Point { time: Moment.epoch() + 30m * i, mm: heights[i] })
}

test "a mark for missing data is refused, even where it would be a spike" with scenarios {
  with_tool(() => {
    write_file("in/gauge.csv", levels_csv(readings_of([
      1000,
      each(-9999, -999, 9999, 30_001),
      1000,
    ])))
    expect run_command("in").exit_code == 1
    expect run_command("in --spike 300") == run_command("in")
  })
}

test "a mark is refused if only a spike made it believable" with scenarios {
  with_tool(() => {
    readings = readings_of([1000, -999, -999, -100, -999, -999, 1000])
    write_file("in/gauge.csv", levels_csv(readings))
    expect run_command("in").exit_code == 0
    expect run_command("in --spike 300") == CommandResult {
      exit_code: 1,
      stderr: "water-rise: The gauge's reading of -100 at 1970-01-01 01:30 was left out as a spike.\n"
        + "water-rise: gauge.csv, line 3: level_mm \"-999\" looks like a mark for missing data, "
        + "so leave it blank\n",
    }

    expect_as_if_blanked(readings, [readings[3].time], 300, each("", "--csv tides"))
  })
}

test "a believable mark is left out if it's a spike, and kept if it isn't" with scenarios {
  with_tool(() => {
    (heights, wild) = each<(List<Int>, List<Int>)>(
      ([1000, -100, -999, 1000], [2]),
      ([1000, -999, -100, -999, 1000], [1, 2, 3]),
      ([-1100, -999, -400, -800], [2]),
    )
    readings = readings_of(heights)
    expect_as_if_blanked(readings, wild.map(i => readings[i].time), 300, "")
    expect run_command("in").exit_code == 0
  })
}
