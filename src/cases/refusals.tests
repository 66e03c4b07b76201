// Mistakes in the files, and how they're reported.
import server/scenarios { CommandResult, run_command, write_file }
import ../fixtures { places_header }
import ../main { with_tool }
import ../samples { Row }
import ./setup { as_predicted, curve, expect_refusal, set_waves, write_records }

test "a mistake in a file is reported with its line" with scenarios {
  with_tool(() => {
    write_file("in/zero.csv", "time,raised_mm\n1970-01-01 12:00,100\n")
    expect run_command("in") == CommandResult {
      exit_code: 1,
      stderr: "water-rise: zero.csv, line 2: time \"1970-01-01 12:00\" has no offset from UTC, "
        + "so add one such as Z or +12:00, or give --utc-offset\n",
    }
  })
}

test "predictions with no high tide are refused" with scenarios {
  with_tool(() => {
    write_file("in/predictions.csv", "time,level_mm\n1970-01-01 06:00Z,1200\n")
    expect run_command("in") == CommandResult {
      exit_code: 1,
      stderr: "water-rise: predictions.csv has no high tide: it needs a level every hour\n",
    }
  })
}

test "a mistake in the places file is reported with the name that it was given by" with scenarios {
  with_tool(() => {
    write_file("in/shores.csv", places_header + "Pit,,,,\nPIT,,,,\n")
    expect run_command("in --places in/shores.csv") == CommandResult {
      exit_code: 1,
      stderr: "water-rise: in/shores.csv, line 3: place \"PIT\" is already listed\n",
    }
  })
}

test "an arc needs a column of directions, which is only read with --places" with scenarios {
  with_tool(() => {
    plain = run_command("in")
    write_file("places.csv", places_header + "Pit,,,,\nRoad,45,135,,\n")
    expect run_command("in --places places.csv") == CommandResult {
      exit_code: 1,
      stderr: "water-rise: places.csv, line 3: an arc needs a column called from_deg in waves.csv\n",
    }

    rows = "1970-01-01 03:00Z,1.5,NE\n1970-01-01 09:00Z,2.25,90\n1970-01-01 09:00Z,2.25,270\n"
    write_file("in/waves.csv", "time,height_m,from_deg\n" + rows)
    expect run_command("in") == plain
  })
}

test "half an arc is refused with its line" with scenarios {
  var records = as_predicted(curve([2600]))
  set_waves(edit records, 1000, "01 00:00", until: "01 12:00", from: 90)
  expect_refusal(
    records,
    "places.csv",
    places_header + "Airstrip,,,,2800\nEast road,45,,,\n",
    "places.csv, line 3: an arc needs both open_from_deg and open_to_deg",
  )
}

test "999 isn't a direction" with scenarios {
  var records = as_predicted(curve([2600]))
  set_waves(edit records, 1000, "01 00:00", until: "01 12:00", from: 90)
  set_waves(edit records, 1000, "01 06:00", from: 999)
  expect_refusal(
    records,
    "places.csv",
    places_header + "East road,45,135,,\n",
    "waves.csv, line 4: from_deg \"999\" isn't a number of degrees from 0 to 360, "
      + "with at most 3 decimals",
  )
}

// Gives waves.csv these rows, each of which is an hour, a height and a direction.
fn expect_waves_refused(rows: [(Int, Str, Str)], message: Str) {
  var records = as_predicted(curve([2700]))
  records.places = [Row { name: "Road", arc: (45_000, 135_000) }]
  lines = rows.map(((hour, height, from)) => "2026-01-01 {hour.zero_pad(2)}:00Z,{height},{from}\n")
  text = "time,height_m,from_deg\n" + lines.join("")
  expect_refusal(records, "in/waves.csv", text, "waves.csv, {message}")
}

test "a mistake in the waves' heights is reported before any in their directions" with scenarios {
  expect_waves_refused(
    [(0, "1", "NE"), (3, "1", "90"), (6, "99", "90")],
    "line 4: height_m \"99\" isn't a number of meters from 0 to 30, with at most 3 decimals",
  )
  expect_waves_refused(
    [(0, "1", "90"), (0, "1", each("91", "NE")), (3, "1", "90"), (3, "2", "90")],
    "line 5: line 4 has another height for this time",
  )
}

test "two heights are reported at their earliest time, and directions at their first line"
    with scenarios {
  expect_waves_refused(
    [(3, "1", ""), (3, "2", ""), (0, "1", ""), (0, "2", "")],
    "line 5: line 4 has another height for this time",
  )
  expect_waves_refused(
    [(3, "1", "90"), (3, "1", "91"), (0, "1", "90"), (0, "1", each("91", "NE"))],
    "line 3: line 2 has another from_deg for this time",
  )
  expect_waves_refused(
    [(3, "1", "90"), (3, each("1", ""), "NE"), (0, "1", "90"), (0, "1", each("91", "SW"))],
    "line 3: from_deg \"NE\" isn't a number of degrees from 0 to 360, with at most 3 decimals",
  )
}

test "where several files have a mistake, they're reported in a fixed order" with scenarios {
  names = ["gauge.csv", "predictions.csv", "zero.csv", "waves.csv", "notes.csv", "places.csv"]
  first = each(0..names.size)
  with_tool(() => {
    for name in names[first..] { write_file("in/{name}", "nothing\n") }
    refused = run_command("in --places in/places.csv")
    expect refused.exit_code == 1 and refused.stderr.contains("{names[first]}, line 1: ")
  })
}

const swallowed = "a quote here isn't closed until a later row"

test "two ditto marks don't lose a row of the places file" with scenarios {
  text = """
    place,open_from_deg,open_to_deg,high_waves_m,floods_at_mm,source
    Airstrip,,,,1600,2025 survey
    Clinic,,,,1700,"
    School,,,,1450,"

    """
  records = as_predicted(curve([1500, 1500], low: 500))
  expect_refusal(records, "places.csv", text, "places.csv, line 3: {swallowed}")
}

test "two ditto marks don't lose a wet note whose time has a no-break space" with scenarios {
  rows = "2026-01-01 06:00Z,Road,dry,\"\n2026-01-01 18:00Z\u{a0},Road,wet,\"\n"
  text = "time,place,state,who\n" + rows
  records = as_predicted(curve([1500, 1500], low: 500))
  expect_refusal(records, "in/notes.csv", text, "notes.csv, line 2: {swallowed}")
}

test "ditto marks in several columns don't lose a row of the places file" with scenarios {
  text = """
    place,open_from_deg,open_to_deg,high_waves_m,floods_at_mm,source,by,year
    Airstrip,,,,2600,survey,works,2025
    Clinic,,,,2800,",","
    School,,,,2650,",","

    """
  expect_refusal(as_predicted(curve([2700])), "places.csv", text, "places.csv, line 3: {swallowed}")
}

test "a comment may begin and end with a line break, and several columns may have no name"
    with scenarios {
  written = """
    time,place,state,comment,,
    2026-01-01 06:00Z,Road,wet,"
    Knee deep, and brown.
    ",,
    2026-01-01 18:00Z,Road,dry,,,

    """
  expected = """
    episode,place,flood,cause,high_tide,peak_time,gauge,measured_mm,predicted_mm,rise_mm,waves_m
    1,Road,seen,tide alone,2026-01-01 06:00+00:00,2026-01-01 06:00+00:00,complete,2900,2900,0,1

    """
  with_tool(() => {
    write_records(as_predicted(curve([2900, 2700])))
    write_file("in/notes.csv", written)
    expect run_command("in --csv floods") == CommandResult { stdout: expected }
  })
}
