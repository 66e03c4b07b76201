// Mistakes in the files, and how they're reported.
import server/scenarios { CommandResult, run_command, write_file }
import ../fixtures { places_header }
import ../main { with_tool }
import ./setup { as_predicted, curve, expect_refusal, set_waves }

test "a mistake in a file is reported with its line" with scenarios {
  with_tool(() => {
    write_file("in/zero.csv", "time,raised_mm\n1970-01-01 12:00,100\n")
    expect run_command("in") == CommandResult {
      exit_code: 1,
      stderr: "water-rise: zero.csv, line 2: time \"1970-01-01 12:00\" has no offset from UTC, "
        + "so add one such as Z or +12:00, or give --utc-offset\n",
    }
  })
}

test "predictions with no high tide are refused" with scenarios {
  with_tool(() => {
    write_file("in/predictions.csv", "time,level_mm\n1970-01-01 06:00Z,1200\n")
    expect run_command("in") == CommandResult {
      exit_code: 1,
      stderr: "water-rise: predictions.csv has no high tide: it needs a level every hour\n",
    }
  })
}

test "a mistake in the places file is reported with the name that it was given by" with scenarios {
  with_tool(() => {
    write_file("in/shores.csv", places_header + "Pit,,,,\nPIT,,,,\n")
    expect run_command("in --places in/shores.csv") == CommandResult {
      exit_code: 1,
      stderr: "water-rise: in/shores.csv, line 3: place \"PIT\" is already listed\n",
    }
  })
}

test "an arc needs a column of directions, which is only read with --places" with scenarios {
  with_tool(() => {
    plain = run_command("in")
    write_file("places.csv", places_header + "Pit,,,,\nRoad,45,135,,\n")
    expect run_command("in --places places.csv") == CommandResult {
      exit_code: 1,
      stderr: "water-rise: places.csv, line 3: an arc needs a column called from_deg in waves.csv\n",
    }

    rows = "1970-01-01 03:00Z,1.5,NE\n1970-01-01 09:00Z,2.25,90\n1970-01-01 09:00Z,2.25,270\n"
    write_file("in/waves.csv", "time,height_m,from_deg\n" + rows)
    expect run_command("in") == plain
  })
}

test "half an arc is refused with its line" with scenarios {
  var records = as_predicted(curve([2600]))
  set_waves(edit records, 1000, "01 00:00", until: "01 12:00", from: 90)
  expect_refusal(
    records,
    "places.csv",
    places_header + "Airstrip,,,,2800\nEast road,45,,,\n",
    "places.csv, line 3: an arc needs both open_from_deg and open_to_deg",
  )
}

test "999 isn't a direction" with scenarios {
  var records = as_predicted(curve([2600]))
  set_waves(edit records, 1000, "01 00:00", until: "01 12:00", from: 90)
  set_waves(edit records, 1000, "01 06:00", from: 999)
  expect_refusal(
    records,
    "places.csv",
    places_header + "East road,45,135,,\n",
    "waves.csv, line 4: from_deg \"999\" isn't a number of degrees from 0 to 360, "
      + "with at most 3 decimals",
  )
}

const swallowed = "a quote here isn't closed until a later row"

test "two ditto marks don't lose a row of the places file" with scenarios {
  text = """
    place,open_from_deg,open_to_deg,high_waves_m,floods_at_mm,source
    Airstrip,,,,1600,2025 survey
    Clinic,,,,1700,"
    School,,,,1450,"

    """
  records = as_predicted(curve([1500, 1500], low: 500))
  expect_refusal(records, "places.csv", text, "places.csv, line 3: {swallowed}")
}

test "two ditto marks don't lose a wet note whose time has a no-break space" with scenarios {
  rows = "2026-01-01 06:00Z,Road,dry,\"\n2026-01-01 18:00Z\u{a0},Road,wet,\"\n"
  text = "time,place,state,who\n" + rows
  records = as_predicted(curve([1500, 1500], low: 500))
  expect_refusal(records, "in/notes.csv", text, "notes.csv, line 2: {swallowed}")
}
