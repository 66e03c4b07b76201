// These tests run the real main on a simulated machine, and cover its options, its three outputs
// and its exit codes. Those of each rule are in cases/, with a file for each subject.
import server/scenarios { CommandResult, run_command, start_command, write_file }
import ./fixtures { levels_csv, places_header, tides_of, without_hours }
import ./series { Point, Series }

// The gauge's zero is raised by 100 mm at hour 12. It misses the third crest and the whole fourth.
fn gauge_csv() -> Text {
  points = tides_of([1200, 1500, 1200]).points.map(point => {
    Point { ..point, mm: if point.time < fixtures.hour(12) { point.mm } else { point.mm - 100 } }
  })

  levels_csv(without_hours(Series { points }, 30, 36).points)
}

const notes_csv = """
  time,place,state
  1970-01-01 06:00Z,Road,wet
  1970-01-01 18:00Z,Road,dry
  1970-01-01 20:00Z,Pit,wet
  1970-01-01 08:00Z,Pit,dry
  1970-01-02 20:00Z,Pit,wet
  1970-01-05 20:00Z,Pit,wet
  """

// Runs a scene on a machine that has the tool, and a few days of records in the folder "in".
pub fn with_tool(scene: fn()) {
  scenarios.run(main, autostart: false, files: [("in/zero.csv", "")], () => {
    write_file("in/gauge.csv", gauge_csv())
    write_file("in/predictions.csv", levels_csv(tides_of([1250, 1200, 1200, 1200]).points))
    write_file("in/zero.csv", "time,raised_mm\n1970-01-01 12:00Z,100\n")
    write_file("in/waves.csv", "time,height_m\n1970-01-01 03:00Z,1.5\n1970-01-01 09:00Z,2.25\n")
    write_file("in/notes.csv", notes_csv)
    scene()
  })
}

test "each tide is split, after the zero is corrected" with scenarios {
  with_tool(() => {
    expected = """
      high_tide,peak_time,gauge,measured_mm,predicted_mm,rise_mm,waves_m
      1969-12-31 19:00-11:00,1969-12-31 19:00-11:00,complete,1200,1250,-50,2.25
      1970-01-01 07:00-11:00,1970-01-01 07:00-11:00,complete,1500,1200,300,
      1970-01-01 19:00-11:00,1970-01-01 18:00-11:00,partial,1000,1200,-200,
      1970-01-02 07:00-11:00,,missing,,1200,,

      """
    warnings = """
      water-rise: The gauge's zero was raised 100 mm at 1970-01-01 01:00, so that's added to its readings from then on.
      water-rise: The gauge didn't fully measure the 2 high tides from 1970-01-01 19:00 to 1970-01-02 07:00.
      water-rise: There's no wave record for the 3 high tides from 1970-01-01 07:00 to 1970-01-02 07:00.
      water-rise: Pit was seen wet at 1970-01-05 09:00, but the predictions don't cover that tide.

      """
    expect run_command("in --csv tides --utc-offset -11:00")
      == CommandResult { stdout: expected, stderr: warnings }
  })
}

test "each flood is listed with its episode and its cause" with scenarios {
  with_tool(() => {
    expected = """
      episode,place,flood,cause,high_tide,peak_time,gauge,measured_mm,predicted_mm,rise_mm,waves_m
      "1","Road","seen","waves","1970-01-01 06:00+00:00","1970-01-01 06:00+00:00","complete","1200","1250","-50","2.25"
      1,Pit,seen,raised sea,1970-01-01 18:00+00:00,1970-01-01 18:00+00:00,complete,1500,1200,300,
      2,Pit,seen,unknown (gauge gap),1970-01-02 18:00+00:00,,missing,,1200,,

      """
    warnings = """
      water-rise: The gauge's zero was raised 100 mm at 1970-01-01 12:00, so that's added to its readings from then on.
      water-rise: The gauge didn't fully measure the 2 high tides from 1970-01-02 06:00 to 1970-01-02 18:00.
      water-rise: There's no wave record for the 3 high tides from 1970-01-01 18:00 to 1970-01-02 18:00.
      water-rise: Pit was seen wet at 1970-01-05 20:00, but the predictions don't cover that tide.

      """
    expect run_command("in --csv floods --high-waves 2.25")
      == CommandResult { stdout: expected, stderr: warnings }
    expect run_command("in --csv floods").stdout.contains("unexplained")
  })
}

test "the report has the places, the episodes, the likely floods and the waves" with scenarios {
  with_tool(() => {
    write_file("in/notes.csv", notes_csv + "\n1970-01-01 06:10Z,Wharf,wet")
    expected = """
      4 high tides, from 1970-01-01 06:00 to 1970-01-02 18:00 (UTC+00:00).
      2 episodes, with 4 floods seen and 1 more likely.
      Levels are in millimeters above the gauge's original zero, and waves are in meters.
      A cause has a "?" if no dry note shows that the place stays dry without it.

      Places
        Place  Floods at  Dry at  Delay  Tides wet  Tides dry  Overruled
        Pit         1500    1200   2h00          2          1          0
        Road           -    1500   0h00          1          1          1
        Wharf       1200       -   0h10          1          0          0

      Episode 1: 2 high tides
        Peak              Measured  Predicted  Rise  Waves  Place  Flood   Cause
        1970-01-01 06:00      1200       1250   -50   2.25  Road   seen    unexplained
                                                      2.25  Wharf  seen    tide alone
        1970-01-01 18:00      1500       1200  +300      -  Pit    seen    raised sea
                                                         -  Wharf  likely  tide alone
        It may have begun earlier: the tide before it wasn't fully measured.
        It may have gone on: the tide after it wasn't fully measured.

      Episode 2: 1 high tide
        Peak              Measured  Predicted  Rise  Waves  Place  Flood  Cause
        1970-01-02 18:00         -       1200     -      -  Pit    seen   unknown (gauge gap)
        It may have begun earlier: the tide before it wasn't fully measured.
        It may have gone on: the tide after it wasn't fully measured.

      Likely floods that nobody noted
        Peak              Measured  Predicted  Rise  Waves  Place  Flood   Cause
        1970-01-01 18:00      1500       1200  +300      -  Wharf  likely  tide alone

      Floods better explained by waves
        None.

      About the records
        The gauge's zero was raised 100 mm at 1970-01-01 12:00, so that's added to its readings from then on.
        The gauge didn't fully measure the 2 high tides from 1970-01-02 06:00 to 1970-01-02 18:00.
        There's no wave record for the 3 high tides from 1970-01-01 18:00 to 1970-01-02 18:00.
        Pit was seen wet at 1970-01-05 20:00, but the predictions don't cover that tide.

      """
    expect run_command("in") == CommandResult { stdout: expected }
  })
}

test "a peak that the gauge may have missed is shown as a lower limit" with scenarios {
  with_tool(() => {
    write_file("in/notes.csv", "time,place,state\n1970-01-02 06:00Z,Pit\u{1b},wet")
    expect run_command("in").stdout.contains(
      "  1970-01-02 05:00    >=1000       1200  >=-200      -  Pit\u{fffd}   seen   unknown (gauge gap)\n"
    )
  })
}

test "a missing file or a wrong option exits with 2" with scenarios {
  with_tool(() => {
    expect run_command("x") == CommandResult {
      exit_code: 2,
      stderr: "water-rise: \"x/gauge.csv\": no such file or folder\n",
    }

    expect run_command("in --utc-offset 12").exit_code == 2
    expect run_command("--help").stdout.contains("usage")
  })
}

test "a places file has to be readable, and needs high waves to be above 0" with scenarios {
  with_tool(() => {
    expect run_command("in --places places.csv") == CommandResult {
      exit_code: 2,
      stderr: "water-rise: \"places.csv\": no such file or folder\n",
    }

    write_file("places.csv", places_header)
    expect run_command("in --places places.csv") == run_command("in")
    expect run_command("in --high-waves 0").exit_code == 0

    refused = run_command("in --high-waves 0 --places places.csv")
    expect refused.exit_code == 2
    expect refused.stderr.contains("--high-waves has to be above 0 with --places")
  })
}

test "--spike is a whole number of millimeters from 1 to 30000" with scenarios {
  with_tool(() => {
    expect run_command("in --spike 1").exit_code == 0
    expect run_command("in --spike 30000") == run_command("in")

    refused =
      run_command("in --spike {each("0", "-1", "30001", "1.5", "3e2", "0x10", "1_0", "x", "")}")
    expect refused.exit_code == 2 and refused.stdout.is_empty()
    expect refused.stderr.contains("--spike")
  })
}

test "a reader that goes away ends the tool with 141" with scenarios {
  with_tool(() => {
    process = start_command("in")
    process.close_output()
    expect process.wait_for_exit(1m) == 141
  })
}
