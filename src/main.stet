// water-rise FOLDER
//
// Reads the observers' files and prints the results. No other module uses a port.
import cli
import io
import system
import ./export
import ./findings { Findings }
import ./gauge { ZeroChange }
import ./input { InputError, Reading, WaveHeight }
import ./notes { Note }
import ./remarks
import ./report
import ./sea { Sea }
import ./series { Point, Series }
import ./sites { Sites }
import ./spikes { Screened }
import ./times { UtcOffset }

// Explains an atoll's floods. FOLDER holds these CSV files, with these columns:
//   gauge.csv        time, level_mm
//   predictions.csv  time, level_mm
//   zero.csv         time, raised_mm
//   waves.csv        time, height_m, and from_deg if a place has an arc
//   notes.csv        time, place, state (wet or dry)
// The file of places has place, open_from_deg, open_to_deg, high_waves_m and floods_at_mm.
data Options {
  folder: cli.File,
  utc_offset: UtcOffset?,        // local time, such as +12:00, for output and times with no offset
  high_waves: WaveHeight = 2.5,  // the height from which waves may flood a place
  csv: Table?,                   // print a table as CSV, in place of the report
  places: cli.File?,             // which way each place faces, and how high it lies
  spike: SpikeLimit?,            // leave out readings more than MM above or below both neighbors
} where places is none or high_waves > 0, "--high-waves has to be above 0 with --places"

type Table = floods | tides
type SpikeLimit = Int where 1 <= it <= 30_000

Options is cli.Cli {
  folder as "FOLDER",
  utc_offset as "--utc-offset OFFSET",
  high_waves as "--high-waves METERS",
  csv as "--csv",
  places as "--places FILE",
  spike as "--spike MM"
}

// The local time of all that's printed.
fn Options.output_offset(self) -> UtcOffset { @utc_offset else times.utc }

// All that the files say. `spikes` has the gauge's readings that were left out of `sea`.
data Inputs { sea: Sea, spikes: List<Point>, notes: List<Note>, sites: Sites }

// `spikes` has any readings that a reader has to know were left out, to make sense of the message.
data BadRecords { message: Text, spikes: List<Point> = [] }

fn mistake_in(name: Str, e: InputError) -> BadRecords {
  BadRecords { message: "{name}, line {e.line}: {e.message}" }
}

fn print_remark(remark: Str) { io.print_error("water-rise: {remark}") }

fn load_file<T: Owned>(path: Path, name: Str, parse: fn(Str) -> T fails InputError) -> T {
  text = io.read_text(path)
  parse(text) catch e { fail mistake_in(name, e) }
}

// Every file has to be there, or a misnamed zero.csv would pass for a change in the sea.
fn load<T: Owned>(folder: Path, name: Str, parse: fn(Str) -> T fails InputError) -> T {
  load_file("{folder}/{name}", name, parse)
}

fn screen(take readings: Series, changes: [ZeroChange], limit: SpikeLimit?) -> Screened {
  mm = limit else return Screened { kept: readings, spikes: [] }
  spikes.screen(readings, changes, mm)
}

// A spike counts as blank, so it can no longer show that a level beside it is real.
fn refuse_marks_beside_spikes(possible_marks: [Reading<Int>], screened: Screened) {
  if screened.spikes.is_empty() { return }

  input.refuse_marks(possible_marks, screened.kept) catch e {
    fail BadRecords { ..mistake_in("gauge.csv", e), spikes: screened.spikes }
  }
}

fn load_sites(options: Options, has_directions: Bool) -> Sites {
  high_waves = options.high_waves.units
  file = options.places else return Sites.new(high_waves)
  load_file(file.path(), file.text(), text => input.read_sites(text, high_waves, has_directions))
}

// Only the first mistake is reported, so a user can see the order of these steps.
fn load_inputs(options: Options) -> Inputs {
  (folder, local) = (options.folder.path(), options.utc_offset)
  readings = load(folder, "gauge.csv", text => input.read_levels(text, local))
  predictions = load(folder, "predictions.csv", text => input.read_levels(text, local).series)
  zero_changes = load(folder, "zero.csv", text => input.read_zero_changes(text, local))
  wants_directions = options.places is not none
  waves = load(folder, "waves.csv", text => input.read_waves(text, local, wants_directions))
  has_directions = waves.directions is not none

  screened = screen(readings.series, zero_changes, options.spike)
  refuse_marks_beside_spikes(readings.possible_marks, screened)
  sea = Sea.new(
    screened.kept,
    zero_changes,
    predictions,
    waves.heights,
    waves.directions else Map(),
  )
  if sea.tides.is_empty() {
    fail BadRecords { message: "predictions.csv has no high tide: it needs a level every hour" }
  }

  notes = load(folder, "notes.csv", text => input.read_notes(text, local))
  sites = load_sites(options, has_directions)
  Inputs { sea, spikes: screened.spikes, notes, sites }
}

fn run(options: Options) -> Text {
  inputs = load_inputs(options)
  found = Findings.new(inputs.sea, inputs.notes, inputs.sites)
  offset = options.output_offset()
  chosen = options.csv else return report.report(found, inputs.spikes, offset)

  // A table has no place for the remarks, and some of them are about floods that it leaves out.
  for remark in remarks.remarks(found, inputs.spikes, offset) { print_remark(remark) }
  match chosen {
    :floods => export.floods_csv(found, offset)
    :tides => export.tides_csv(found.tides, offset)
  }
}

fn report_bad_records(bad: BadRecords, offset: UtcOffset) -> u8 {
  for spike in bad.spikes { print_remark(remarks.spike_remark(spike, offset)) }
  io.report(1, "water-rise: {system.unquoted_line(bad.message)}")
}

fn main() -> u8 {
  options = cli.read<Options>("water-rise") catch e { return cli.report(e) }
  output = run(options) catch e {
    return match e {
      BadRecords(bad) => report_bad_records(bad, options.output_offset())
      io.Error(reason) => io.report(2, "water-rise: {reason}")
    }
  }

  io.with_stdout(add => add(output)) catch e {
    return io.report(3, "water-rise: the output is incomplete: {e}")
  }

  0
}
