// water-rise FOLDER
//
// Reads the observers' files and prints the results. No other module uses a port.
import cli
import io
import system
import ./export
import ./input { InputError }
import ./sea { Sea }
import ./times { UtcOffset }

// Explains an atoll's floods. FOLDER holds these CSV files, with these columns:
//   gauge.csv        time, level_mm
//   predictions.csv  time, level_mm
//   zero.csv         time, raised_mm
//   waves.csv        time, height_m
data Options {
  folder: cli.File,
  // local time, such as +12:00, for the output and for times with no offset
  utc_offset: UtcOffset?,
}

Options is cli.Cli { folder as "FOLDER", utc_offset as "--utc-offset OFFSET" }

data BadRecords { message: Text }

// Every file has to be there, or a misnamed zero.csv would pass for a change in the sea.
fn load<T: Owned>(folder: Path, name: Str, parse: fn(Str) -> T fails InputError) -> T {
  text = io.read_text("{folder}/{name}")
  parse(text) catch e {
    fail BadRecords { message: "{name}, line {e.line}: {e.message}" }
  }
}

fn load_sea(folder: Path, local: UtcOffset?) -> Sea {
  readings = load(folder, "gauge.csv", text => input.read_levels(text, local))
  predictions = load(folder, "predictions.csv", text => input.read_levels(text, local))
  zero_changes = load(folder, "zero.csv", text => input.read_zero_changes(text, local))
  waves = load(folder, "waves.csv", text => input.read_waves(text, local))
  loaded = Sea.new(readings, zero_changes, predictions, waves)
  if loaded.tides.is_empty() {
    fail BadRecords { message: "predictions.csv has no high tide: it needs a level every hour" }
  }

  loaded
}

fn run(options: Options) -> Text {
  loaded = load_sea(options.folder.path(), options.utc_offset)
  export.tides_csv(loaded.tides, options.utc_offset else times.utc)
}

fn main() -> u8 {
  options = cli.read<Options>("water-rise") catch e { return cli.report(e) }
  output = run(options) catch e {
    return match e {
      BadRecords(bad) => io.report(1, "water-rise: {system.unquoted_line(bad.message)}")
      io.Error(reason) => io.report(2, "water-rise: {reason}")
    }
  }

  io.with_stdout(add => add(output)) catch e {
    return io.report(3, "water-rise: the output is incomplete: {e}")
  }

  0
}
