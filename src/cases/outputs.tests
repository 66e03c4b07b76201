// The report and the CSV tables, compared with the model on awkward records.
import server/scenarios { run_command }
import ../main { with_tool }
import ../model
import ../samples
import ./setup { in_meters, local, remarks_with, write_records }

fn or_dash(mm: Int?) -> Text { mm.map(known => "{known}") else "-" }

fn tide_cells(tide: model.Tide, waves: Int?) -> Text {
  crest = tide.crest
  height = waves.map(in_meters) else ""
  peak = tide.peak else return "{local(crest.time)}+12:00,,missing,,{tide.predicted},,{height}"
  gauge = if tide.is_complete { "complete" } else { "partial" }
  "{local(crest.time)}+12:00,{local(peak.time)}+12:00,{gauge},"
    + "{peak.mm},{tide.predicted},{peak.mm - tide.predicted},{height}"
}

fn status(flood: model.Flood) -> Text {
  if flood.is_seen { "seen" } else { "likely" }
}

// Returns the rows of the report's table, with one space between words.
fn flood_rows(floods: [model.Flood]) -> List<Text> {
  if floods.is_empty() { return ["None."] }

  var rows: List<Text> = ["Peak Measured Predicted Rise Waves Place Flood Cause"]
  for i, flood in floods {
    predicted = flood.tide.predicted
    mark = if flood.tide.is_complete { "" } else { ">=" }
    split = if i > 0 and floods[i - 1].tide == flood.tide {
      ""
    } else if flood.tide.peak is some(peak) {
      sign = if peak.mm > predicted { "+" } else { "" }
      "{local(peak.time)} {mark}{peak.mm} {predicted} {mark}{sign}{peak.mm - predicted} "
    } else {
      "{local(flood.tide.crest.time)} - {predicted} - "
    }

    waves = flood.waves.map(mm => if mm % 1000 == 0 { "{mm / 1000}.0" } else { in_meters(mm) })
    rows.push("{split}{waves else "-"} {flood.place} {status(flood)} {flood.cause}")
  }

  rows
}

fn uncleared(expected: model.Results, flooded: Int, beside: Int) -> Text? {
  names = expected.floods
    .filter(flood => flood.tide == expected.tides[flooded] and not expected.clear(flood, beside))
    .map(flood => flood.place)
  if names.is_empty() { none } else { names.join(", ") }
}

fn episode_lines(floods: [model.Flood], expected: model.Results) -> List<Text> {
  tides = expected.tides
  first = tides.find(floods[0].tide) else panic("a flood is on a tide")
  last = tides.find(floods[floods.size - 1].tide) else panic("a flood is on a tide")
  length = (last - first + 1).with_noun("high tide", "high tides")
  unseen = if floods.all(flood => not flood.is_seen) { ", which nobody noted" } else { "" }
  var lines: List<Text> = ["Episode {floods[0].episode}: {length}{unseen}"]
  lines += flood_rows(floods)
  if not tides[first].follows_previous or not tides[first - 1].is_complete {
    lines.push("It may have begun earlier: the tide before it wasn't fully measured.")
  } else if uncleared(expected, first, first - 1) is some(names) {
    lines.push(
      "It may have begun earlier: no note rules out a flood on the tide before it ({names})."
    )
  }

  if not (tides.get(last + 1) is some(next) and next.follows_previous and next.is_complete) {
    lines.push("It may have gone on: the tide after it wasn't fully measured.")
  } else if uncleared(expected, last, last + 1) is some(names) {
    lines.push("It may have gone on: no note rules out a flood on the tide after it ({names}).")
  }

  lines
}

fn expect_report(report: Str, expected: model.Results) {
  lines = report.lines().map(line => line.words().list().join(" "))
  sections = lines.split_where(line => line.is_empty())
  floods = expected.floods
  seen = floods.count(flood => flood.is_seen)
  expect lines[1].ends_with(
    "with {seen.with_noun("flood", "floods")} seen and {floods.size - seen} more likely."
  )

  for i, place in expected.places {
    delay = place.delay.map(known => "{known / 1h}h{(known % 1h / 1m).zero_pad(2)}") else "-"
    row = sections[1][i + 2]
    expect row.starts_with(
      "{place.name} {or_dash(place.floods_at)} {or_dash(place.dry_at)} {delay} "
    )
    expect row.ends_with(" {place.overruled}")
  }

  var tables = floods.chunks_by(flood => flood.episode).map(run => episode_lines(run, expected))
  tables.push(["Likely floods that nobody noted"] + flood_rows(floods.filter(f => not f.is_seen)))
  by_waves = floods.filter(flood => flood.cause.starts_with("waves"))
  tables.push(["Floods better explained by waves"] + flood_rows(by_waves))
  for i, table_lines in tables { expect sections[i + 2] == table_lines }
}

fn csv_rows(output: Str) -> List<Text> { output.lines()[1..].map(line => line.replace("\"", "")) }

fn lost_floods(output: Str) -> List<Text> { remarks_with("seen wet", output) }

// The proofs stop at the findings, so this follows the records from the files to each output.
test "the report and both tables say what the full model does" with scenarios {
  seed = each(0..60)
  (records, option) =
    each((samples.records(seed), ""), (samples.with_places(seed), " --places places.csv"))
  expected = model.results(records)
  lost = expected.unmatched.filter(note => note.state is :wet).map(note => {
    name = model.row_of(note.place, records).name
    "{name} was seen wet at {local(note.time)}, but the predictions don't cover that tide."
  })

  surveys = expected.places.filter_map(place => {
    level = try model.row_of(place.name, records).floods_at
    learned = place.learned.map(mm => "{mm}") else "none"
    "{place.name} has a surveyed level of {level}, and its notes alone give {learned}."
  })

  with_tool(() => {
    write_records(records)
    command = "in --utc-offset +12:00 --high-waves {in_meters(samples.high_waves)}{option}"
    report = run_command(command).stdout
    expect_report(report, expected)
    expect lost_floods(report) == lost
    expect remarks_with("surveyed", report) == surveys

    tides = run_command("{command} --csv tides")
    expect csv_rows(tides.stdout) == expected.tides.map(tide => tide_cells(tide, tide.waves))
    expect lost_floods(tides.stderr) == lost

    floods = run_command("{command} --csv floods")
    expect csv_rows(floods.stdout) == expected.floods.map(flood => {
      "{flood.episode},{flood.place},{status(flood)},{flood.cause},"
        + tide_cells(flood.tide, flood.waves)
    })

    expect lost_floods(floods.stderr) == lost
    expect remarks_with("surveyed", floods.stderr) == surveys
  })
}
