// Writes results as CSV, for a spreadsheet. A cell is blank where nothing is known.
import csv
import ./findings { Findings }
import ./input { Meters }
import ./sea { Tide }
import ./times { UtcOffset }

const peak_columns: List<Text> = [
  "high_tide",
  "peak_time",
  "gauge",
  "measured_mm",
  "predicted_mm",
  "rise_mm",
]

fn timestamp(moment: Moment, offset: UtcOffset) -> Text { "{offset.show(moment)}{offset}" }

pub fn meters(mm: Int?) -> Text {
  mm.map(n => Meters.units(n).text().without_trailing_zeros()) else ""
}

fn peak_cells(tide: Tide, offset: UtcOffset) -> List<Text> {
  crest = timestamp(tide.high.crest.time, offset)
  peak = tide.peak else return [crest, "", "missing", "", "{tide.predicted}", ""]
  [
    crest,
    timestamp(peak.time, offset),
    if peak.is_complete { "complete" } else { "partial" },
    "{peak.measured}",
    "{peak.predicted}",
    "{peak.rise}",
  ]
}

pub fn tides_csv(tides: [Tide], offset: UtcOffset) -> Text {
  // No cell holds text that somebody typed, so none can be a formula.
  var writer = csv.Writer.for_programs(',', line_ending: :lf)
  writer.write_row(peak_columns + ["waves_m"])
  for tide in tides {
    writer.write_row(peak_cells(tide, offset) + [meters(tide.waves)])
  }

  writer.take_text()
}

pub fn floods_csv(findings: Findings, offset: UtcOffset) -> Text {
  var writer = csv.Writer.for_people(',', line_ending: :lf)
  writer.write_row(["episode", "place", "flood", "cause"] + peak_columns + ["waves_m"])
  for entry in findings.entries() {
    flood = entry.flood
    about: List<Text> = ["{entry.episode_number}", flood.place, flood.status(), flood.cause.label]
    writer.write_row(about + peak_cells(entry.tide, offset) + [meters(flood.waves)])
  }

  writer.take_text()
}
