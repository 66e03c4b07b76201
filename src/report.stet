// Writes the findings for a person to read.
import printf
import unicode { Align }
import ./export
import ./findings { Entry, Findings }
import ./places { Place }
import ./remarks
import ./sea { Tide }
import ./series { Point }
import ./times { UtcOffset }
import ./warnings { Side, Warning }

// Lays out a table under its headings, or says that there's nothing to put in it.
fn section(title: Str, columns: [(Str, Align)], rows: [List<Text>]) -> Text {
  if rows.is_empty() { return "{title}\n  None.\n" }

  headings: List<Text> = columns.map(((heading, _)) => "{heading}")
  lines = unicode.format_table([headings] + rows, columns.map(((_, align)) => align))
  "{title}\n" + lines.lines().map(line => "  {line}\n").join("")
}

fn height(mm: Int?) -> Text {
  if mm is some(known) { "{known}" } else { "-" }
}

// A whole number keeps its decimal point, so that it lines up with the heights around it.
fn wave_height(mm: Int?) -> Text {
  known = mm else return "-"
  export.meters(known) + if known % 1000 == 0 { ".0" } else { "" }
}

fn delay(duration: Duration?) -> Text {
  known = duration else return "-"
  minutes = known / 1m
  "{minutes / 60}h{(minutes % 60).zero_pad(2)}"
}

const place_columns: List<(Str, Align)> = [
  ("Place", :left),
  ("Floods at", :right),
  ("Dry at", :right),
  ("Delay", :right),
  ("Tides wet", :right),
  ("Tides dry", :right),
  ("Overruled", :right),
]

fn place_row(place: Place) -> List<Text> {
  [
    place.name,
    height(place.levels.floods_at),
    height(place.levels.dry_at),
    delay(place.delay),
    "{place.evidence.count(shown => shown is :wet(_))}",
    "{place.evidence.count(shown => shown is :dry_up_to(_, _))}",
    "{place.levels.overruled}",
  ]
}

const flood_columns: List<(Str, Align)> = [
  ("Peak", :left),
  ("Measured", :right),
  ("Predicted", :right),
  ("Rise", :right),
  ("Waves", :right),
  ("Place", :left),
  ("Flood", :left),
  ("Cause", :left),
]

fn time_of(tide: Tide, offset: UtcOffset) -> Text {
  offset.show(tide.peak?.time else tide.high.crest.time)
}

fn peak_cells(tide: Tide, offset: UtcOffset) -> List<Text> {
  peak = tide.peak else return [time_of(tide, offset), "-", "{tide.predicted}", "-"]
  at_least = if peak.is_complete { "" } else { ">=" }
  sign = if peak.rise > 0 { "+" } else { "" }
  [
    time_of(tide, offset),
    "{at_least}{peak.measured}",
    "{peak.predicted}",
    "{at_least}{sign}{peak.rise}",
  ]
}

// Each peak is written once, beside the first place that it flooded.
fn flood_section(title: Str, entries: [Entry], offset: UtcOffset) -> Text {
  var rows = List<List<Text>>()
  for same_tide in entries.chunks_by(entry => entry.tide.high.crest.time) {
    for i, entry in same_tide {
      flood = entry.flood
      peak: List<Text> = if i == 0 { peak_cells(entry.tide, offset) } else { ["", "", "", ""] }
      waves = wave_height(flood.waves)
      rows.push(peak + [waves, flood.place, flood.status(), flood.cause.label])
    }
  }

  section(title, flood_columns, rows)
}

fn warning_line(warning: Warning, side: Side) -> Text {
  doubt = match side {
    :before => "begun earlier"
    :after => "gone on"
  }

  reason: Text = match warning {
    :unmeasured => "the tide {side.name} it wasn't fully measured"
    :uncleared(places) => {
      names = printf.replace_control_chars(places.join(", "))
      "no note rules out a flood on the tide {side.name} it ({names})"
    }
  }

  "  It may have {doubt}: {reason}.\n"
}

fn episode_section(entries: [Entry], findings: Findings, offset: UtcOffset) -> Text {
  number = entries[0].episode_number
  episode = findings.episodes[number - 1]
  length = episode.last - episode.first + 1
  var title = "Episode {number}: {length.with_noun("high tide", "high tides")}"
  if not entries.any(entry => entry.flood.is_seen) { title.add(", which nobody noted") }

  var text = flood_section(title, entries, offset)
  for side in Side.all {
    if findings.warning(episode, side) is some(warning) { text.add(warning_line(warning, side)) }
  }

  text
}

fn summary(findings: Findings, entries: [Entry], offset: UtcOffset) -> Text {
  tides = findings.tides
  first = time_of(tides[0], offset)
  last = time_of(tides[tides.size - 1], offset)
  episode_count = findings.episodes.size.with_noun("episode", "episodes")
  seen = entries.count(entry => entry.flood.is_seen)
  likely = (entries.size - seen).with_commas()
  """
    {tides.size.with_noun("high tide", "high tides")}, from {first} to {last} (UTC{offset}).
    {episode_count}, with {seen.with_noun("flood", "floods")} seen and {likely} more likely.
    Levels are in millimeters above the gauge's original zero, and waves are in meters.
    A cause has a "?" if no dry note shows that the place stays dry without it.

    """
}

pub fn report(findings: Findings, spikes: [Point], offset: UtcOffset) -> Text {
  require not findings.tides.is_empty()

  entries = findings.entries()
  var parts: List<Text> = [
    summary(findings, entries, offset),
    section("Places", place_columns, findings.places.map(place_row)),
  ]
  for of_episode in entries.chunks_by(entry => entry.episode_number) {
    parts.push(episode_section(of_episode, findings, offset))
  }

  unobserved = entries.filter(entry => not entry.flood.is_seen)
  by_waves = entries.filter(entry => entry.flood.cause.blames_waves())
  parts.push(flood_section("Likely floods that nobody noted", unobserved, offset))
  parts.push(flood_section("Floods better explained by waves", by_waves, offset))

  about = remarks.remarks(findings, spikes, offset)
  if not about.is_empty() {
    parts.push("About the records\n" + about.map(remark => "  {remark}\n").join(""))
  }

  parts.join("\n")
}
