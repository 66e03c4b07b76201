// Says what was corrected in the records, and what they leave out.
import printf
import ./findings { Findings }
import ./gauge { ZeroChange }
import ./places { Place }
import ./sea { Tide }
import ./series { Point }
import ./times { UtcOffset }

// A survey outranks the notes, so this lets a reader see how far apart they are.
fn survey_remark(place: Place) -> Text? {
  level = try place.site.floods_at
  name = printf.replace_control_chars(place.name)
  learned = place.learned_level.map(mm => "{mm}") else "none"
  "{name} has a surveyed level of {level}, and its notes alone give {learned}."
}

// This spells out the direction, so that a wrong sign in the log is noticed.
fn zero_remark(change: ZeroChange, offset: UtcOffset) -> Text {
  (moved, corrected) = if change.raised_mm < 0 {
    ("lowered", "taken off")
  } else {
    ("raised", "added to")
  }

  "The gauge's zero was {moved} {change.raised_mm.abs()} mm at {offset.show(change.time)}, "
    + "so that's {corrected} its readings from then on."
}

pub fn spike_remark(spike: Point, offset: UtcOffset) -> Text {
  "The gauge's reading of {spike.mm} at {offset.show(spike.time)} was left out as a spike."
}

// Makes a remark about each run of tides that lack something.
fn gap_remarks(
  tides: [Tide],
  lack: Str,
  offset: UtcOffset,
  is_lacking: fn(Tide) -> Bool,
) -> List<Text> {
  var found = List<Text>()
  for run in tides.chunks_by(tide => is_lacking(tide)) {
    if not is_lacking(run[0]) { continue }

    first = offset.show(run[0].high.crest.time)
    last = offset.show(run[run.size - 1].high.crest.time)
    found.push(
      if run.size == 1 {
        "{lack} the high tide of {first}."
      } else {
        "{lack} the {run.size} high tides from {first} to {last}."
      }
    )
  }

  found
}

pub fn remarks(findings: Findings, spikes: [Point], offset: UtcOffset) -> List<Text> {
  // Rule 13 of NOTES.md. Each reading that was left out is named.
  claim every spike in spikes { result.has(spike_remark(spike, offset)) }

  tides = findings.tides
  var found = findings.places.filter_map(survey_remark)
  found.append(findings.zero_changes.map(change => zero_remark(change, offset)))
  found.append(spikes.map(spike => spike_remark(spike, offset)))
  for i in 1..tides.size {
    if tides[i].high.follows_previous { continue }

    found.push(
      "The predictions have a gap between the high tides of "
        + "{offset.show(tides[i - 1].high.crest.time)} and {offset.show(tides[i].high.crest.time)}."
    )
  }

  found.append(
    gap_remarks(
      tides,
      "The gauge didn't fully measure",
      offset,
      tide => tide.complete_peak() is none,
    )
  )
  found.append(gap_remarks(tides, "There's no wave record for", offset, tide => tide.waves is none))

  for note in findings.unmatched_notes {
    if note.state is :dry { continue }

    place = printf.replace_control_chars(findings.sites.of(note.place).name)
    found.push(
      "{place} was seen wet at {offset.show(note.time)}, but the predictions don't cover that tide."
    )
  }

  unused = findings.unmatched_notes.count(note => note.state is :dry)
  if unused > 0 {
    found.push("The predictions don't cover {unused.with_noun("dry note", "dry notes")}.")
  }

  found
}
