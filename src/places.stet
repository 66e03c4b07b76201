// Learns each place's delay and flooding level from its notes.
import ./levels { Levels }
import ./notes { PlaceNotes, Sightings }
import ./sea { Sea, Tide }
import ./series { Span }

// A dry note this near to a place's own high water shows that it stayed dry at the peak. The
// sea falls by only a few millimeters in this time. Any longer, and a note could miss a brief
// flood.
const near_peak = 10m

// What the notes show about one place during one tide.
pub type Evidence =
  | wet(waves: Int?)
  | dry_up_to(mm: Int)  // It was dry at this sea level, but may have flooded at a higher one.
  | unknown

pub data Place {
  name: Text,
  delay: Duration?,  // from the sea's peak to the middle of a flood here
  levels: Levels,
  evidence: List<Evidence>,  // for each tide
}

pub fn are_high(waves: Int?, high_waves: Int) -> Bool { waves is some(mm) and mm >= high_waves }

// A wet note can come after its tide's low water, and the waves until then may be what caused it.
fn waves_until(last_wet: Moment, tide: Tide, sea: Sea) -> Int? {
  span = tide.high.span
  sea.waves.highest(Span { ..span, end: max(span.end, last_wet + 1us) })?.mm
}

fn median(durations: [Duration]) -> Duration? {
  if durations.is_empty() { return none }

  sorted = durations.sorted()
  (sorted[(sorted.size - 1) / 2] + sorted[sorted.size / 2]) / 2
}

// Waves come over the shore at their own times, so their floods only count if there are no others.
fn learn_delay(place: PlaceNotes, sea: Sea, high_waves: Int) -> Duration? {
  var calm = List<Duration>(), rough = List<Duration>()
  for index, sightings in place.by_tide {
    last = sightings.wet.last() else continue
    peak = sea.tides[index].complete_peak() else continue
    first = sightings.wet[0]
    delay = first + (last - first) / 2 - peak.time
    is_rough = are_high(waves_until(last, sea.tides[index], sea), high_waves)
    if is_rough { rough.push(delay) } else { calm.push(delay) }
  }

  typical = try (median(calm) else median(rough))
  max(typical, 0s).round_down(1m)
}

// Returns the sea level that the place was feeling at this time, if the gauge shows it.
fn felt_level(time: Moment, delay: Duration, tide: Tide, sea: Sea) -> Int? {
  earlier = time - delay

  // The highest reading beside a gap may be on a slope, where the sea changes quickly.
  if tide.complete_peak() is some(peak) and (earlier - peak.time).abs() <= near_peak {
    return peak.measured
  }

  if tide.high.span.has(earlier) { sea.levels.height_at(earlier) } else { none }
}

fn weigh(sightings: Sightings?, delay: Duration, tide: Tide, sea: Sea) -> Evidence {
  claim (result is :wet(_)) == (sightings is some(noted) and not noted.wet.is_empty())
  claim if result is :dry_up_to(_) { sightings is some(noted) and not noted.dry.is_empty() }

  seen = sightings else return :unknown
  if seen.wet.last() is some(last) { return :wet(waves_until(last, tide, sea)) }

  felt = seen.dry.filter_map(time => felt_level(time, delay, tide, sea))
  if felt.max() is some(mm) { :dry_up_to(mm) } else { :unknown }
}

// A flood in high waves, or one whose peak the gauge missed, doesn't show what level is enough.
// Wave records tend to fail in storms, so floods without one only count if none was in a calm.
fn learn_levels(evidence: [Evidence], tides: [Tide], high_waves: Int) -> Levels {
  var calm = List<Int>(), unrecorded = List<Int>(), dry = List<Int>()
  for index, shown in evidence {
    match shown {
      :wet(waves) => {
        peak = tides[index].complete_peak() else continue
        if waves is none {
          unrecorded.push(peak.measured)
        } else if not are_high(waves, high_waves) {
          calm.push(peak.measured)
        }
      }
      :dry_up_to(mm) => dry.push(mm)
      :unknown => {}
    }
  }

  levels.fit(if calm.is_empty() { unrecorded } else { calm }, dry)
}

pub fn learn(place: PlaceNotes, sea: Sea, high_waves: Int) -> Place {
  claim result.evidence.size == sea.tides.size

  // A place counts as wet on just the tides with a wet note, and as dry only with a dry note.
  claim every index, shown in result.evidence {
    (shown is :wet(_)) == (place.by_tide.get(index) is some(noted) and not noted.wet.is_empty())
  }

  claim every index, shown in result.evidence {
    if shown is :dry_up_to(_) {
      place.by_tide.get(index) is some(noted) and not noted.dry.is_empty()
    }
  }

  // With no dry note, there's no level at which the place is taken to stay dry.
  claim if result.levels.dry_at is some(mm) { result.evidence.has(:dry_up_to(mm)) }

  delay = learn_delay(place, sea, high_waves)
  evidence = List.filled_by(sea.tides.size, index => {
    weigh(place.by_tide.get(index), delay else 0s, sea.tides[index], sea)
  })

  Place { name: place.name, delay, levels: learn_levels(evidence, sea.tides, high_waves), evidence }
}
