// Learns how long a place takes to flood after the sea's peak.
import ./exposure { waves_until }
import ./notes { PlaceNotes }
import ./sea { Sea, Tide }
import ./sites { are_high }

fn median(durations: [Duration]) -> Duration? {
  if durations.is_empty() { return none }

  sorted = durations.sorted()
  (sorted[(sorted.size - 1) / 2] + sorted[sorted.size / 2]) / 2
}

pub spec fn has_measured_flood(place: PlaceNotes, tides: [Tide]) -> Bool {
  any i, tide in tides {
    not place.times(i, :wet).is_empty() and tide.complete_peak() is not none
  }
}

// Waves come over the shore at their own times, so their floods only count if there are no others.
pub fn learn_delay(place: PlaceNotes, sea: Sea, high_waves: Int) -> Duration? {
  claim (result is not none) == has_measured_flood(place, sea.tides)
  claim if result is some(delay) { delay >= 0s }

  var calm = List<Duration>(), rough = List<Duration>()
  for index, sightings in place.by_tide {
    invariant if calm.is_empty() and rough.is_empty() {
      every i, tide in sea.tides {
        _rest.has(i) or place.times(i, :wet).is_empty() or tide.complete_peak() is none
      }
    }

    last = sightings.wet.last() else continue
    peak = sea.tides[index].complete_peak() else continue
    first = sightings.wet[0]
    delay = first + (last - first) / 2 - peak.time
    is_rough = are_high(waves_until(last, sea.tides[index], sea, none), high_waves)
    if is_rough { rough.push(delay) } else { calm.push(delay) }
  }

  typical = try (median(calm) else median(rough))
  max(typical, 0s).round_down(1m)
}
