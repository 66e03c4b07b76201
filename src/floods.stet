// Decides on which tides a place flooded, whether or not anybody saw it.
import ./causes { Cause }
import ./places { Evidence, Place }
import ./sea { Tide }

pub data Flood { place: Text, is_seen: Bool, waves: Int?, cause: Cause }

pub fn Flood.status(self) -> Str {
  if @is_seen { "seen" } else { "likely" }
}

// A sea level and a wave height that were seen to flood a place together.
data WaveFlood { sea: Int, waves: Int }

fn was_dry_at(evidence: Evidence, level: Int) -> Bool { evidence is :dry_up_to(mm) and mm >= level }

// A partial peak counts too, since the sea was at least that high.
fn WaveFlood.is_matched_by(self, tide: Tide) -> Bool {
  peak = tide.peak else return false
  waves = tide.waves else return false
  peak.measured >= @sea and waves >= @waves
}

// Leaves out any whose sea and waves were matched on a tide when the place was seen dry.
fn wave_floods(place: Place, tides: [Tide], high_waves: Int) -> List<WaveFlood> {
  var found = List<WaveFlood>(), dry_tides = List<Int>()
  for index, tide in tides {
    if place.evidence[index] is :dry_up_to(_) { dry_tides.push(index) }

    :wet(some(waves)) = place.evidence[index] else continue
    peak = tide.peak else continue
    if causes.explain(peak, waves, place.levels, high_waves).blames_waves() {
      found.push(WaveFlood { sea: peak.measured, waves })
    }
  }

  found.filter(flood => {
    not dry_tides.any(
      i => flood.is_matched_by(tides[i]) and was_dry_at(place.evidence[i], flood.sea)
    )
  })
}

fn is_likely(evidence: Evidence, tide: Tide, floods_at: Int?, precedents: [WaveFlood]) -> Bool {
  peak = tide.peak else return false
  if floods_at is some(level) and peak.measured >= level and not was_dry_at(evidence, level) {
    return true
  }

  precedents.any(flood => flood.is_matched_by(tide) and not was_dry_at(evidence, flood.sea))
}

// Returns the place's flood on each tide, or none where it wasn't seen and isn't likely.
pub fn floods_of(place: Place, tides: [Tide], high_waves: Int) -> List<Flood?> {
  require place.evidence.size == tides.size
  claim result.size == tides.size

  // Each flood that somebody saw is reported as seen, and no other is.
  claim every i, flood in result {
    (flood is some(found) and found.is_seen) == (place.evidence[i] is :wet(_))
  }

  // If the sea reached the flooding level, it takes a dry note to keep the flood out of the report.
  claim every i, tide in tides {
    if tide.peak is some(peak)
        and place.levels.floods_at is some(level)
        and peak.measured >= level {
      result[i] is not none or (place.evidence[i] is :dry_up_to(mm) and mm >= level)
    }
  }

  // No flood is inferred where the place was seen dry at the peak.
  claim every i, tide in tides {
    if tide.peak is some(peak) and place.evidence[i] is :dry_up_to(mm) and mm >= peak.measured {
      result[i] is none
    }
  }

  precedents = wave_floods(place, tides, high_waves)
  List.filled_by(
    tides.size,
    i => flood_on(place, place.evidence[i], tides[i], precedents, high_waves),
  )
}

fn flood_on(
  place: Place,
  evidence: Evidence,
  tide: Tide,
  precedents: [WaveFlood],
  high_waves: Int,
) -> Flood? {
  is_seen = evidence is :wet(_)
  if not is_seen and not is_likely(evidence, tide, place.levels.floods_at, precedents) {
    return none
  }

  waves = if evidence is :wet(until_seen) { until_seen } else { tide.waves }
  cause = causes.explain(tide.peak, waves, place.levels, high_waves)
  Flood { place: place.name, is_seen, waves, cause }
}
