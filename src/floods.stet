// Decides on which tides a place flooded, whether or not anybody saw it.
import ./causes { Cause, reaches }
import ./evidence { Evidence, dry_level, was_dry_at }
import ./peaks { Peak }
import ./places { Place }
import ./sea { Tide }

// A dry note rules out a flood at a peak that's up to this much higher than the sea that it shows.
// That's about what the sea falls in the half hour or so after high water.
pub const rules_out_flood_within_mm = 50

pub data Flood { place: Text, is_seen: Bool, waves: Int?, cause: Cause }

pub fn Flood.status(self) -> Str {
  if @is_seen { "seen" } else { "likely" }
}

// Whether the place was ever seen dry in a sea at least this high, after waves that were too.
spec fn withstood(place: Place, tides: [Tide], sea: Int?, waves: Int?) -> Bool {
  any i, tide in tides {
    reaches(tide.peak?.measured, sea)
      and place.evidence.get(i) is some(:dry_up_to(felt, earlier_waves))
      and reaches(felt, sea)
      and reaches(earlier_waves, waves)
  }
}

// The sea and the waves of this tide, if the place was seen wet and the waves are blamed.
spec fn wave_flood_on(place: Place, tides: [Tide], index: Int) -> WaveFlood? {
  some(:wet(some(waves))) = place.evidence.get(index) else return none
  peak = try tides.get(index)?.peak
  cause = causes.explain(peak, waves, place.levels, place.site.high_waves)
  if cause.blames_waves() { WaveFlood { sea: peak.measured, waves } } else { none }
}

// Whether the place was seen wet on this tide, or was likely to have been.
pub spec fn has_flood(place: Place, tides: [Tide], index: Int) -> Bool {
  tide = tides.get(index) else return false
  shown = place.evidence.get(index) else return false
  level = place.levels.floods_at
  stayed_dry = reaches(dry_level(shown), level)
    and tide.peak is some(peak)
    and reaches(dry_level(shown), peak.measured - 50)
  shown is :wet(_)
    or (reaches(tide.peak?.measured, level) and not stayed_dry)
    or any seen in 0..tides.size {
      wave_flood_on(place, tides, seen) is some(flood)
        and reaches(tide.peak?.measured, flood.sea)
        and reaches(place.waves_during(index), flood.waves)
        and not reaches(dry_level(shown), flood.sea)
        and not withstood(place, tides, flood.sea, flood.waves)
    }
}

// Whether this flood has the place's name, and the waves and the cause that go with this tide.
pub spec fn Flood.describes(self, place: Place, tides: [Tide], index: Int) -> Bool {
  tide = tides.get(index) else return false
  shown = place.evidence.get(index) else return false
  @place == place.name
    and @is_seen == (shown is :wet(_))
    and @waves == waves_of_flood(place, index)
    and @cause == causes.explain(tide.peak, @waves, place.levels, place.site.high_waves)
}

// A sea level and a wave height that were seen to flood a place together.
data WaveFlood { sea: Int, waves: Int }

// A partial peak counts too, since the sea was at least that high.
fn WaveFlood.is_matched_by(self, peak: Peak, waves: Int?) -> Bool {
  peak.measured >= @sea and waves is some(mm) and mm >= @waves
}

// The tide's own waves may have come after its dry note, so this goes by those that came before.
fn WaveFlood.was_withstood(self, evidence: Evidence, tide: Tide) -> Bool {
  :dry_up_to(mm, some(waves)) = evidence else return false
  peak = tide.peak else return false
  peak.measured >= @sea and mm >= @sea and waves >= @waves
}

// Leaves out any whose sea and waves the place was seen to withstand.
fn wave_floods(place: Place, tides: [Tide]) -> List<WaveFlood> {
  proved require place.evidence.size == tides.size
  claim every flood in result {
    any seen in 0..tides.size { wave_flood_on(place, tides, seen) == flood }
  }

  claim every flood in result { not withstood(place, tides, flood.sea, flood.waves) }
  claim every seen in 0..tides.size {
    if wave_flood_on(place, tides, seen) is some(flood) {
      result.has(flood) or withstood(place, tides, flood.sea, flood.waves)
    }
  }

  var found = List<WaveFlood>(), dry_tides = List<Int>()
  for index, tide in tides {
    invariant every i in 0..index {
      if wave_flood_on(place, tides, i) is some(flood) { found.has(flood) }
    }

    invariant every i in 0..index {
      if place.evidence[i] is :dry_up_to(_, _) { dry_tides.has(i) }
    }

    if place.evidence[index] is :dry_up_to(_, _) { dry_tides.push(index) }

    :wet(some(waves)) = place.evidence[index] else continue
    peak = tide.peak else continue
    if causes.explain(peak, waves, place.levels, place.site.high_waves).blames_waves() {
      found.push(WaveFlood { sea: peak.measured, waves })
    }
  }

  found.filter(flood => not dry_tides.any(i => flood.was_withstood(place.evidence[i], tides[i])))
}

fn is_likely(place: Place, tides: [Tide], index: Int, precedents: [WaveFlood]) -> Bool {
  peak = tides[index].peak else return false
  (evidence, waves) = (place.evidence[index], place.waves[index])
  if place.levels.floods_at is some(level)
      and peak.measured >= level
      and not was_dry_at(evidence, max(level, peak.measured - rules_out_flood_within_mm)) {
    return true
  }

  precedents.any(flood => flood.is_matched_by(peak, waves) and not was_dry_at(evidence, flood.sea))
}

// Returns the place's flood on each tide, or none where it wasn't seen and isn't likely.
pub fn floods_of(place: Place, tides: [Tide]) -> List<Flood?> {
  require place.evidence.size == tides.size and place.waves.size == tides.size
  claim result.size == tides.size
  claim every i, flood in result { (flood is not none) == has_flood(place, tides, i) }

  claim every i, flood in result {
    if flood is some(found) { found.describes(place, tides, i) }
  }

  // Each flood that somebody saw is reported as seen, and no other is.
  claim every i, flood in result {
    (flood is some(found) and found.is_seen) == (place.evidence[i] is :wet(_))
  }

  // If the sea reached the flooding level, it takes a dry note to keep the flood out of the report,
  // and the sea can't have gone more than 50 mm above what that note shows.
  claim every i, tide in tides {
    if tide.peak is some(peak)
        and place.levels.floods_at is some(level)
        and peak.measured >= level {
      result[i] is not none
        or (place.evidence[i] is :dry_up_to(mm, _) and mm >= level and peak.measured <= mm + 50)
    }
  }

  // No flood is inferred where the place was seen dry at the peak.
  claim every i, tide in tides {
    if tide.peak is some(peak) and place.evidence[i] is :dry_up_to(mm, _) and mm >= peak.measured {
      result[i] is none
    }
  }

  precedents = wave_floods(place, tides)
  List.filled_by(tides.size, i => flood_on(place, tides, i, precedents))
}

// The waves of a flood on this tide, whether it was seen or is likely.
pub spec fn waves_of_flood(place: Place, index: Int) -> Int? {
  if place.evidence.get(index) is some(:wet(waves)) { waves } else { place.waves_during(index) }
}

pub fn waves_on(place: Place, index: Int) -> Int? {
  claim result == waves_of_flood(place, index)

  if place.evidence[index] is :wet(until_seen) { until_seen } else { place.waves[index] }
}

fn flood_on(place: Place, tides: [Tide], index: Int, precedents: [WaveFlood]) -> Flood? {
  is_seen = place.evidence[index] is :wet(_)
  if not is_seen and not is_likely(place, tides, index, precedents) { return none }

  waves = waves_on(place, index)
  cause = causes.explain(tides[index].peak, waves, place.levels, place.site.high_waves)
  Flood { place: place.name, is_seen, waves, cause }
}
