// Decides whether an episode may have begun earlier, or gone on, with nobody there to see it.
import ./causes { reaches }
import ./episodes { Episode }
import ./evidence { Evidence, dry_level, was_dry_at }
import ./floods { Flood, rules_out_flood_within_mm }
import ./places { Place }
import ./sea { Tide }
import ./sites { are_high }

pub type Side = before | after

// Why the tide on one side of an episode may have flooded too.
pub type Warning =
  // The gauge didn't fully measure it, or the predictions don't show it.
  | unmeasured
  // These places flooded at that end of the episode, and no note rules out another flood there.
  | uncleared(names: List<Text>)

// Returns none if a flood is ruled out. `by_tide` has each tide's floods.
pub fn beside(
  episode: Episode,
  side: Side,
  tides: [Tide],
  learned: [Place],
  by_tide: [List<Flood>],
) -> Warning? {
  (flooded, neighbor) = match side {
    :before => (episode.first, episode.first - 1)
    :after => (episode.last, episode.last + 1)
  }

  are_successive = tides.get(max(flooded, neighbor)) is some(later) and later.high.follows_previous
  if not are_successive or tides[neighbor].complete_peak() is none { return :unmeasured }

  names = uncleared(learned, tides, by_tide, flooded, neighbor)
  if names.is_empty() { none } else { :uncleared(names) }
}

spec fn uncleared_among(
  among: [Place],
  tides: [Tide],
  by_tide: [List<Flood>],
  flooded: Int,
  neighbor: Int,
) -> [Text] {
  of_tide = by_tide.get(flooded) else return []
  among.filter_map(place => {
    was_wet = any flood in of_tide { flood.place == place.name }
    waves = floods.waves_of_flood(place, flooded)
    if was_wet and not is_ruled_out(place, tides, neighbor, waves) { place.name } else { none }
  })
}

// Names the places that flooded on one tide, and that the notes don't clear on a tide beside it.
fn uncleared(
  learned: [Place],
  tides: [Tide],
  by_tide: [List<Flood>],
  flooded: Int,
  neighbor: Int,
) -> List<Text> {
  claim result == uncleared_among(learned, tides, by_tide, flooded, neighbor)

  wet_names = Set.of(by_tide[flooded].map(flood => flood.place))
  var names = List<Text>()
  for at, place in learned {
    invariant names == uncleared_among(learned[..at], tides, by_tide, flooded, neighbor)

    if not wet_names.has(place.name) { continue }

    waves = floods.waves_on(place, flooded)
    if not is_cleared(place, tides, neighbor, waves) { names.push(place.name) }
  }

  names
}

// Whether the tide's waves were high, and higher than any that its dry note shows were withstood.
spec fn swell_came_later(shown: Evidence, waves: Int?, high_waves: Int) -> Bool {
  reaches(waves, high_waves) and not (shown is :dry_up_to(_, earlier) and reaches(earlier, waves))
}

// Whether the notes rule out a flood at the place on this tide, which has to be fully measured.
// `flood_waves` are those of its flood on a tide beside this one.
pub spec fn is_ruled_out(place: Place, tides: [Tide], index: Int, flood_waves: Int?) -> Bool {
  tide = tides.get(index) else return false
  shown = place.evidence.get(index) else return false
  peak = tide.peak else return false
  waves = place.waves_during(index)
  by_note = reaches(dry_level(shown), peak.measured - 50)
    and not swell_came_later(shown, waves, place.site.high_waves)
  by_level = reaches(place.levels.dry_at, peak.measured)
    and not reaches(waves, place.site.high_waves)
    and not (waves is none and reaches(flood_waves, place.site.high_waves))
  peak.is_complete and (by_note or by_level)
}

// A tide that isn't a likely flood may still have been one, since the true flooding level can be
// anywhere above `dry_at`, and waves can flood a place in a lower sea.
pub fn is_cleared(place: Place, tides: [Tide], index: Int, flood_waves: Int?) -> Bool {
  claim result == is_ruled_out(place, tides, index, flood_waves)

  (shown, waves) = (place.evidence[index], place.waves[index])
  peak = tides[index].complete_peak() else return false
  was_dry = was_dry_at(shown, peak.measured - rules_out_flood_within_mm)
  if waves is some(mm) and mm >= place.site.high_waves {
    return was_dry and shown is :dry_up_to(_, some(withstood_mm)) and withstood_mm >= mm
  }

  swell_may_go_on = waves is none and are_high(flood_waves, place.site.high_waves)
  was_dry or (causes.stays_dry_at(place.levels, peak.measured) and not swell_may_go_on)
}
