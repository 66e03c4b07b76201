// Works out which waves count at a place: those of each tide, and those of a flood that was seen.
import ./arcs { Arc }
import ./sea { Sea, Tide }
import ./series { Span }
import ./sites { Site, are_high }

// Wave readings that are further apart than this have a gap between them.
const max_wave_step = 6h

// Whether these are the highest waves of each tide that may have reached a place with this arc.
pub spec fn are_waves_of_tides(all: [Int?], sea: Sea, arc: Arc?) -> Bool {
  all.size == sea.tides.size and every i, tide in sea.tides {
    sea.has_highest_waves(tide.high.span, arc, :possible, all[i])
  }
}

pub fn waves_of_tides(sea: Sea, arc: Arc?) -> List<Int?> {
  claim are_waves_of_tides(result, sea, arc)

  if arc is none { return sea.tides.map(tide => tide.waves) }

  sea.tides.map(tide => sea.highest_waves(tide.high.span, arc, :possible))
}

// Whether these are the highest waves of a flood that was last seen at this time, or are none
// because no high ones were recorded and the record has a gap.
pub spec fn are_waves_of(waves: Int?, last: Moment, tide: Tide, sea: Sea, site: Site) -> Bool {
  whole = Span { ..tide.high.span, end: max(tide.high.span.end, last + 1us) }
  span = match sea.waves.points.first_where(wave => wave.time >= last) {
    some(next) => Span { ..whole, end: min(whole.end, next.time + 1us) }
    none => whole
  }

  crest = tide.high.crest.time
  are_known = sea.waves.has_no_step_over(6h, min(crest, last), max(crest, last))
    or any wave in sea.waves.points {
      span.has(wave.time) and sea.height_within(site.arc, :possible, wave) >= site.high_waves
    }

  if are_known { sea.has_highest_waves(span, site.arc, :possible, waves) } else { waves is none }
}

// A wet note can come after its tide's low water, and the waves until then may be what caused it.
// The next reading may show waves that had come by the note, but any after that came too late.
pub fn waves_until(last_wet: Moment, tide: Tide, sea: Sea, arc: Arc?) -> Int? {
  span = tide.high.span
  var end = max(span.end, last_wet + 1us)
  if sea.waves.first_from(last_wet) is some(next) { end = min(end, next.time + 1us) }
  sea.highest_waves(Span { ..span, end }, arc, :possible)
}

// One reading can show that the waves were high, but it takes a record with no gap to show a calm.
pub fn known_waves(last_wet: Moment, tide: Tide, sea: Sea, site: Site) -> Int? {
  waves = waves_until(last_wet, tide, sea, site.arc)
  crest = tide.high.crest.time
  is_recorded = sea.waves.covers(min(crest, last_wet), max(crest, last_wet), max_wave_step)
  if is_recorded or are_high(waves, site.high_waves) { waves } else { none }
}
