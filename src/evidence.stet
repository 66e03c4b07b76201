// Works out what a place's notes show about each tide, and most of all what a dry note shows.
import ./arcs { Arc }
import ./exposure { are_waves_of, known_waves }
import ./notes { PlaceNotes, Sightings }
import ./sea { Sea, Tide }
import ./series { Span }
import ./sites { Site }

// A dry note this near to a place's own high water shows that it stayed dry at the peak. A tide
// falls by only a few millimeters in this time.
const shows_peak_within_time = 10m

// But a surge can come and go, so the sea has to have been this near to the peak's height too.
const shows_peak_within_mm = 50

// What the notes show about one place during one tide. Waves are as its arc lets them count.
pub type Evidence =
  // The waves are none if a gap in their record could hide high ones.
  | wet(waves: Int?)
  // It was dry at this sea level, and after these waves, but may have flooded in higher ones.
  | dry_up_to(mm: Int, waves: Int?)
  | unknown

pub spec fn dry_level(evidence: Evidence) -> Int? {
  if evidence is :dry_up_to(mm, _) { mm } else { none }
}

pub fn was_dry_at(evidence: Evidence, level: Int) -> Bool {
  evidence is :dry_up_to(mm, _) and mm >= level
}

// The sea level during this tide at one time, which is unknown in a gap. It's a fully measured peak
// if that's within 10 minutes, and the sea was at most 50 mm below it.
spec fn level_at(time: Moment, tide: Tide, sea: Sea) -> Int? {
  if not sea.levels.has_no_gap(time, time) { return none }

  level = try sea.levels.height_at(time)
  if tide.peak is some(peak)
      and peak.is_complete
      and -10m <= time - peak.time <= 10m
      and level >= peak.measured - 50 {
    return peak.measured
  }

  if tide.high.span.has(time) { level } else { none }
}

// Whether these are the highest of the tide's waves that had certainly reached a place by this
// time.
spec fn are_waves_by(waves: Int?, time: Moment, tide: Tide, sea: Sea, arc: Arc?) -> Bool {
  span = tide.high.span
  sea.has_highest_waves(Span { ..span, end: min(span.end, time + 1us) }, arc, :certain, waves)
}

// Whether this is what a place's wet and dry notes show about one tide.
pub spec fn Evidence.is_shown_by(
  self,
  wet: [Moment],
  dry: [Moment],
  delay: Duration,
  tide: Tide,
  sea: Sea,
  site: Site,
) -> Bool {
  match self {
    :wet(waves) => wet.last() is some(last) and are_waves_of(waves, last, tide, sea, site)
    :dry_up_to(mm, waves) => wet.is_empty() and any time in dry {
      level_at(time - delay, tide, sea) == mm
        and are_waves_by(waves, time, tide, sea, site.arc)
        and every other in dry {
          if level_at(other - delay, tide, sea) is some(felt) {
            felt < mm or (felt == mm and other <= time)
          }
        }
    }
    :unknown => wet.is_empty() and every time in dry { level_at(time - delay, tide, sea) is none }
  }
}

// Returns the sea level that the place was feeling at this time, if the gauge shows it.
fn felt_level(time: Moment, delay: Duration, tide: Tide, sea: Sea) -> Int? {
  claim result == level_at(time - delay, tide, sea)

  earlier = time - delay
  level = try sea.levels.height_at(earlier)

  // The highest reading beside a gap may be on a slope, where the sea changes quickly.
  if tide.complete_peak() is some(peak)
      and (earlier - peak.time).abs() <= shows_peak_within_time
      and peak.measured - level <= shows_peak_within_mm {
    return peak.measured
  }

  if tide.high.span.has(earlier) { level } else { none }
}

fn weigh(sightings: Sightings?, delay: Duration, tide: Tide, sea: Sea, site: Site) -> Evidence {
  claim match sightings {
    some(noted) => result.is_shown_by(noted.wet, noted.dry, delay, tide, sea, site)
    none => result is :unknown
  }

  seen = sightings else return :unknown
  if seen.wet.last() is some(last) { return :wet(known_waves(last, tide, sea, site)) }

  // The note that shows the highest sea speaks for the tide, or the latest of a tie.
  felt = seen.dry.filter_map(time => felt_level(time, delay, tide, sea).map(mm => (mm, time)))
  (mm, time) = felt.max() else return :unknown
  so_far = Span { ..tide.high.span, end: min(tide.high.span.end, time + 1us) }
  :dry_up_to(mm, sea.highest_waves(so_far, site.arc, :certain))
}

// Whether this is what a place's notes show about each tide.
pub spec fn are_shown_by(
  all: [Evidence],
  place: PlaceNotes,
  delay: Duration,
  sea: Sea,
  site: Site,
) -> Bool {
  all.size == sea.tides.size and every i, shown in all {
    shown.is_shown_by(place.times(i, :wet), place.times(i, :dry), delay, sea.tides[i], sea, site)
  }
}

pub fn weigh_tides(place: PlaceNotes, delay: Duration, sea: Sea, site: Site) -> List<Evidence> {
  claim are_shown_by(result, place, delay, sea, site)

  List.filled_by(sea.tides.size, i => weigh(place.by_tide.get(i), delay, sea.tides[i], sea, site))
}

// Takes the evidence that counts waves from every direction, and weighs it again if there's an arc.
pub fn narrow_to_arc(
  take all_round: List<Evidence>,
  place: PlaceNotes,
  delay: Duration,
  sea: Sea,
  site: Site,
) -> List<Evidence> {
  proved require are_shown_by(all_round, place, delay, sea, site.open_all_round())
  claim are_shown_by(result, place, delay, sea, site)
  claim every i, shown in result { shown.differs_only_in_waves((old all_round)[i]) }

  if site.arc is none { return all_round }

  weigh_tides(place, delay, sea, site)
}

spec fn Evidence.differs_only_in_waves(self, other: Evidence) -> Bool {
  match self {
    :wet(_) => other is :wet(_)
    :dry_up_to(mm, _) => other is :dry_up_to(same, _) and same == mm
    :unknown => other is :unknown
  }
}
