// Learns each place's delay and flooding level from its notes.
import ./arcs { Arc }
import ./delays { has_measured_flood, learn_delay }
import ./exposure { are_waves_of, known_waves }
import ./levels { Levels }
import ./notes { PlaceNotes, Sightings }
import ./sea { Sea, Tide }
import ./series { Span }
import ./sites { Site, are_high }

// A dry note this near to a place's own high water shows that it stayed dry at the peak. A tide
// falls by only a few millimeters in this time, but a surge can come and go, so the sea has to have
// been near the peak's height too.
const near_peak = 10m
const max_below_peak_mm = 50

// What the notes show about one place during one tide. Waves are as its arc lets them count.
pub type Evidence =
  // The waves are none if a gap in their record could hide high ones.
  | wet(waves: Int?)
  // It was dry at this sea level, and after these waves, but may have flooded in higher ones.
  | dry_up_to(mm: Int, waves: Int?)
  | unknown

pub data Place {
  name: Text,
  site: Site,
  delay: Duration?,  // from the sea's peak to the middle of a flood here
  levels: Levels,
  learned_level: Int?,       // the flooding level that the notes alone give, whatever a survey says
  evidence: List<Evidence>,  // for each tide
  waves: List<Int?>,         // for each tide, the highest that may have reached the place
}

pub spec fn Place.waves_during(self, index: Int) -> Int? { try @waves.get(index) }

// The sea level during this tide at one time, which is unknown in a gap. It's a fully measured peak
// if that's within 10 minutes, and the sea was at most 50 mm below it.
spec fn level_at(time: Moment, tide: Tide, sea: Sea) -> Int? {
  if not sea.levels.has_no_gap(time, time) { return none }

  level = try sea.levels.height_at(time)
  if tide.peak is some(peak)
      and peak.is_complete
      and -10m <= time - peak.time <= 10m
      and level >= peak.measured - 50 {
    return peak.measured
  }

  if tide.high.span.has(time) { level } else { none }
}

// Whether these are the highest of the tide's waves that had certainly reached a place by this
// time.
spec fn are_waves_by(waves: Int?, time: Moment, tide: Tide, sea: Sea, arc: Arc?) -> Bool {
  span = tide.high.span
  sea.has_highest_waves(Span { ..span, end: min(span.end, time + 1us) }, arc, :certain, waves)
}

// Whether this is what a place's wet and dry notes show about one tide.
pub spec fn Evidence.is_shown_by(
  self,
  wet: [Moment],
  dry: [Moment],
  delay: Duration,
  tide: Tide,
  sea: Sea,
  site: Site,
) -> Bool {
  match self {
    :wet(waves) => wet.last() is some(last) and are_waves_of(waves, last, tide, sea, site)
    :dry_up_to(mm, waves) => wet.is_empty() and any time in dry {
      level_at(time - delay, tide, sea) == mm
        and are_waves_by(waves, time, tide, sea, site.arc)
        and every other in dry {
          if level_at(other - delay, tide, sea) is some(felt) {
            felt < mm or (felt == mm and other <= time)
          }
        }
    }
    :unknown => wet.is_empty() and every time in dry { level_at(time - delay, tide, sea) is none }
  }
}

// Returns the sea level that the place was feeling at this time, if the gauge shows it.
fn felt_level(time: Moment, delay: Duration, tide: Tide, sea: Sea) -> Int? {
  claim result == level_at(time - delay, tide, sea)

  earlier = time - delay
  level = try sea.levels.height_at(earlier)

  // The highest reading beside a gap may be on a slope, where the sea changes quickly.
  if tide.complete_peak() is some(peak)
      and (earlier - peak.time).abs() <= near_peak
      and peak.measured - level <= max_below_peak_mm {
    return peak.measured
  }

  if tide.high.span.has(earlier) { level } else { none }
}

fn weigh(sightings: Sightings?, delay: Duration, tide: Tide, sea: Sea, site: Site) -> Evidence {
  claim match sightings {
    some(noted) => result.is_shown_by(noted.wet, noted.dry, delay, tide, sea, site)
    none => result is :unknown
  }

  seen = sightings else return :unknown
  if seen.wet.last() is some(last) { return :wet(known_waves(last, tide, sea, site)) }

  // The note that shows the highest sea speaks for the tide, or the latest of a tie.
  felt = seen.dry.filter_map(time => felt_level(time, delay, tide, sea).map(mm => (mm, time)))
  (mm, time) = felt.max() else return :unknown
  so_far = Span { ..tide.high.span, end: min(tide.high.span.end, time + 1us) }
  :dry_up_to(mm, sea.highest_waves(so_far, site.arc, :certain))
}

fn weigh_tides(place: PlaceNotes, delay: Duration, sea: Sea, site: Site) -> List<Evidence> {
  claim result.size == sea.tides.size
  claim every i, shown in result {
    shown.is_shown_by(place.times(i, :wet), place.times(i, :dry), delay, sea.tides[i], sea, site)
  }

  List.filled_by(sea.tides.size, i => weigh(place.by_tide.get(i), delay, sea.tides[i], sea, site))
}

// The fully measured peaks of the floods in low waves, and of those with no record of the waves.
spec fn calm_floods(evidence: [Evidence], tides: [Tide], high_waves: Int) -> [Int] {
  range_list(0, evidence.size).filter_map(i => {
    if evidence[i] is :wet(some(mm)) and mm < high_waves {
      tides.get(i)?.complete_peak()?.measured
    } else {
      none
    }
  })
}

spec fn unrecorded_floods(evidence: [Evidence], tides: [Tide]) -> [Int] {
  range_list(0, evidence.size).filter_map(i => {
    if evidence[i] is :wet(none) { tides.get(i)?.complete_peak()?.measured } else { none }
  })
}

spec fn dry_levels(evidence: [Evidence]) -> [Int] {
  evidence.filter_map(shown => if shown is :dry_up_to(mm, _) { mm } else { none })
}

spec fn are_learned_from(
  found: Levels,
  evidence: [Evidence],
  tides: [Tide],
  high_waves: Int,
  surveyed: Int?,
) -> Bool {
  calm = calm_floods(evidence, tides, high_waves)
  wet = if calm.is_empty() { unrecorded_floods(evidence, tides) } else { calm }
  dry = dry_levels(evidence)
  match surveyed {
    some(level) => found.follow_survey(level, wet, dry)
    none => found.were_seen(wet, dry) and found.fit_best(wet, dry)
  }
}

// A flood in high waves, or one whose peak the gauge missed, doesn't show what level is enough.
// Wave records tend to fail in storms, so floods without one only count if none was in a calm.
fn learn_levels(evidence: [Evidence], tides: [Tide], high_waves: Int, surveyed: Int?) -> Levels {
  claim are_learned_from(result, evidence, tides, high_waves, surveyed)

  var calm = List<Int>(), unrecorded = List<Int>(), dry = List<Int>()
  for index, shown in evidence {
    invariant calm == calm_floods(evidence[..index], tides, high_waves)
    invariant unrecorded == unrecorded_floods(evidence[..index], tides)
    invariant dry == dry_levels(evidence[..index])

    match shown {
      :wet(waves) => {
        peak = tides[index].complete_peak() else continue
        if waves is none {
          unrecorded.push(peak.measured)
        } else if not are_high(waves, high_waves) {
          calm.push(peak.measured)
        }
      }
      :dry_up_to(mm, _) => dry.push(mm)
      :unknown => {}
    }
  }

  wet = if calm.is_empty() { unrecorded } else { calm }
  if surveyed is some(level) { levels.surveyed(level, wet, dry) } else { levels.fit(wet, dry) }
}

pub fn learn(place: PlaceNotes, sea: Sea, site: Site) -> Place {
  claim result.name == place.name and result.evidence.size == sea.tides.size
  claim result.site == site
  claim every i, shown in result.evidence {
    shown.is_shown_by(
      place.times(i, :wet),
      place.times(i, :dry),
      result.delay else 0s,
      sea.tides[i],
      sea,
      site,
    )
  }

  claim result.waves.size == sea.tides.size
  claim every i, tide in sea.tides {
    sea.has_highest_waves(tide.high.span, site.arc, :possible, result.waves[i])
  }

  claim if weigh_tides(place, result.delay else 0s, sea, site.open_all_round()) returns all_round {
    are_learned_from(result.levels, all_round, sea.tides, site.high_waves, site.floods_at)
  }

  claim if weigh_tides(place, result.delay else 0s, sea, site.open_all_round()) returns all_round {
    learn_levels(all_round, sea.tides, site.high_waves, none).floods_at == result.learned_level
  }

  claim result.levels.floods_at == (site.floods_at else result.learned_level)

  // A place counts as wet on just the tides with a wet note, and as dry only with a dry note.
  claim every index, shown in result.evidence {
    (shown is :wet(_)) == (place.by_tide.get(index) is some(noted) and not noted.wet.is_empty())
  }

  claim every index, shown in result.evidence {
    if shown is :dry_up_to(_, _) {
      place.by_tide.get(index) is some(noted) and not noted.dry.is_empty()
    }
  }

  // Rule 8 of NOTES.md. A place never counts as dry in a sea well above the one that a note saw.
  claim every i, shown in result.evidence {
    if shown is :dry_up_to(mm, _) {
      any time in place.times(i, :dry) {
        sea.levels.height_at(time - (result.delay else 0s)) is some(level) and mm <= level + 50
      }
    }
  }

  // With no dry note, there's no level at which the place is taken to stay dry.
  claim if result.levels.dry_at is some(mm) {
    any shown in result.evidence { shown is :dry_up_to(felt, _) and felt == mm }
  }

  // A gap teaches nothing: a learned level is a fully measured peak that was seen to flood the
  // place.
  claim if result.learned_level is some(level) {
    any i, tide in sea.tides {
      result.evidence[i] is :wet(_) and tide.complete_peak()?.measured == level
    }
  }

  // Nor is a gap in the wave record a calm. A flood's waves only count as low if they were being
  // recorded at high water, at its last wet note, and in between.
  claim every i, tide in sea.tides {
    if result.evidence[i] is :wet(some(mm)) and mm < site.high_waves {
      crest = tide.high.crest.time
      place.times(i, :wet).last() is some(last)
        and sea.waves.has_no_step_over(6h, min(crest, last), max(crest, last))
    }
  }

  // A delay is learned just if there's a flood whose peak was fully measured.
  claim (result.delay is not none) == has_measured_flood(place, sea.tides)
  claim if result.delay is some(learned) { learned >= 0s }

  // An arc may be drawn too narrow, so the delay and the levels go by waves from every direction.
  delay = learn_delay(place, sea, site.high_waves)
  all_round = weigh_tides(place, delay else 0s, sea, site.open_all_round())
  found = learn_levels(all_round, sea.tides, site.high_waves, site.floods_at)
  learned = if site.floods_at is none {
    found
  } else {
    learn_levels(all_round, sea.tides, site.high_waves, none)
  }

  spec open = all_round
  (evidence, waves) = if site.arc is none {
    (all_round, sea.tides.map(tide => tide.waves))
  } else {
    (
      weigh_tides(place, delay else 0s, sea, site),
      sea.tides.map(tide => sea.highest_waves(tide.high.span, site.arc, :possible)),
    )
  }

  prove every i, tide in sea.tides { evidence[i].differs_only_in_waves(open[i]) } by {
    an_arc_changes_only_waves(
      evidence[i],
      open[i],
      place.times(i, :wet),
      place.times(i, :dry),
      delay else 0s,
      tide,
      sea,
      site,
    )
  }

  Place {
    name: place.name,
    site,
    delay,
    levels: found,
    learned_level: learned.floods_at,
    evidence,
    waves,
  }
}

// However a place's arc is drawn, it has the delay and the levels that it would have with none.
pub proof fn an_arc_changes_no_level_or_delay(place: PlaceNotes, sea: Sea, site: Site) {
  claim if learn(place, sea, site) returns within
      and learn(place, sea, site.open_all_round()) returns open {
    within.delay == open.delay
      and within.levels == open.levels
      and within.learned_level == open.learned_level
  }
}

spec fn Evidence.differs_only_in_waves(self, other: Evidence) -> Bool {
  match self {
    :wet(_) => other is :wet(_)
    :dry_up_to(mm, _) => other is :dry_up_to(same, _) and same == mm
    :unknown => other is :unknown
  }
}

proof fn an_arc_changes_only_waves(
  within: Evidence,
  all_round: Evidence,
  wet: [Moment],
  dry: [Moment],
  delay: Duration,
  tide: Tide,
  sea: Sea,
  site: Site,
) {
  require within.is_shown_by(wet, dry, delay, tide, sea, site)
  require all_round.is_shown_by(wet, dry, delay, tide, sea, site.open_all_round())
  claim within.differs_only_in_waves(all_round)
}
