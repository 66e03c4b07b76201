// Picks out the tides that can teach a place's levels, and hands them to levels.stet.
import ./evidence { Evidence }
import ./levels { Levels }
import ./sea { Tide }
import ./sites { are_high }

// The fully measured peaks of the floods in low waves, and of those with no record of the waves.
spec fn calm_floods(evidence: [Evidence], tides: [Tide], high_waves: Int) -> [Int] {
  range_list(0, evidence.size).filter_map(i => {
    if evidence[i] is :wet(some(mm)) and mm < high_waves {
      tides.get(i)?.complete_peak()?.measured
    } else {
      none
    }
  })
}

spec fn unrecorded_floods(evidence: [Evidence], tides: [Tide]) -> [Int] {
  range_list(0, evidence.size).filter_map(i => {
    if evidence[i] is :wet(none) { tides.get(i)?.complete_peak()?.measured } else { none }
  })
}

spec fn dry_levels(evidence: [Evidence]) -> [Int] {
  evidence.filter_map(shown => if shown is :dry_up_to(mm, _) { mm } else { none })
}

pub spec fn are_learned_from(
  found: Levels,
  evidence: [Evidence],
  tides: [Tide],
  high_waves: Int,
  surveyed: Int?,
) -> Bool {
  calm = calm_floods(evidence, tides, high_waves)
  wet = if calm.is_empty() { unrecorded_floods(evidence, tides) } else { calm }
  dry = dry_levels(evidence)
  match surveyed {
    some(level) => found.follow_survey(level, wet, dry)
    none => found.were_seen(wet, dry) and found.fit_best(wet, dry)
  }
}

// A flood in high waves, or one whose peak the gauge missed, doesn't show what level is enough.
// Wave records tend to fail in storms, so floods without one only count if none was in a calm.
pub fn learn_levels(
  evidence: [Evidence],
  tides: [Tide],
  high_waves: Int,
  surveyed: Int?,
) -> Levels {
  claim are_learned_from(result, evidence, tides, high_waves, surveyed)

  var calm = List<Int>(), unrecorded = List<Int>(), dry = List<Int>()
  for index, shown in evidence {
    invariant calm == calm_floods(evidence[..index], tides, high_waves)
    invariant unrecorded == unrecorded_floods(evidence[..index], tides)
    invariant dry == dry_levels(evidence[..index])

    match shown {
      :wet(waves) => {
        peak = tides[index].complete_peak() else continue
        if waves is none {
          unrecorded.push(peak.measured)
        } else if not are_high(waves, high_waves) {
          calm.push(peak.measured)
        }
      }
      :dry_up_to(mm, _) => dry.push(mm)
      :unknown => {}
    }
  }

  wet = if calm.is_empty() { unrecorded } else { calm }
  if surveyed is some(level) { levels.surveyed(level, wet, dry) } else { levels.fit(wet, dry) }
}
