// Puts together all that's learned of one place from its notes and its row of the places file.
import ./delays { has_measured_flood, learn_delay }
import ./evidence { Evidence, an_arc_changes_only_waves, weigh_tides }
import ./levels { Levels }
import ./notes { PlaceNotes }
import ./place_levels { are_learned_from, learn_levels }
import ./sea { Sea }
import ./sites { Site }

pub data Place {
  name: Text,
  site: Site,
  delay: Duration?,  // from the sea's peak to the middle of a flood here
  levels: Levels,
  learned_level: Int?,       // the flooding level that the notes alone give, whatever a survey says
  evidence: List<Evidence>,  // for each tide
  waves: List<Int?>,         // for each tide, the highest that may have reached the place
}

pub spec fn Place.waves_during(self, index: Int) -> Int? { try @waves.get(index) }

pub fn learn(place: PlaceNotes, sea: Sea, site: Site) -> Place {
  claim result.name == place.name and result.evidence.size == sea.tides.size
  claim result.site == site
  claim every i, shown in result.evidence {
    shown.is_shown_by(
      place.times(i, :wet),
      place.times(i, :dry),
      result.delay else 0s,
      sea.tides[i],
      sea,
      site,
    )
  }

  claim result.waves.size == sea.tides.size
  claim every i, tide in sea.tides {
    sea.has_highest_waves(tide.high.span, site.arc, :possible, result.waves[i])
  }

  claim if weigh_tides(place, result.delay else 0s, sea, site.open_all_round()) returns all_round {
    are_learned_from(result.levels, all_round, sea.tides, site.high_waves, site.floods_at)
  }

  claim if weigh_tides(place, result.delay else 0s, sea, site.open_all_round()) returns all_round {
    learn_levels(all_round, sea.tides, site.high_waves, none).floods_at == result.learned_level
  }

  claim result.levels.floods_at == (site.floods_at else result.learned_level)

  // A place counts as wet on just the tides with a wet note, and as dry only with a dry note.
  claim every index, shown in result.evidence {
    (shown is :wet(_)) == (place.by_tide.get(index) is some(noted) and not noted.wet.is_empty())
  }

  claim every index, shown in result.evidence {
    if shown is :dry_up_to(_, _) {
      place.by_tide.get(index) is some(noted) and not noted.dry.is_empty()
    }
  }

  // Rule 8 of NOTES.md. A place never counts as dry in a sea well above the one that a note saw.
  claim every i, shown in result.evidence {
    if shown is :dry_up_to(mm, _) {
      any time in place.times(i, :dry) {
        sea.levels.height_at(time - (result.delay else 0s)) is some(level) and mm <= level + 50
      }
    }
  }

  // With no dry note, there's no level at which the place is taken to stay dry.
  claim if result.levels.dry_at is some(mm) {
    any shown in result.evidence { shown is :dry_up_to(felt, _) and felt == mm }
  }

  // A gap teaches nothing: a learned level is a fully measured peak that was seen to flood the
  // place.
  claim if result.learned_level is some(level) {
    any i, tide in sea.tides {
      result.evidence[i] is :wet(_) and tide.complete_peak()?.measured == level
    }
  }

  // Nor is a gap in the wave record a calm. A flood's waves only count as low if they were being
  // recorded at high water, at its last wet note, and in between.
  claim every i, tide in sea.tides {
    if result.evidence[i] is :wet(some(mm)) and mm < site.high_waves {
      crest = tide.high.crest.time
      place.times(i, :wet).last() is some(last)
        and sea.waves.has_no_step_over(6h, min(crest, last), max(crest, last))
    }
  }

  // A delay is learned just if there's a flood whose peak was fully measured.
  claim (result.delay is not none) == has_measured_flood(place, sea.tides)
  claim if result.delay is some(learned) { learned >= 0s }

  // An arc may be drawn too narrow, so the delay and the levels go by waves from every direction.
  delay = learn_delay(place, sea, site.high_waves)
  all_round = weigh_tides(place, delay else 0s, sea, site.open_all_round())
  found = learn_levels(all_round, sea.tides, site.high_waves, site.floods_at)
  learned = if site.floods_at is none {
    found
  } else {
    learn_levels(all_round, sea.tides, site.high_waves, none)
  }

  spec open = all_round
  (evidence, waves) = if site.arc is none {
    (all_round, sea.tides.map(tide => tide.waves))
  } else {
    (
      weigh_tides(place, delay else 0s, sea, site),
      sea.tides.map(tide => sea.highest_waves(tide.high.span, site.arc, :possible)),
    )
  }

  prove every i, tide in sea.tides { evidence[i].differs_only_in_waves(open[i]) } by {
    an_arc_changes_only_waves(
      evidence[i],
      open[i],
      place.times(i, :wet),
      place.times(i, :dry),
      delay else 0s,
      tide,
      sea,
      site,
    )
  }

  Place {
    name: place.name,
    site,
    delay,
    levels: found,
    learned_level: learned.floods_at,
    evidence,
    waves,
  }
}

// However a place's arc is drawn, it has the delay and the levels that it would have with none.
pub proof fn an_arc_changes_no_level_or_delay(place: PlaceNotes, sea: Sea, site: Site) {
  claim if learn(place, sea, site) returns within
      and learn(place, sea, site.open_all_round()) returns open {
    within.delay == open.delay
      and within.levels == open.levels
      and within.learned_level == open.learned_level
  }
}
