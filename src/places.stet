// Puts together all that's learned of one place from its notes and its row of the places file.
import ./delays { has_measured_flood, learn_delay }
import ./evidence { Evidence, are_shown_by, narrow_to_arc, weigh_tides }
import ./exposure { are_waves_of_tides, waves_of_tides }
import ./levels { Levels }
import ./notes { PlaceNotes }
import ./place_levels { are_learned_from, learn_levels }
import ./sea { Sea }
import ./sites { Site }

pub data Place {
  name: Text,
  site: Site,
  delay: Duration?,  // from the sea's peak to the middle of a flood here
  levels: Levels,
  learned_level: Int?,       // the flooding level that the notes alone give, whatever a survey says
  evidence: List<Evidence>,  // for each tide
  waves: List<Int?>,         // for each tide, the highest that may have reached the place
}

pub spec fn Place.waves_during(self, index: Int) -> Int? { try @waves.get(index) }

pub fn learn(filed: PlaceNotes, sea: Sea, site: Site) -> Place {
  claim result.name == filed.name and result.site == site
  claim are_shown_by(result.evidence, filed, result.delay else 0s, sea, site)
  claim are_waves_of_tides(result.waves, sea, site.arc)

  // A delay is learned just if there's a flood whose peak was fully measured.
  claim (result.delay is not none) == has_measured_flood(filed, sea.tides)
  claim if result.delay is some(learned) { learned >= 0s }

  claim if weigh_tides(filed, result.delay else 0s, sea, site.open_all_round()) returns all_round {
    are_learned_from(result.levels, all_round, sea.tides, site.high_waves, site.floods_at)
  }

  claim if weigh_tides(filed, result.delay else 0s, sea, site.open_all_round()) returns all_round {
    learn_levels(all_round, sea.tides, site.high_waves, none).floods_at == result.learned_level
  }

  claim result.levels.floods_at == (site.floods_at else result.learned_level)

  claim result.is_only_wet_or_dry_by_a_note(filed)
  claim result.is_never_dry_well_above_a_note(filed, sea)
  claim result.only_learns_levels_that_were_seen(sea)
  claim result.only_counts_recorded_calms(filed, sea)

  // An arc may be drawn too narrow, so the delay and the levels go by waves from every direction.
  delay = learn_delay(filed, sea, site.high_waves)
  all_round = weigh_tides(filed, delay else 0s, sea, site.open_all_round())
  by_notes_alone = learn_levels(all_round, sea.tides, site.high_waves, none)
  levels = if site.floods_at is none {
    by_notes_alone
  } else {
    learn_levels(all_round, sea.tides, site.high_waves, site.floods_at)
  }

  Place {
    name: filed.name,
    site,
    delay,
    levels,
    learned_level: by_notes_alone.floods_at,
    evidence: narrow_to_arc(all_round, filed, delay else 0s, sea, site),
    waves: waves_of_tides(sea, site.arc),
  }
}

// A place counts as wet on just the tides with a wet note, and as dry only with a dry note.
spec fn Place.is_only_wet_or_dry_by_a_note(self, filed: PlaceNotes) -> Bool {
  every i, shown in @evidence {
    (shown is :wet(_)) == (filed.by_tide.get(i) is some(noted) and not noted.wet.is_empty())
      and if shown is :dry_up_to(_, _) {
        filed.by_tide.get(i) is some(noted) and not noted.dry.is_empty()
      }
  }
}

// Rule 8 of NOTES.md. A place never counts as dry in a sea well above the one that a note saw.
spec fn Place.is_never_dry_well_above_a_note(self, filed: PlaceNotes, sea: Sea) -> Bool {
  every i, shown in @evidence {
    if shown is :dry_up_to(mm, _) {
      any time in filed.times(i, :dry) {
        sea.levels.height_at(time - (@delay else 0s)) is some(level) and mm <= level + 50
      }
    }
  }
}

// With no dry note, there's no level at which the place is taken to stay dry. And a gap teaches
// nothing: a learned level is a fully measured peak that was seen to flood the place.
spec fn Place.only_learns_levels_that_were_seen(self, sea: Sea) -> Bool {
  (if @levels.dry_at is some(mm) {
    any shown in @evidence { shown is :dry_up_to(felt, _) and felt == mm }
  })
    and if @learned_level is some(level) {
      any i, tide in sea.tides {
        @evidence.get(i) is some(:wet(_)) and tide.complete_peak()?.measured == level
      }
    }
}

// A gap in the wave record is no calm. A flood's waves only count as low if they were being
// recorded at high water, at its last wet note, and in between.
spec fn Place.only_counts_recorded_calms(self, filed: PlaceNotes, sea: Sea) -> Bool {
  every i, tide in sea.tides {
    if @evidence.get(i) is some(:wet(some(mm))) and mm < @site.high_waves {
      crest = tide.high.crest.time
      filed.times(i, :wet).last() is some(last)
        and sea.waves.has_no_step_over(6h, min(crest, last), max(crest, last))
    }
  }
}

// However a place's arc is drawn, it has the delay and the levels that it would have with none.
pub proof fn an_arc_changes_no_level_or_delay(filed: PlaceNotes, sea: Sea, site: Site) {
  claim if learn(filed, sea, site) returns within
      and learn(filed, sea, site.open_all_round()) returns open {
    within.delay == open.delay
      and within.levels == open.levels
      and within.learned_level == open.learned_level
  }
}
