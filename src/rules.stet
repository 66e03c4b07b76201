// The harms that NOTES.md rules out, in terms of the notes and the records. `Findings.new` claims
// those that are spec functions. Rules 1, 3 and 14 are proved in peaks.stet, sea.stet and
// handovers.stet, and the part of rule 8 about levels in places.stet.
part of findings

spec fn was_noted(state: State, name: Str, tide: Tide, written: [Note]) -> Bool {
  any note in written { note.state == state and note.is_about(name, tide) }
}

// Whether a reading is known to have come from outside an arc. With no direction, it isn't.
spec fn is_from_outside(wave: Point, arc: Arc?, sea: Sea) -> Bool {
  arc is some(open) and sea.directions.get(wave.time) is some(from) and not open.has(from)
}

// Whether it's known to have come from inside, as every reading does where there's no arc.
spec fn is_from_inside(wave: Point, arc: Arc?, sea: Sea) -> Bool {
  open = arc else return true
  sea.directions.get(wave.time) is some(from) and open.has(from)
}

// Whether waves this high, and not from outside the arc, were recorded during the tide, or after it
// and by one of its wet notes.
spec fn had_waves(mm: Int, name: Str, arc: Arc?, tide: Tide, sea: Sea, written: [Note]) -> Bool {
  opaque
  span = tide.high.span
  any wave in sea.waves.points {
    wave.mm == mm
      and not is_from_outside(wave, arc, sea)
      and span.start <= wave.time
      and (wave.time < span.end or any note in written {
        note.state is :wet and note.is_about(name, tide) and wave.time <= note.time
      })
  }
}

// Whether waves this high had been recorded by the first reading at or after one of the wet notes.
spec fn had_arrived(mm: Int, name: Str, arc: Arc?, tide: Tide, sea: Sea, written: [Note]) -> Bool {
  opaque
  any note in written {
    note.state is :wet and note.is_about(name, tide) and any wave in sea.waves.points {
      mm == (if is_from_outside(wave, arc, sea) { 0 } else { wave.mm })
        and every other in sea.waves.points { not (note.time <= other.time < wave.time) }
    }
  }
}

// Whether the place was noted dry once waves at least this high, and from inside the arc, had been
// recorded during that tide.
spec fn was_dry_after(
  mm: Int?,
  name: Str,
  arc: Arc?,
  tide: Tide,
  sea: Sea,
  written: [Note],
) -> Bool {
  opaque
  any note in written {
    note.state is :dry and note.is_about(name, tide) and any wave in sea.waves.points {
      tide.high.span.has(wave.time)
        and wave.time <= note.time
        and reaches(wave.mm, mm)
        and is_from_inside(wave, arc, sea)
    }
  }
}

// Whether waves at least this high, and not from outside the arc, were recorded during the tide.
spec fn was_exposed_to(mm: Int?, arc: Arc?, tide: Tide, sea: Sea) -> Bool {
  any wave in sea.waves.points {
    tide.high.span.has(wave.time) and reaches(wave.mm, mm) and not is_from_outside(wave, arc, sea)
  }
}

// Rule 2. A place only counts as dry on a tide if somebody noted it dry then. Otherwise, a sea that
// reached its flooding level is always a flood.
spec fn Findings.needs_a_note_for_dry(self, written: [Note]) -> Bool {
  every place in @places {
    every i, tide in @tides {
      if not was_noted(:dry, place.name, tide, written) {
        place.evidence.get(i) is some(:wet(_) | :unknown)
          and if reaches(tide.peak?.measured, place.levels.floods_at) {
            any flood in @floods[i] { flood.place == place.name }
          }
      }
    }
  }
}

// Rule 4. Each wet note is in a seen flood, or is set apart if no tide was predicted then.
spec fn Findings.keeps_every_wet_note(self, written: [Note]) -> Bool {
  every note in written {
    (notes.has_a_tide(note, @tides) or @unmatched_notes.has(note)) and every i, tide in @tides {
      if note.state is :wet and tide.notes_span.has(note.time) {
        any flood in @floods[i] { flood.is_seen and are_one_place(note.place, flood.place) }
      }
    }
  }
}

// Rule 4. A flood is marked as seen just if the place has a wet note on that tide.
spec fn Findings.marks_just_noted_floods_as_seen(self, written: [Note]) -> Bool {
  every i, tide in @tides {
    every flood in @floods[i] { flood.is_seen == was_noted(:wet, flood.place, tide, written) }
  }
}

// Rule 5. No place has two floods on one tide.
spec fn Findings.has_no_flood_twice(self) -> Bool {
  every of_tide in @floods {
    every k, flood in of_tide {
      every j in 0..k { not are_one_place(of_tide[j].place, flood.place) }
    }
  }
}

// Rule 5. Two floods are in the same episode just if flooding went on from one to the other, on
// successive tides.
pub proof fn episodes_follow_successive_floods(found: Findings, earlier: Int, later: Int) {
  require 0 <= earlier <= later < found.tides.size
  require not found.floods[earlier].is_empty() and not found.floods[later].is_empty()
  claim 1 <= found.episode_number(earlier) <= found.episode_number(later) <= found.episodes.size
  claim (found.episode_number(earlier) == found.episode_number(later))
    == every i in earlier + 1..=later {
      not found.floods[i].is_empty() and found.tides[i].high.follows_previous
    }
}

// Rules 6 and 10. Waves are only blamed if high ones were recorded, and not from outside the arc.
spec fn Findings.only_blames_high_waves(self, sea: Sea, written: [Note]) -> Bool {
  every i, tide in @tides {
    every flood in @floods[i] {
      if flood.cause is :waves | :maybe_waves {
        any place in @places {
          place.name == flood.place
            and flood.waves is some(mm)
            and mm >= place.site.high_waves
            and had_waves(mm, place.name, place.site.arc, tide, sea, written)
        }
      }
    }
  }
}

// Rule 6. Waves can't have caused a flood that was only seen before they came.
spec fn Findings.only_counts_arrived_waves(self, sea: Sea, written: [Note]) -> Bool {
  every i, tide in @tides {
    every flood in @floods[i] {
      if flood.is_seen and flood.waves is some(mm) {
        any place in @places {
          place.name == flood.place
            and had_arrived(mm, place.name, place.site.arc, tide, sea, written)
        }
      }
    }
  }
}

// Rules 6 and 7. These causes say that the sea wasn't enough, so the gauge has to have been working
// for the whole tide, and to have read below the place's flooding level all that time.
spec fn Findings.only_clears_a_measured_sea(self, sea: Sea) -> Bool {
  every i, tide in @tides {
    every flood in @floods[i] {
      if flood.cause is :waves | :maybe_waves | :unexplained | :no_wave_record {
        sea.levels.has_no_gap(tide.high.span.start + 1h, tide.high.span.end - 1h)
          and sea.levels.has_no_gap(tide.high.crest.time - 1h, tide.high.crest.time + 1h)
          and any place in @places {
            place.name == flood.place and every reading in sea.levels.points {
              if tide.high.span.has(reading.time) {
                not reaches(reading.mm, place.levels.floods_at)
              }
            }
          }
      }
    }
  }
}

// Whether a flood by waves is repeated on each tide that may be as bad and has no dry note, unless
// the place was seen dry after waves as high had come from inside its arc.
spec fn Findings.repeats(
  self,
  seen: Flood,
  tide: Tide,
  arc: Arc?,
  sea: Sea,
  written: [Note],
) -> Bool {
  opaque
  (any other in @tides {
    was_dry_after(seen.waves, seen.place, arc, other, sea, written)
  })
    or every k, other in @tides {
      if reaches(other.peak?.measured, tide.peak?.measured)
          and was_exposed_to(seen.waves, arc, other, sea)
          and not was_noted(:dry, seen.place, other, written) {
        any flood in @floods[k] { flood.place == seen.place }
      }
    }
}

// Rules 8 and 10. A flood by waves predicts others, unless a dry note came after waves as high.
spec fn Findings.only_withstands_earlier_waves(self, sea: Sea, written: [Note]) -> Bool {
  every i, tide in @tides {
    every seen in @floods[i] {
      if seen.is_seen and seen.cause is :waves | :maybe_waves {
        any place in @places {
          place.name == seen.place and @repeats(seen, tide, place.site.arc, sea, written)
        }
      }
    }
  }
}

// Whether `mm` is as high as each of the tide's waves that isn't known to have come from outside
// the arc. For a seen flood, that's only those that had come by a wet note.
spec fn counts_every_wave(
  flood: Flood,
  mm: Int,
  arc: Arc?,
  tide: Tide,
  sea: Sea,
  written: [Note],
) -> Bool {
  opaque
  every wave in sea.waves.points {
    had_come = not flood.is_seen or any note in written {
      note.state is :wet and note.is_about(flood.place, tide) and wave.time <= note.time
    }

    if tide.high.span.has(wave.time) and had_come and not is_from_outside(wave, arc, sea) {
      wave.mm <= mm
    }
  }
}

// Rule 10. A flood's waves are never made lower by a reading's missing direction.
spec fn Findings.needs_a_direction_for_shelter(self, sea: Sea, written: [Note]) -> Bool {
  every i, tide in @tides {
    every flood in @floods[i] {
      if flood.waves is some(mm) {
        any place in @places {
          place.name == flood.place
            and counts_every_wave(flood, mm, place.site.arc, tide, sea, written)
        }
      }
    }
  }
}

// Rules 8 to 10. It takes a dry note to clear a place, whatever a survey says. If high waves may
// have reached it on that tide, it was noted dry after waves as high came from inside its arc.
spec fn is_only_cleared_safely(place: Place, sea: Sea, written: [Note]) -> Bool {
  opaque
  every i, tide in sea.tides {
    every flood_waves: Int? {
      if warnings.is_ruled_out(place, sea.tides, i, flood_waves) {
        (any other in sea.tides { was_noted(:dry, place.name, other, written) })
          and every wave in sea.waves.points {
            if tide.high.span.has(wave.time)
                and wave.mm >= place.site.high_waves
                and not is_from_outside(wave, place.site.arc, sea) {
              was_dry_after(wave.mm, place.name, place.site.arc, tide, sea, written)
            }
          }
      }
    }
  }
}

// The rest of this file is only for the proof.

// Whether these waves are as high as any that may have reached the place during the tide, and
// weren't from outside its arc if they're high.
spec fn are_waves_during(waves: Int?, tide: Tide, sea: Sea, site: Site) -> Bool {
  (every wave in sea.waves.points {
    if tide.high.span.has(wave.time) and not is_from_outside(wave, site.arc, sea) {
      reaches(waves, wave.mm)
    }
  })
    and if waves is some(mm) and mm >= site.high_waves {
      any wave in sea.waves.points {
        tide.high.span.has(wave.time) and wave.mm == mm and not is_from_outside(wave, site.arc, sea)
      }
    }
}

spec fn follows_notes(place: Place, sea: Sea, written: [Note]) -> Bool {
  site = place.site
  place.evidence.size == sea.tides.size and every i, tide in sea.tides {
    (place.evidence[i] is :wet(_)) == was_noted(:wet, place.name, tide, written)
      and are_waves_during(place.waves_during(i), tide, sea, site)
      and (if place.evidence[i] is :dry_up_to(_, _) { was_noted(:dry, place.name, tide, written) })
      and (if place.evidence[i] is :dry_up_to(_, some(mm)) and mm >= site.high_waves {
        was_dry_after(mm, place.name, site.arc, tide, sea, written)
      })
      and if place.evidence[i] is :wet(some(mm)) {
        (if mm >= site.high_waves { had_waves(mm, place.name, site.arc, tide, sea, written) })
          and had_arrived(mm, place.name, site.arc, tide, sea, written)
      }
  }
}

proof fn learning_follows_notes(filed: PlaceNotes, place: Place, sea: Sea, written: [Note]) {
  require filed.has_all(written, sea.tides) and filed.has_only(written, sea.tides)
  require place.name == filed.name and place.evidence.size == sea.tides.size
  require every i, tide in sea.tides {
    sea.has_highest_waves(tide.high.span, place.site.arc, :possible, place.waves_during(i))
  }

  require every i, shown in place.evidence {
    shown.is_shown_by(
      filed.times(i, :wet),
      filed.times(i, :dry),
      place.delay else 0s,
      sea.tides[i],
      sea,
      place.site,
    )
  }

  claim follows_notes(place, sea, written)

  prove every i, tide in sea.tides {
    (place.evidence[i] is :wet(_)) == was_noted(:wet, place.name, tide, written)
  }

  prove every i, tide in sea.tides {
    if place.evidence[i] is :dry_up_to(_, _) { was_noted(:dry, place.name, tide, written) }
  }

  prove every i, tide in sea.tides {
    are_waves_during(place.waves_during(i), tide, sea, place.site)
  }

  prove every i, tide in sea.tides {
    if place.evidence[i] is :dry_up_to(_, some(mm)) and mm >= place.site.high_waves {
      was_dry_after(mm, place.name, place.site.arc, tide, sea, written)
    }
  }

  prove every i, tide in sea.tides {
    if place.evidence[i] is :wet(some(mm)) and mm >= place.site.high_waves {
      had_waves(mm, place.name, place.site.arc, tide, sea, written)
    }
  }

  prove every i, tide in sea.tides {
    if place.evidence[i] is :wet(some(mm)) {
      had_arrived(mm, place.name, place.site.arc, tide, sea, written)
    }
  } by {
    if place.evidence[i] is :wet(some(mm)) and filed.times(i, :wet).last() is some(last) {
      prove any note in written {
        note.state is :wet and note.is_about(place.name, tide) and note.time == last
      }

      waves_had_arrived(mm, last, place.name, tide, sea, written, place.site)
    }
  }
}

proof fn waves_had_arrived(
  mm: Int,
  last: Moment,
  name: Str,
  tide: Tide,
  sea: Sea,
  written: [Note],
  site: Site,
) {
  require exposure.are_waves_of(mm, last, tide, sea, site)
  require any note in written {
    note.state is :wet and note.is_about(name, tide) and note.time == last
  }

  claim had_arrived(mm, name, site.arc, tide, sea, written)

  prove any wave in sea.waves.points {
    mm == (if is_from_outside(wave, site.arc, sea) { 0 } else { wave.mm })
      and every other in sea.waves.points { not (last <= other.time < wave.time) }
  }
}

proof fn rules_hold(found: Findings, sea: Sea, written: [Note]) {
  require found.tides == sea.tides
  require every k, place in found.places {
    every j in 0..k { not are_one_place(found.places[j].name, place.name) }
  }

  require every place in found.places { follows_notes(place, sea, written) }
  require every i, of_tide in found.floods { are_floods_on(of_tide, i, found.places, sea.tides) }

  require every note in written {
    any place in found.places { are_one_place(note.place, place.name) }
  }

  require every note in written {
    notes.has_a_tide(note, sea.tides) or found.unmatched_notes.has(note)
  }

  claim found.needs_a_note_for_dry(written)
  claim found.keeps_every_wet_note(written)
  claim found.marks_just_noted_floods_as_seen(written)
  claim found.has_no_flood_twice()
  claim found.only_blames_high_waves(sea, written)
  claim found.only_counts_arrived_waves(sea, written)
  claim found.only_clears_a_measured_sea(sea)
  claim found.only_withstands_earlier_waves(sea, written)

  prove every i in 0..sea.tides.size {
    every flood in found.floods[i] {
      any place in found.places { flood.describes(place, sea.tides, i) }
    }
  }

  prove every i in 0..sea.tides.size {
    every place in found.places {
      if floods.has_flood(place, sea.tides, i) {
        any flood in found.floods[i] { flood.describes(place, sea.tides, i) }
      }
    }
  }

  prove every i, tide in sea.tides {
    every seen in found.floods[i] {
      every place in found.places {
        if seen.describes(place, sea.tides, i) and seen.is_seen and seen.cause.blames_waves() {
          found.repeats(seen, tide, place.site.arc, sea, written)
        }
      }
    }
  } by {
    a_flood_by_waves_repeats(found, place, seen, i, sea, written)
  }
}

proof fn a_flood_by_waves_repeats(
  found: Findings,
  place: Place,
  seen: Flood,
  index: Int,
  sea: Sea,
  written: [Note],
) {
  require found.tides == sea.tides and follows_notes(place, sea, written)
  require seen.describes(place, sea.tides, index) and seen.is_seen and seen.cause.blames_waves()
  require every k, of_tide in found.floods {
    if floods.has_flood(place, sea.tides, k) {
      any flood in of_tide { flood.place == place.name }
    }
  }

  claim found.repeats(seen, sea.tides[index], place.site.arc, sea, written)

  prove reaches(seen.waves, place.site.high_waves)
  prove every k, other in sea.tides {
    if was_exposed_to(seen.waves, place.site.arc, other, sea) {
      reaches(place.waves_during(k), seen.waves)
    }
  }
}

proof fn clearing_is_safe(place: Place, sea: Sea, written: [Note]) {
  require follows_notes(place, sea, written)
  require if place.levels.dry_at is not none {
    any shown in place.evidence { shown is :dry_up_to(_, _) }
  }

  claim is_only_cleared_safely(place, sea, written)
}

spec fn counts_waves_by_its_notes(place: Place, sea: Sea, written: [Note]) -> Bool {
  opaque
  every i, tide in sea.tides {
    if place.evidence.get(i) is some(:wet(some(mm))) {
      every wave in sea.waves.points {
        every note in written {
          if note.state is :wet
              and note.is_about(place.name, tide)
              and wave.time <= note.time
              and tide.high.span.has(wave.time)
              and not is_from_outside(wave, place.site.arc, sea) {
            wave.mm <= mm
          }
        }
      }
    }
  }
}

proof fn learning_counts_waves(filed: PlaceNotes, place: Place, sea: Sea, written: [Note]) {
  require filed.has_all(written, sea.tides) and filed.is_in_order(sea.tides)
  require place.name == filed.name and place.evidence.size == sea.tides.size
  require every i, tide in sea.tides {
    if place.evidence[i] is :wet(waves) {
      filed.times(i, :wet).last() is some(last)
        and exposure.are_waves_of(waves, last, tide, sea, place.site)
    }
  }

  claim counts_waves_by_its_notes(place, sea, written)

  prove every i, tide in sea.tides {
    every note in written {
      if note.state is :wet and note.is_about(place.name, tide) {
        filed.times(i, :wet).last() is some(last) and note.time <= last
      }
    }
  }
}

proof fn no_doubt_shelters(found: Findings, sea: Sea, written: [Note]) {
  require found.tides == sea.tides
  require every place in found.places {
    follows_notes(place, sea, written) and counts_waves_by_its_notes(place, sea, written)
  }

  require every i, of_tide in found.floods { are_floods_on(of_tide, i, found.places, sea.tides) }
  claim found.needs_a_direction_for_shelter(sea, written)

  prove every i in 0..sea.tides.size {
    every flood in found.floods[i] {
      any place in found.places { flood.describes(place, sea.tides, i) }
    }
  }
}

proof fn skip_quiet_tides(found: Findings, start: Int, end: Int) {
  require 0 <= start <= end <= found.tides.size
  require every episode in found.episodes { episode.last < start or end <= episode.first }
  claim found.entries_before(end) == found.entries_before(start)

  if start < end {
    skip_quiet_tides(found, start, end - 1)
    prove not steps_of(found.tides, found.floods)[end - 1].has_flood
  }
}
