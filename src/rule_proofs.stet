// The steps that prove the promises in rules.stet. Nothing here is a promise of its own.
part of findings

// Proves every promise that `Findings.new` claims, from what's known of each place. The rest of
// this file states those facts, and derives them from the claims of `places.learn`.
proof fn rules_hold(found: Findings, sea: Sea, written: [Note]) {
  require found.tides == sea.tides
  require every k, place in found.places {
    every j in 0..k { not are_one_place(found.places[j].name, place.name) }
  }

  require every place in found.places { follows_notes(place, sea, written) }
  require every place in found.places { counts_waves_by_its_notes(place, sea, written) }
  require every place in found.places { has_a_note_for_dry_at(place) }
  require every i, of_tide in found.floods { are_floods_on(of_tide, i, found.places, sea.tides) }

  require every note in written {
    any place in found.places { are_one_place(note.place, place.name) }
  }

  require every note in written {
    notes.has_a_tide(note, sea.tides) or found.unmatched_notes.has(note)
  }

  claim found.needs_a_note_for_dry(written)
  claim found.keeps_every_wet_note(written)
  claim found.marks_just_noted_floods_as_seen(written)
  claim found.has_no_flood_twice()
  claim found.only_blames_high_waves(sea, written)
  claim found.only_counts_arrived_waves(sea, written)
  claim found.only_clears_a_measured_sea(sea)
  claim found.only_withstands_earlier_waves(sea, written)
  claim found.needs_a_direction_for_shelter(sea, written)
  claim every place in found.places { is_only_cleared_safely(place, sea, written) }

  prove every place in found.places { is_only_cleared_safely(place, sea, written) } by {
    clearing_is_safe(place, sea, written)
  }

  prove every i in 0..sea.tides.size {
    every flood in found.floods[i] {
      any place in found.places { flood.describes(place, sea.tides, i) }
    }
  }

  prove every i in 0..sea.tides.size {
    every place in found.places {
      if floods.has_flood(place, sea.tides, i) {
        any flood in found.floods[i] { flood.describes(place, sea.tides, i) }
      }
    }
  }

  prove every i, tide in sea.tides {
    every seen in found.floods[i] {
      every place in found.places {
        if seen.describes(place, sea.tides, i) and seen.is_seen and seen.cause.blames_waves() {
          found.repeats(seen, tide, place.site.arc, sea, written)
        }
      }
    }
  } by {
    a_flood_by_waves_repeats(found, place, seen, i, sea, written)
  }
}

// Whether these waves are as high as any that may have reached the place during the tide, and
// weren't from outside its arc if they're high.
spec fn are_waves_during(waves: Int?, tide: Tide, sea: Sea, site: Site) -> Bool {
  (every wave in sea.waves.points {
    if tide.high.span.has(wave.time) and not is_from_outside(wave, site.arc, sea) {
      reaches(waves, wave.mm)
    }
  })
    and if waves is some(mm) and mm >= site.high_waves {
      any wave in sea.waves.points {
        tide.high.span.has(wave.time) and wave.mm == mm and not is_from_outside(wave, site.arc, sea)
      }
    }
}

spec fn follows_notes(place: Place, sea: Sea, written: [Note]) -> Bool {
  site = place.site
  place.evidence.size == sea.tides.size and every i, tide in sea.tides {
    (place.evidence[i] is :wet(_)) == was_noted(:wet, place.name, tide, written)
      and are_waves_during(place.waves_during(i), tide, sea, site)
      and (if place.evidence[i] is :dry_up_to(_, _) { was_noted(:dry, place.name, tide, written) })
      and (if place.evidence[i] is :dry_up_to(_, some(mm)) and mm >= site.high_waves {
        was_dry_after(mm, place.name, site.arc, tide, sea, written)
      })
      and if place.evidence[i] is :wet(some(mm)) {
        (if mm >= site.high_waves { had_waves(mm, place.name, site.arc, tide, sea, written) })
          and had_arrived(mm, place.name, site.arc, tide, sea, written)
      }
  }
}

proof fn learning_follows_notes(filed: PlaceNotes, place: Place, sea: Sea, written: [Note]) {
  require filed.has_all(written, sea.tides) and filed.has_only(written, sea.tides)
  require place.name == filed.name and place.evidence.size == sea.tides.size
  require every i, tide in sea.tides {
    sea.has_highest_waves(tide.high.span, place.site.arc, :possible, place.waves_during(i))
  }

  require every i, shown in place.evidence {
    shown.is_shown_by(
      filed.times(i, :wet),
      filed.times(i, :dry),
      place.delay else 0s,
      sea.tides[i],
      sea,
      place.site,
    )
  }

  claim follows_notes(place, sea, written)

  prove every i, tide in sea.tides {
    (place.evidence[i] is :wet(_)) == was_noted(:wet, place.name, tide, written)
  }

  prove every i, tide in sea.tides {
    if place.evidence[i] is :dry_up_to(_, _) { was_noted(:dry, place.name, tide, written) }
  }

  prove every i, tide in sea.tides {
    are_waves_during(place.waves_during(i), tide, sea, place.site)
  }

  prove every i, tide in sea.tides {
    if place.evidence[i] is :dry_up_to(_, some(mm)) and mm >= place.site.high_waves {
      was_dry_after(mm, place.name, place.site.arc, tide, sea, written)
    }
  }

  prove every i, tide in sea.tides {
    if place.evidence[i] is :wet(some(mm)) and mm >= place.site.high_waves {
      had_waves(mm, place.name, place.site.arc, tide, sea, written)
    }
  }

  prove every i, tide in sea.tides {
    if place.evidence[i] is :wet(some(mm)) {
      had_arrived(mm, place.name, place.site.arc, tide, sea, written)
    }
  } by {
    if place.evidence[i] is :wet(some(mm)) and filed.times(i, :wet).last() is some(last) {
      prove any note in written {
        note.state is :wet and note.is_about(place.name, tide) and note.time == last
      }

      waves_had_arrived(mm, last, place.name, tide, sea, written, place.site)
    }
  }
}

proof fn waves_had_arrived(
  mm: Int,
  last: Moment,
  name: Str,
  tide: Tide,
  sea: Sea,
  written: [Note],
  site: Site,
) {
  require exposure.are_waves_of(mm, last, tide, sea, site)
  require any note in written {
    note.state is :wet and note.is_about(name, tide) and note.time == last
  }

  claim had_arrived(mm, name, site.arc, tide, sea, written)

  prove any wave in sea.waves.points {
    mm == (if is_from_outside(wave, site.arc, sea) { 0 } else { wave.mm })
      and every other in sea.waves.points { not (last <= other.time < wave.time) }
  }
}

proof fn a_flood_by_waves_repeats(
  found: Findings,
  place: Place,
  seen: Flood,
  index: Int,
  sea: Sea,
  written: [Note],
) {
  require found.tides == sea.tides and follows_notes(place, sea, written)
  require seen.describes(place, sea.tides, index) and seen.is_seen and seen.cause.blames_waves()
  require every k, of_tide in found.floods {
    if floods.has_flood(place, sea.tides, k) {
      any flood in of_tide { flood.place == place.name }
    }
  }

  claim found.repeats(seen, sea.tides[index], place.site.arc, sea, written)

  prove reaches(seen.waves, place.site.high_waves)
  prove every k, other in sea.tides {
    if was_exposed_to(seen.waves, place.site.arc, other, sea) {
      reaches(place.waves_during(k), seen.waves)
    }
  }
}

spec fn has_a_note_for_dry_at(place: Place) -> Bool {
  place.levels.dry_at is none or any shown in place.evidence { shown is :dry_up_to(_, _) }
}

proof fn clearing_is_safe(place: Place, sea: Sea, written: [Note]) {
  require follows_notes(place, sea, written) and has_a_note_for_dry_at(place)
  claim is_only_cleared_safely(place, sea, written)
}

spec fn counts_waves_by_its_notes(place: Place, sea: Sea, written: [Note]) -> Bool {
  opaque
  every i, tide in sea.tides {
    if place.evidence.get(i) is some(:wet(some(mm))) {
      every wave in sea.waves.points {
        every note in written {
          if note.state is :wet
              and note.is_about(place.name, tide)
              and wave.time <= note.time
              and tide.high.span.has(wave.time)
              and not is_from_outside(wave, place.site.arc, sea) {
            wave.mm <= mm
          }
        }
      }
    }
  }
}

proof fn learning_counts_waves(filed: PlaceNotes, place: Place, sea: Sea, written: [Note]) {
  require filed.has_all(written, sea.tides) and filed.is_in_order(sea.tides)
  require place.name == filed.name and place.evidence.size == sea.tides.size
  require every i, tide in sea.tides {
    if place.evidence[i] is :wet(waves) {
      filed.times(i, :wet).last() is some(last)
        and exposure.are_waves_of(waves, last, tide, sea, place.site)
    }
  }

  claim counts_waves_by_its_notes(place, sea, written)

  prove every i, tide in sea.tides {
    every note in written {
      if note.state is :wet and note.is_about(place.name, tide) {
        filed.times(i, :wet).last() is some(last) and note.time <= last
      }
    }
  }
}
