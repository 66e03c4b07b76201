// What the whole analysis promises, in terms of the notes and the records. `Findings.new` claims
// each promise that's a spec function, and rule_proofs.stet has the steps of the proof.
//
// The rules are numbered as in NOTES.md. Other claims are beside the code that they're about: rule
// 1 in peaks.stet, 3 in sea.stet, 8's levels and 11 in places.stet, 12 in sites.stet, 13 in
// spikes.stet and 14 in handovers.stet. README.md says how much of each is proved.
part of findings

// These are the terms that the promises use.

spec fn was_noted(state: State, name: Str, tide: Tide, written: [Note]) -> Bool {
  any note in written { note.state == state and note.is_about(name, tide) }
}

// Whether a reading is known to have come from outside an arc. With no direction, it isn't.
spec fn is_from_outside(wave: Point, arc: Arc?, sea: Sea) -> Bool {
  arc is some(open) and sea.directions.get(wave.time) is some(from) and not open.has(from)
}

// Whether it's known to have come from inside, as every reading does where there's no arc.
spec fn is_from_inside(wave: Point, arc: Arc?, sea: Sea) -> Bool {
  open = arc else return true
  sea.directions.get(wave.time) is some(from) and open.has(from)
}

// Whether waves this high, and not from outside the arc, were recorded during the tide, or after it
// and by one of its wet notes.
spec fn had_waves(mm: Int, name: Str, arc: Arc?, tide: Tide, sea: Sea, written: [Note]) -> Bool {
  opaque
  span = tide.high.span
  any wave in sea.waves.points {
    wave.mm == mm
      and not is_from_outside(wave, arc, sea)
      and span.start <= wave.time
      and (wave.time < span.end or any note in written {
        note.state is :wet and note.is_about(name, tide) and wave.time <= note.time
      })
  }
}

// Whether waves this high had been recorded by the first reading at or after one of the wet notes.
spec fn had_arrived(mm: Int, name: Str, arc: Arc?, tide: Tide, sea: Sea, written: [Note]) -> Bool {
  opaque
  any note in written {
    note.state is :wet and note.is_about(name, tide) and any wave in sea.waves.points {
      mm == (if is_from_outside(wave, arc, sea) { 0 } else { wave.mm })
        and every other in sea.waves.points { not (note.time <= other.time < wave.time) }
    }
  }
}

// Whether the place was noted dry once waves at least this high, and from inside the arc, had been
// recorded during that tide.
spec fn was_dry_after(
  mm: Int?,
  name: Str,
  arc: Arc?,
  tide: Tide,
  sea: Sea,
  written: [Note],
) -> Bool {
  opaque
  any note in written {
    note.state is :dry and note.is_about(name, tide) and any wave in sea.waves.points {
      tide.high.span.has(wave.time)
        and wave.time <= note.time
        and reaches(wave.mm, mm)
        and is_from_inside(wave, arc, sea)
    }
  }
}

// Whether waves at least this high, and not from outside the arc, were recorded during the tide.
spec fn was_exposed_to(mm: Int?, arc: Arc?, tide: Tide, sea: Sea) -> Bool {
  any wave in sea.waves.points {
    tide.high.span.has(wave.time) and reaches(wave.mm, mm) and not is_from_outside(wave, arc, sea)
  }
}

// Whether a flood by waves is repeated on each tide that may be as bad and has no dry note, unless
// the place was seen dry after waves as high had come from inside its arc.
spec fn Findings.repeats(
  self,
  seen: Flood,
  tide: Tide,
  arc: Arc?,
  sea: Sea,
  written: [Note],
) -> Bool {
  opaque
  (any other in @tides {
    was_dry_after(seen.waves, seen.place, arc, other, sea, written)
  })
    or every k, other in @tides {
      if reaches(other.peak?.measured, tide.peak?.measured)
          and was_exposed_to(seen.waves, arc, other, sea)
          and not was_noted(:dry, seen.place, other, written) {
        any flood in @floods[k] { flood.place == seen.place }
      }
    }
}

// Whether `mm` is as high as each of the tide's waves that isn't known to have come from outside
// the arc. For a seen flood, that's only those that had come by a wet note.
spec fn counts_every_wave(
  flood: Flood,
  mm: Int,
  arc: Arc?,
  tide: Tide,
  sea: Sea,
  written: [Note],
) -> Bool {
  opaque
  every wave in sea.waves.points {
    had_come = not flood.is_seen or any note in written {
      note.state is :wet and note.is_about(flood.place, tide) and wave.time <= note.time
    }

    if tide.high.span.has(wave.time) and had_come and not is_from_outside(wave, arc, sea) {
      wave.mm <= mm
    }
  }
}

// These are the promises.

// Rule 2. A place only counts as dry on a tide if somebody noted it dry then. Otherwise, a sea that
// reached its flooding level is always a flood.
spec fn Findings.needs_a_note_for_dry(self, written: [Note]) -> Bool {
  every place in @places {
    every i, tide in @tides {
      if not was_noted(:dry, place.name, tide, written) {
        place.evidence.get(i) is some(:wet(_) | :unknown)
          and if reaches(tide.peak?.measured, place.levels.floods_at) {
            any flood in @floods[i] { flood.place == place.name }
          }
      }
    }
  }
}

// Rule 4. Each wet note is in a seen flood, or is set apart if no tide was predicted then.
spec fn Findings.keeps_every_wet_note(self, written: [Note]) -> Bool {
  every note in written {
    (notes.has_a_tide(note, @tides) or @unmatched_notes.has(note)) and every i, tide in @tides {
      if note.state is :wet and tide.notes_span.has(note.time) {
        any flood in @floods[i] { flood.is_seen and are_one_place(note.place, flood.place) }
      }
    }
  }
}

// Rule 4. A flood is marked as seen just if the place has a wet note on that tide.
spec fn Findings.marks_just_noted_floods_as_seen(self, written: [Note]) -> Bool {
  every i, tide in @tides {
    every flood in @floods[i] { flood.is_seen == was_noted(:wet, flood.place, tide, written) }
  }
}

// Rule 5. No place has two floods on one tide.
spec fn Findings.has_no_flood_twice(self) -> Bool {
  every of_tide in @floods {
    every k, flood in of_tide {
      every j in 0..k { not are_one_place(of_tide[j].place, flood.place) }
    }
  }
}

// Rule 5. Two floods are in the same episode just if flooding went on from one to the other, on
// successive tides.
pub proof fn episodes_follow_successive_floods(found: Findings, earlier: Int, later: Int) {
  require 0 <= earlier <= later < found.tides.size
  require not found.floods[earlier].is_empty() and not found.floods[later].is_empty()
  claim 1 <= found.episode_number(earlier) <= found.episode_number(later) <= found.episodes.size
  claim (found.episode_number(earlier) == found.episode_number(later))
    == every i in earlier + 1..=later {
      not found.floods[i].is_empty() and found.tides[i].high.follows_previous
    }
}

// Rules 6 and 10. Waves are only blamed if high ones were recorded, and not from outside the arc.
spec fn Findings.only_blames_high_waves(self, sea: Sea, written: [Note]) -> Bool {
  every i, tide in @tides {
    every flood in @floods[i] {
      if flood.cause is :waves | :maybe_waves {
        any place in @places {
          place.name == flood.place
            and flood.waves is some(mm)
            and mm >= place.site.high_waves
            and had_waves(mm, place.name, place.site.arc, tide, sea, written)
        }
      }
    }
  }
}

// Rule 6. Waves can't have caused a flood that was only seen before they came.
spec fn Findings.only_counts_arrived_waves(self, sea: Sea, written: [Note]) -> Bool {
  every i, tide in @tides {
    every flood in @floods[i] {
      if flood.is_seen and flood.waves is some(mm) {
        any place in @places {
          place.name == flood.place
            and had_arrived(mm, place.name, place.site.arc, tide, sea, written)
        }
      }
    }
  }
}

// Rules 6 and 7. These causes say that the sea wasn't enough, so the gauge has to have been working
// for the whole tide, and to have read below the place's flooding level all that time.
spec fn Findings.only_clears_a_measured_sea(self, sea: Sea) -> Bool {
  every i, tide in @tides {
    every flood in @floods[i] {
      if flood.cause is :waves | :maybe_waves | :unexplained | :no_wave_record {
        sea.levels.has_no_gap(tide.high.span.start + 1h, tide.high.span.end - 1h)
          and sea.levels.has_no_gap(tide.high.crest.time - 1h, tide.high.crest.time + 1h)
          and any place in @places {
            place.name == flood.place and every reading in sea.levels.points {
              if tide.high.span.has(reading.time) {
                not reaches(reading.mm, place.levels.floods_at)
              }
            }
          }
      }
    }
  }
}

// Rules 8 and 10. A flood by waves predicts others, unless a dry note came after waves as high.
spec fn Findings.only_withstands_earlier_waves(self, sea: Sea, written: [Note]) -> Bool {
  every i, tide in @tides {
    every seen in @floods[i] {
      if seen.is_seen and seen.cause is :waves | :maybe_waves {
        any place in @places {
          place.name == seen.place and @repeats(seen, tide, place.site.arc, sea, written)
        }
      }
    }
  }
}

// Rule 10. A flood's waves are never made lower by a reading's missing direction.
spec fn Findings.needs_a_direction_for_shelter(self, sea: Sea, written: [Note]) -> Bool {
  every i, tide in @tides {
    every flood in @floods[i] {
      if flood.waves is some(mm) {
        any place in @places {
          place.name == flood.place
            and counts_every_wave(flood, mm, place.site.arc, tide, sea, written)
        }
      }
    }
  }
}

// Rules 8 to 10. It takes a dry note to clear a place, whatever a survey says. If high waves may
// have reached it on that tide, it was noted dry after waves as high came from inside its arc.
spec fn is_only_cleared_safely(place: Place, sea: Sea, written: [Note]) -> Bool {
  opaque
  every i, tide in sea.tides {
    every flood_waves: Int? {
      if warnings.is_ruled_out(place, sea.tides, i, flood_waves) {
        (any other in sea.tides { was_noted(:dry, place.name, other, written) })
          and every wave in sea.waves.points {
            if tide.high.span.has(wave.time)
                and wave.mm >= place.site.high_waves
                and not is_from_outside(wave, place.site.arc, sea) {
              was_dry_after(wave.mm, place.name, place.site.arc, tide, sea, written)
            }
          }
      }
    }
  }
}
