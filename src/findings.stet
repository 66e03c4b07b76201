// Joins the sea's record and the notes.
part rules, rule_proofs

import ./arcs { Arc }
import ./causes { reaches }
import ./episodes { Episode, Step }
import ./exposure
import ./floods { Flood }
import ./gauge { ZeroChange }
import ./notes { Note, PlaceNotes, State, are_one_place }
import ./places { Place }
import ./sea { Sea, Tide }
import ./series { Point }
import ./sites { Site, Sites }
import ./warnings { Side, Warning }

pub type Findings {
  pub readonly tides: List<Tide>,
  pub readonly floods: List<List<Flood>>,  // for each tide, in the order of the places
  pub readonly episodes: List<Episode>,
  pub readonly places: List<Place>,
  pub readonly unmatched_notes: List<Note>,
  pub readonly zero_changes: List<ZeroChange>,
  pub readonly sites: Sites,
}
  claim @floods.size == @tides.size
  claim episodes.are_in_order(@episodes, steps_of(@tides, @floods))
  claim episodes.hold_every_flood(@episodes, steps_of(@tides, @floods))
  claim episodes.are_whole_runs(@episodes, steps_of(@tides, @floods))

spec fn steps_of(tides: [Tide], by_tide: [List<Flood>]) -> [Step] {
  range_list(0, min(tides.size, by_tide.size)).map(i => {
    Step { has_flood: by_tide[i].size > 0, follows_previous: tides[i].high.follows_previous }
  })
}

// Whether these are the floods of one tide: one for each place that flooded, in the places' order.
spec fn are_floods_on(found: [Flood], index: Int, learned: [Place], tides: [Tide]) -> Bool {
  flooded = learned.filter(place => floods.has_flood(place, tides, index))
  found.size == flooded.size
    and every k, place in flooded { found[k].describes(place, tides, index) }
}

fn floods_by_tide(learned: [Place], tides: [Tide]) -> List<List<Flood>> {
  proved require every place in learned {
    place.evidence.size == tides.size and place.waves.size == tides.size
  }

  claim result.size == tides.size
  claim every i, found in result { are_floods_on(found, i, learned, tides) }

  var by_tide = List.filled(tides.size, List<Flood>())
  for at, place in learned {
    invariant every i, found in by_tide { are_floods_on(found, i, learned[..at], tides) }

    for index, flood in floods.floods_of(place, tides) {
      if flood is some(found) { by_tide[index].push(found) }
    }
  }

  by_tide
}

pub fn Findings.new(sea: Sea, written: [Note], sites: Sites) -> Findings {
  claim result.tides == sea.tides and result.zero_changes == sea.zero_changes
  claim result.sites == sites
  claim if notes.sort_notes(written, sea.tides, sites.names()) returns sorted {
    result.unmatched_notes == sorted.unmatched
      and result.places.size == sorted.places.size
      and every k, place in sorted.places {
        result.places[k] == places.learn(place, sea, sites.of(place.name))
      }
  }

  claim every i, found in result.floods { are_floods_on(found, i, result.places, sea.tides) }

  claim every place in result.places { place.site == sites.of(place.name) }
  claim result.needs_a_note_for_dry(written)
  claim result.keeps_every_wet_note(written)
  claim result.marks_just_noted_floods_as_seen(written)
  claim result.has_no_flood_twice()
  claim result.only_blames_high_waves(sea, written)
  claim result.only_counts_arrived_waves(sea, written)
  claim result.only_clears_a_measured_sea(sea)
  claim result.only_withstands_earlier_waves(sea, written)
  claim result.needs_a_direction_for_shelter(sea, written)
  claim every place in result.places { is_only_cleared_safely(place, sea, written) }

  sorted = notes.sort_notes(written, sea.tides, sites.names())
  learned = sorted.places.map(place => places.learn(place, sea, sites.of(place.name)))

  prove every k, place in learned { follows_notes(place, sea, written) } by {
    learning_follows_notes(sorted.places[k], place, sea, written)
  }

  prove every k, place in learned { counts_waves_by_its_notes(place, sea, written) } by {
    learning_counts_waves(sorted.places[k], place, sea, written)
  }

  by_tide = floods_by_tide(learned, sea.tides)
  steps = List.filled_by(sea.tides.size, i => {
    Step {
      has_flood: not by_tide[i].is_empty(),
      follows_previous: sea.tides[i].high.follows_previous,
    }
  })

  found = Findings {
    tides: sea.tides,
    floods: by_tide,
    episodes: episodes.group(steps),
    places: learned,
    unmatched_notes: sorted.unmatched,
    zero_changes: sea.zero_changes,
    sites,
  }

  proof rules_hold(found, sea, written)
  found
}

pub fn Findings.warning(self, episode: Episode, side: Side) -> Warning? {
  warnings.beside(episode, side, @tides, @places, @floods)
}

// One flood at one place, as it's reported.
pub data Entry { episode_number: Int, tide: Tide, flood: Flood }

// The number, from 1, of the episode that holds a flooded tide.
spec fn Findings.episode_number(self, index: Int) -> Int {
  (@episodes.find_where(episode => episode.has(index)) else -1) + 1
}

// The floods of all the tides before `end`, each with its tide and its episode.
spec fn Findings.entries_before(self, end: Int) -> [Entry] {
  if end <= 0 or end > @tides.size { return [] }

  @entries_before(end - 1) + @floods[end - 1].map(flood => {
    Entry { episode_number: @episode_number(end - 1), tide: @tides[end - 1], flood }
  })
}

// Lists every flood, in order of time and then of place.
pub fn Findings.entries(self) -> List<Entry> {
  claim result == @entries_before(@tides.size)

  var entries = List<Entry>()
  spec var done = 0
  for position, episode in @episodes {
    invariant entries == @entries_before(done)

    proof skip_quiet_tides(self, done, episode.first)
    for index in episode.first..episode.last + 1 {
      invariant entries == @entries_before(index)

      entries += @floods[index].map(flood => Entry {
        episode_number: position + 1,
        tide: @tides[index],
        flood,
      })
    }

    spec done = episode.last + 1
  }

  proof skip_quiet_tides(self, done, @tides.size)
  entries
}

proof fn skip_quiet_tides(found: Findings, start: Int, end: Int) {
  require 0 <= start <= end <= found.tides.size
  require every episode in found.episodes { episode.last < start or end <= episode.first }
  claim found.entries_before(end) == found.entries_before(start)

  if start < end {
    skip_quiet_tides(found, start, end - 1)
    prove not steps_of(found.tides, found.floods)[end - 1].has_flood
  }
}
