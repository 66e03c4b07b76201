// Joins the sea's record and the notes.
import ./episodes { Episode, Step }
import ./floods { Flood }
import ./gauge { ZeroChange }
import ./notes { Note }
import ./places { Place }
import ./sea { Sea, Tide }

pub data Findings {
  tides: List<Tide>,
  floods: List<List<Flood>>,  // for each tide, in the order of the places
  episodes: List<Episode>,
  places: List<Place>,
  unmatched_notes: List<Note>,
  zero_changes: List<ZeroChange>,
}

// `high_waves` is the height, in millimeters, from which waves may flood a place.
pub fn Findings.new(sea: Sea, written: [Note], high_waves: Int) -> Findings {
  sorted = notes.sort_notes(written, sea.tides)
  learned = sorted.places.map(place => places.learn(place, sea, high_waves))

  var by_tide = List.filled(sea.tides.size, List<Flood>())
  for place in learned {
    for index, flood in floods.floods_of(place, sea.tides, high_waves) {
      if flood is some(found) { by_tide[index].push(found) }
    }
  }

  steps = List.filled_by(sea.tides.size, i => {
    Step {
      has_flood: not by_tide[i].is_empty(),
      follows_previous: sea.tides[i].high.follows_previous,
    }
  })

  Findings {
    tides: sea.tides,
    floods: by_tide,
    episodes: episodes.group(steps),
    places: learned,
    unmatched_notes: sorted.unmatched,
    zero_changes: sea.zero_changes,
  }
}

// One flood at one place, as it's reported.
pub data Entry { episode_number: Int, tide: Tide, flood: Flood }

// Lists every flood, in order of time and then of place.
pub fn Findings.entries(self) -> List<Entry> {
  var entries = List<Entry>()
  for position, episode in @episodes {
    for index in episode.first..=episode.last {
      for flood in @floods[index] {
        entries.push(Entry { episode_number: position + 1, tide: @tides[index], flood })
      }
    }
  }

  entries
}
