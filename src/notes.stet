// Sorts the islanders' notes by place and by tide.
import unicode
import ./sea { Tide }

pub type State = wet | dry

pub data Note { time: Moment, place: Text, state: State }

// The times at which one place was seen wet, and dry, during one tide. Each list is in order.
pub data Sightings { wet: List<Moment> = [], dry: List<Moment> = [] }

pub data PlaceNotes {
  name: Text,                            // as it's spelled in the earliest note
  by_tide: Map<Int, Sightings> = Map(),  // by the tide's index, for just the tides that have notes
}

pub data SortedNotes {
  places: List<PlaceNotes>,  // in order of name
  unmatched: List<Note>,     // those that were made when no tide was predicted
}

fn tide_index(tides: [Tide], time: Moment) -> Int? {
  index = tides.partition_point(tide => tide.high.notes_span.end <= time)
  tide = try tides.get(index)
  if tide.high.notes_span.has(time) { index } else { none }
}

pub fn sort_notes(notes: [Note], tides: [Tide]) -> SortedNotes {
  var places = Map<Text, PlaceNotes>(), unmatched = List<Note>()
  for note in notes.sorted_by(note => (note.time, note.place[..], Int(note.state))) {
    edit place = places.get_or_insert(unicode.name_key(note.place), PlaceNotes { name: note.place })
    index = tide_index(tides, note.time) else {
      unmatched.push(note)
      continue
    }

    edit sightings = place.by_tide.get_or_insert(index, Sightings {})
    match note.state {
      :wet => sightings.wet.push(note.time)
      :dry => sightings.dry.push(note.time)
    }
  }

  SortedNotes {
    places: places.values().sorted_by(place => unicode.name_key(place.name)),
    unmatched,
  }
}
