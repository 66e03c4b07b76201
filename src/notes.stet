// Sorts the islanders' notes by place and by tide.
import unicode
import ./sea { Tide }

pub type State = wet | dry

pub data Note { time: Moment, place: Text, state: State }

// The times at which one place was seen wet, and dry, during one tide. Each list is in order.
pub data Sightings { wet: List<Moment> = [], dry: List<Moment> = [] }

pub data PlaceNotes {
  name: Text,                            // as it's listed, or else spelled in the earliest note
  by_tide: Map<Int, Sightings> = Map(),  // by the tide's index, for just the tides that have notes
}

pub data SortedNotes {
  places: List<PlaceNotes>,  // in order of name
  unmatched: List<Note>,     // those that were made when no tide was predicted
}

pub spec fn are_one_place(name: Str, other: Str) -> Bool {
  unicode.name_key(name) == unicode.name_key(other)
}

pub spec fn Note.is_about(self, name: Str, tide: Tide) -> Bool {
  are_one_place(@place, name) and tide.notes_span.has(@time)
}

pub spec fn has_a_tide(note: Note, tides: [Tide]) -> Bool {
  any tide in tides { tide.notes_span.has(note.time) }
}

// When the place was seen in this state, during the tide with this index.
pub spec fn PlaceNotes.times(self, index: Int, state: State) -> [Moment] {
  sightings = @by_tide.get(index) else return []
  if state is :wet { sightings.wet } else { sightings.dry }
}

// Whether each note about this place is filed under its tide.
pub spec fn PlaceNotes.has_all(self, notes: [Note], tides: [Tide]) -> Bool {
  every index, tide in tides {
    every note in notes {
      if note.is_about(@name, tide) { @times(index, note.state).has(note.time) }
    }
  }
}

// Whether each time that's filed under a tide comes from a note about this place and that tide.
pub spec fn PlaceNotes.has_only(self, notes: [Note], tides: [Tide]) -> Bool {
  every index, tide in tides {
    every state: State {
      every time in @times(index, state) {
        any note in notes {
          note.is_about(@name, tide) and note.state == state and note.time == time
        }
      }
    }
  }
}

pub spec fn PlaceNotes.is_in_order(self, tides: [Tide]) -> Bool {
  every index in 0..tides.size { @times(index, :wet).is_sorted() }
}

fn PlaceNotes.add(edit self, index: Int, note: Note) {
  claim @name == old @name
  claim every other: Int {
    every state: State {
      @times(other, state)
        == if other == index and state == note.state {
          (old self).times(other, state) + [note.time]
        } else {
          (old self).times(other, state)
        }
    }
  }

  edit sightings = @by_tide.get_or_insert(index, Sightings {})
  match note.state {
    :wet => sightings.wet.push(note.time)
    :dry => sightings.dry.push(note.time)
  }
}

fn tide_index(tides: [Tide], time: Moment) -> Int? {
  proved require sea.share_no_notes(tides)
  claim if result is some(index) { 0 <= index < tides.size }
  claim every index, tide in tides { (result == index) == tide.notes_span.has(time) }

  index = tides.partition_point(tide => tide.notes_span.end <= time)
  tide = try tides.get(index)
  if tide.notes_span.has(time) { index } else { none }
}

pub spec fn are_distinct(places: [PlaceNotes]) -> Bool {
  every k, place in places {
    every j in 0..k { not are_one_place(places[j].name, place.name) }
  }
}

fn without_notes(names: [Text]) -> Map<Text, PlaceNotes> {
  claim every name in names { result.has(unicode.name_key(name)) }
  claim every key, place in result {
    key == unicode.name_key(place.name) and place.by_tide.is_empty()
  }

  Map.of(names, name => (unicode.name_key(name), PlaceNotes { name }))
}

fn by_name(places: Map<Text, PlaceNotes>) -> List<PlaceNotes> {
  proved require every key, place in places { key == unicode.name_key(place.name) }
  claim are_distinct(result)
  claim every key, _ in places {
    any place in result { key == unicode.name_key(place.name) }
  }

  claim every found in result {
    any _, place in places { identical(found, place) }
  }

  places.values().sorted_by(place => unicode.name_key(place.name))
}

// Each name in `listed` is a place too, with or without notes, and keeps its spelling.
pub fn sort_notes(notes: [Note], tides: [Tide], listed: [Text] = []) -> SortedNotes {
  proved require sea.share_no_notes(tides)

  // Each place that's named appears once, with all of its notes and no others.
  claim every note in notes {
    any place in result.places { are_one_place(note.place, place.name) }
  }

  claim every name in listed {
    any place in result.places { are_one_place(name, place.name) }
  }

  claim are_distinct(result.places)
  claim every place in result.places { place.has_all(notes, tides) }
  claim every place in result.places { place.has_only(notes, tides) }
  claim every place in result.places { place.is_in_order(tides) }

  // A note is set apart just if it belongs to no tide.
  claim every note in result.unmatched { notes.has(note) }
  claim every note in notes { result.unmatched.has(note) == not has_a_tide(note, tides) }

  ordered = notes.sorted_by(note => (note.time, note.place[..], Int(note.state)))
  var places = without_notes(listed), unmatched = List<Note>()
  for at, note in ordered {
    invariant every key, place in places { key == unicode.name_key(place.name) }
    invariant every name in listed { places.has(unicode.name_key(name)) }
    invariant every done in ordered[..at] { places.has(unicode.name_key(done.place)) }
    invariant every _, place in places { place.has_all(ordered[..at], tides) }
    invariant every _, place in places { place.has_only(ordered[..at], tides) }
    invariant every _, place in places { place.is_in_order(tides) }
    invariant unmatched == ordered[..at].filter(done => not has_a_tide(done, tides))

    prove ordered[..at + 1] == ordered[..at] + [note]
    prove every done in ordered[..at] { done.time <= note.time }
    edit place = places.get_or_insert(unicode.name_key(note.place), PlaceNotes { name: note.place })
    prove place.has_all(ordered[..at], tides) and place.has_only(ordered[..at], tides)
    if tide_index(tides, note.time) is some(index) {
      prove has_a_tide(note, tides)
      place.add(index, note)
    } else {
      unmatched.push(note)
    }

    prove place.has_all(ordered[..at + 1], tides)
  }

  prove every _, place in places { place.has_only(notes, tides) }
  SortedNotes { places: by_name(places), unmatched }
}
