import ./fixtures { crest, dry, sea_of, wet }

fn sorted(notes: [Note]) -> SortedNotes { sort_notes(notes, sea_of([900, 900], [900, 900]).tides) }

test "a note belongs to a tide from four hours before its crest until the next tide takes over" {
  handover = crest(1) - 4h
  found = sorted([wet("Pit", handover), wet("Pit", handover - 1s), dry("Pit", crest(0) - 4h)])
  expect found.unmatched.is_empty()
  expect found.places[0].by_tide == Map.of_pairs([
    (0, Sightings { wet: [handover - 1s], dry: [crest(0) - 4h] }),
    (1, Sightings { wet: [handover] }),
  ])
}

test "a note outside the predictions is kept apart" {
  outside = [wet("Pit", crest(0) - 4h - 1s), dry("Pit", crest(1) + 8h)]
  expect sorted(outside) == SortedNotes { places: [PlaceNotes { name: "Pit" }], unmatched: outside }
}

test "a place's name may be written in any case" {
  found = sorted([wet("MĀLAE", crest(1)), wet("Mālae", crest(0)), dry("airstrip", crest(1))])
  expect found.places.map(place => (place.name, place.by_tide.size))
    == [("airstrip", 1), ("Mālae", 2)]
}

test "a listed place keeps its spelling, and needs no notes" {
  found = sort_notes([wet("PIT", crest(0))], sea_of([900], [900]).tides, ["Pit", "Clinic"])
  expect found.places.map(place => (place.name, place.by_tide.size)) == [("Clinic", 0), ("Pit", 1)]
}
