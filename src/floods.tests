import ./fixtures { crest, dry, sea_of, series_of, tides_of, wet, without_hours }
import ./notes { Note }
import ./sea { Sea }
import ./series { Point, Series }
import ./sites { Site }

// Returns a letter for each tide: S if a flood was seen, L if one is likely, and otherwise a dash.
fn letters(written: [Note], sea: Sea) -> Text {
  site = Site { name: written[0].place, high_waves: 2500 }
  place = places.learn(notes.sort_notes(written, sea.tides).places[0], sea, site)
  floods_of(place, sea.tides)
    .map(flood => match flood {
      some(found) => if found.is_seen { "S" } else { "L" }
      none => "-"
    })
    .join("")
}

const crests: List<Int> = [1500, 1499, 1500, 1800, 1600]

test "a tide with no note is a likely flood if it was as high as one that was seen" {
  expect letters([wet("Pit", crest(0))], sea_of(crests, crests)) == "S-LLL"
}

test "a dry note rules a flood out only if it was made when the flood would have shown" {
  written = [wet("Pit", crest(0) + 2h), wet("Pit", crest(2) + 2h), dry("Pit", crest(3))]
  expect letters(written + [dry("Pit", crest(4) + 2h)], sea_of(crests, crests)) == "S-SL-"
}

test "a dry note on the rising tide doesn't stand in for a missing one at the peak" {
  king_tide = [1500, 1800, 1500]
  written = [wet("Pit", crest(0)), wet("Pit", crest(2))]
  sea = sea_of(king_tide, king_tide)

  // The sea rises by 5 mm a minute, and passes 1500 mm an hour before the peak.
  expect letters(written + [dry("Pit", crest(1) - each(61m, 60m, 11m))], sea) == "SLS"
}

test "a dry note rules out a flood if the sea went no more than 50 mm higher" {
  // Half an hour after its peak, the sea is at 1500.
  (peak, expected) = each((1550, "S-S"), (1551, "SLS"))
  whole = tides_of([1500, peak, 1500])
  readings = (whole.points + [Point { time: crest(1) + 30m, mm: 1500 }]).sorted_by(p => p.time)
  sea = Sea.new(Series { points: readings }, [], whole, series_of([]))
  written = [wet("Pit", crest(0)), dry("Pit", crest(1) + 30m), wet("Pit", crest(2))]
  expect letters(written, sea) == expected
}

test "in a gap of the gauge, a flood is kept if it was seen, or if the level was already reached" {
  readings = without_hours(without_hours(tides_of(crests), 12, 36), 42, 58)
  sea = Sea.new(readings, [], tides_of(crests), series_of([]))
  expect letters([wet("Pit", crest(0)), wet("Pit", crest(1))], sea) == "SS-L-"
}

test "a flood that was seen while the gauge was out isn't put down to the sea before that" {
  // The gauge stops an hour after the second crest, and the place is seen wet two hours later.
  whole = tides_of([1500, 1000, 1100, 1200])
  sea = Sea.new(without_hours(whole, 20, 23), [], whole, series_of([]))
  expect letters([wet("Pit", crest(0)), wet("Pit", crest(1) + 3h)], sea) == "SS--"
}

fn swell() -> Sea {
  measured = tides_of([1000, 1000, 999, 1100, 1100])
  Sea.new(measured, [], measured, series_of([
    (6, 3000),
    (18, 3000),
    (30, 5000),
    (42, 2999),
    (54, 3100),
  ]))
}

test "a flood by waves is likely again when both the sea and the waves are as high" {
  expect letters([wet("Road", crest(0))], swell()) == "SL--L"
}

test "a flood by waves predicts no others if the place stayed dry in worse" {
  expect letters([wet("Road", crest(0)), dry("Road", crest(4))], swell()) == "S----"
}

test "a dry note before a swell rules out a flood on its own tide, and on no other" {
  expect letters([wet("Road", crest(0)), dry("Road", crest(4) - 1m)], swell()) == "SL---"
}

// The readings stop just after the second crest, so that tide's sea was at least as high as the
// first.
fn swell_with_gap() -> Sea {
  whole = tides_of([1000, 1000, 1000])
  Sea.new(without_hours(whole, 19, 21), [], whole, series_of([(6, 3000), (18, 3000), (30, 3000)]))
}

test "a gap in the gauge doesn't hide a sea that was already as high as in a flood by waves" {
  expect letters([wet("Road", crest(0))], swell_with_gap()) == "SLL"
}

test "a gap in the gauge doesn't hide that a place stayed dry in as high a sea and waves" {
  expect letters([wet("Road", crest(0)), dry("Road", crest(1))], swell_with_gap()) == "S--"
}
