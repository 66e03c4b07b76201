// These tests compare the whole analysis with plain models, and check the rules on any records.
import ./fixtures { crest, dry, hour, hourly_with_gaps, series_of, tides_of, wet }
import ./arcs { Direction }
import ./causes { Cause }
import ./model
import ./samples { Records }
import ./series { Point, Series }

type Grade = Int where 0 <= it <= 3
type Said = wet | dry | nothing

// What happened on one tide, and what was noted at its peak at each of two places.
data Event { tide: Grade, rise: Grade, waves: Grade?, said: [Said; 2] }

const names: List<Text> = ["Pit", "Road"]

fn Event.predicted(self) -> Int { 1000 + 100 * @tide }
fn Event.measured(self) -> Int { @predicted() + 100 * (@rise - 1) }
fn Event.is_rough(self) -> Bool { @waves is some(meters) and meters >= 2 }

fn analyze(events: [Event], changes: [ZeroChange] = []) -> Findings {
  var waves = List<(Int, Int)>(), written = List<Note>()
  for i, event in events {
    if event.waves is some(meters) { waves.push((12 * i + 6, 1000 * meters)) }
    for place, said in event.said {
      if said == :wet { written.push(wet(names[place], crest(i))) }
      if said == :dry { written.push(dry(names[place], crest(i))) }
    }
  }

  var readings = tides_of(events.map(event => event.measured())).points
  for change in changes {
    for edit reading in readings {
      if reading.time >= change.time { reading.mm -= change.raised_mm }
    }
  }

  predictions = tides_of(events.map(event => event.predicted()))
  sea = Sea.new(Series { points: readings }, changes, predictions, series_of(waves))
  Findings.new(sea, written.reversed(), Sites.new(2000))
}

// Tries every level from the top down, where 1600 is above any sea.
fn model_level(events: [Event], place: Int) -> Int {
  flooded = events.filter(event => event.said[place] == :wet and not event.is_rough())
  calm = flooded.filter(event => event.waves is not none)
  teaching = if calm.is_empty() { flooded } else { calm }
  [1600, 1500, 1400, 1300, 1200, 1100, 1000, 900].min_by(level => {
    teaching.count(event => event.measured() < level)
      + events.count(event => event.said[place] == :dry and event.measured() >= level)
  }) else panic("there are levels")
}

fn is_as_bad(event: Event, other: Event) -> Bool {
  event.measured() >= other.measured()
    and event.waves is some(these)
    and other.waves is some(those)
    and these >= those
}

fn model_flooded(events: [Event], event: Event, place: Int) -> Bool {
  if event.said[place] != :nothing { return event.said[place] == :wet }

  event.measured() >= model_level(events, place) or events.any(earlier => {
    earlier.said[place] == :wet
      and earlier.is_rough()
      and is_as_bad(event, earlier)
      and not events.any(other => other.said[place] == :dry and is_as_bad(other, earlier))
  })
}

fn model_cause(events: [Event], event: Event, place: Int) -> Text {
  level = model_level(events, place)
  if event.measured() >= level and event.predicted() >= level { return "tide alone" }
  if event.measured() < level and event.waves is none { return "unknown (no wave record)" }
  if event.measured() < level and not event.is_rough() { return "unexplained" }

  (cause, without) = if event.measured() >= level {
    ("raised sea", event.predicted())
  } else {
    ("waves", event.measured())
  }

  is_sure = events.any(other => other.said[place] == :dry and without <= other.measured() < level)
  if is_sure { "{cause}" } else { "{cause}?" }
}

type Events = List<Event> where it.size <= 12

test "the floods, their causes and their episodes match a plain model" (events: Events) {
  var expected = List<Text>(), episode = 0, was_flooding = false
  for i, event in events {
    flooded = [0, 1].filter(place => model_flooded(events, event, place))
    if not flooded.is_empty() and not was_flooding { episode += 1 }
    was_flooding = not flooded.is_empty()
    for place in flooded {
      expected.push(
        "{episode} {crest(i)} {event.predicted()} {100 * (event.rise - 1)} {names[place]} "
          + "{event.said[place] == :wet} {model_cause(events, event, place)}"
      )
    }
  }

  found = analyze(events).entries().map(entry => {
    peak = entry.tide.peak else panic("the gauge has no gap")
    "{entry.episode_number} {peak.time} {peak.predicted} {peak.rise} {entry.flood.place} "
      + "{entry.flood.is_seen} {entry.flood.cause.label}"
  })

  expect found == expected
}

test "logged changes of the zero make no difference to what's found" (
  events: Events,
  logged: List<(u8, i16)>,
) {
  changes = logged.map(((at, mm)) => ZeroChange { time: hour(0) + 30m * at, raised_mm: mm })
  expect Findings { ..analyze(events, changes), zero_changes: [] } == analyze(events)
}

test "tides that nobody noted teach nothing about a place" (events: Events, later: Events) {
  silent = later.map(event => Event { ..event, said: [:nothing, :nothing] })
  expect analyze(events + silent).places.map(place => (place.levels, place.delay))
    == analyze(events).places.map(place => (place.levels, place.delay))
}

test "whatever the gauge read, each wet note is in a seen flood or is set apart" (
  heights: List<i16?>,
  wet_hours: List<u8>,
) {
  readings = hourly_with_gaps(heights.map(height => height.map(mm => Int(mm))))
  sea = Sea.new(readings, [], tides_of([900, 900, 900]), series_of([]))
  written = wet_hours.map(number => wet("Pit", hour(Int(number) % 48)))
  found = Findings.new(sea, written, Sites.new(2000))
  seen = found.entries().filter(entry => entry.flood.is_seen)
  for note in written {
    expect found.unmatched_notes.has(note)
      != seen.any(entry => entry.tide.notes_span.has(note.time))
  }

  expect seen.all(entry => written.any(note => entry.tide.notes_span.has(note.time)))
}

fn direction(angle: Int) -> Direction { angle % arcs.full_circle }

fn findings_of(records: Records) -> Findings {
  sea = Sea.new(
    Series { points: records.readings() },
    records.changes,
    Series { points: records.predictions },
    Series { points: records.waves },
    Map.of_pairs(records.directions.map((time, angle) => (time, direction(angle)))),
  )
  var listed = Sites.new(samples.high_waves)
  for row in records.places {
    expect listed.add(Site {
      name: row.name,
      high_waves: row.high_waves else samples.high_waves,
      floods_at: row.floods_at,
      arc: if row.arc is some((from, to)) {
        arcs.between(direction(from), direction(to))
      } else {
        none
      },
    })
  }

  Findings.new(sea, records.notes, listed)
}

fn as_modeled(tide: Tide) -> model.Tide {
  model.Tide {
    crest: tide.high.crest,
    predicted: tide.predicted,
    follows_previous: tide.high.follows_previous,
    peak: tide.peak.map(peak => Point { time: peak.time, mm: peak.measured }),
    is_complete: tide.complete_peak() is not none,
    waves: tide.waves,
  }
}

fn expect_as_modeled(records: Records) {
  found = findings_of(records)
  expected = model.results(records)
  expect found.tides.map(as_modeled) == expected.tides
  expect found.unmatched_notes == expected.unmatched
  expect found.places.map(place => model.Place {
    name: place.name,
    high_waves: place.site.high_waves,
    delay: place.delay,
    floods_at: place.levels.floods_at,
    dry_at: place.levels.dry_at,
    overruled: place.levels.overruled,
    learned: place.learned_level,
  }) == expected.places

  expect found.entries().map(entry => model.Flood {
    episode: entry.episode_number,
    tide: as_modeled(entry.tide),
    place: entry.flood.place,
    is_seen: entry.flood.is_seen,
    waves: entry.flood.waves,
    cause: entry.flood.cause.label,
  }) == expected.floods

  for i, tide in expected.tides {
    for (waves, modeled) in [(0, expected.cleared[i]), (30_000, expected.cleared_beside_rough[i])] {
      cleared = found.places.filter(place => warnings.is_cleared(place, found.tides, i, waves))
      expect cleared.map(place => place.name) == if tide.is_complete { modeled } else { [] }
    }
  }
}

test "records with gaps, delays and notes at any time match the full model" (seed: Int) {
  expect_as_modeled(samples.records(seed))
  expect_as_modeled(samples.with_places(seed))
}

// Agreeing with the model shows little if the samples stop reaching the hard cases.
test "the first thousand samples match the full model, and have each kind of case" {
  var all_found = List<Findings>()
  for seed in 0..1000 {
    records = samples.records(seed)
    expect_as_modeled(records)
    all_found.push(findings_of(records))
  }

  entries = all_found.flat_map(found => found.entries())
  for cause in Cause.all {
    expect entries.any(entry => entry.flood.cause == cause and entry.flood.is_seen)
    is_inferred = entries.any(entry => entry.flood.cause == cause and not entry.flood.is_seen)
    expect is_inferred == (cause is not :unexplained | :no_wave_record)
  }

  expect entries.any(entry => entry.tide.predicted > entry.tide.high.crest.mm)
  expect entries.any(entry => entry.tide.peak is none)
  expect entries.any(entry => entry.tide.peak?.is_complete == false)
  expect entries.any(entry => entry.flood.waves != entry.tide.waves)

  learned = all_found.flat_map(found => found.places)
  expect learned.any(place => place.delay is some(delay) and delay > 1h)
  expect learned.any(place => place.levels.dry_at is some(mm) and mm % 100 > 1)
  expect learned.any(place => place.levels.overruled > 1)

  expect all_found.any(found => found.unmatched_notes.any(note => note.state is :wet))
  expect all_found.any(found => found.tides.count(tide => not tide.high.follows_previous) > 1)
}

test "the first thousand samples with a places file match the full model" {
  var all_found = List<Findings>()
  for seed in 0..1000 {
    records = samples.with_places(seed)
    expect_as_modeled(records)
    all_found.push(findings_of(records))
  }

  entries = all_found.flat_map(found => found.entries())
  by_waves = entries.filter(entry => entry.flood.cause.blames_waves())
  expect by_waves.any(entry => entry.flood.waves is some(mm) and mm < samples.high_waves)
  expect entries.any(entry => entry.flood.cause is :unexplained and entry.flood.waves == 0)

  surveyed =
    all_found.flat_map(found => found.places).filter(place => place.site.floods_at is not none)
  expect surveyed.any(place => place.learned_level is not none and place.levels.overruled > 1)
  expect surveyed.any(place => place.levels.dry_at is not none)
}

fn floods_at(name: Str, found: Findings) -> List<(Tide, Flood)> {
  found.entries().filter(entry => entry.flood.place == name).map(entry => (entry.tide, entry.flood))
}

test "one place's row never changes when another floods, or why" (seed: Int) {
  records = samples.with_places(seed)
  found = findings_of(records)
  for row in records.places {
    without =
      findings_of(Records { ..records, places: records.places.filter(other => other != row) })
    for place in found.places.filter(other => other.name != row.name) {
      expect without.places.has(place)
      expect floods_at(place.name, without) == floods_at(place.name, found)
    }
  }
}
