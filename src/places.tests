import ./fixtures { crest, dry, sea_of, series_of, tides_of, wet, without_hours }
import ./notes { Note }

const crests: List<Int> = [1200, 1500, 1800, 1380]

fn learn_from(written: [Note], sea: Sea = sea_of(crests, crests)) -> Place {
  site = Site { name: written[0].place, high_waves: 2500 }
  learn(notes.sort_notes(written, sea.tides).places[0], sea, site)
}

fn with_waves(waves: [(Int, Int)]) -> Sea {
  Sea.new(tides_of(crests), [], tides_of(crests), series_of(waves))
}

test "the delay is the median time from a peak to the middle of its wet notes" {
  written = [
    wet("Pit", crest(1) + 100m),
    wet("Pit", crest(2) + 1h),
    wet("Pit", crest(2) + 3h),
    wet("Pit", crest(3) + 7h),
  ]
  expect learn_from(written).delay == 2h
  expect learn_from(written[..3]).delay == 110m
  expect learn_from([wet("Pit", crest(1) - 1h)]).delay == 0s
  expect learn_from([dry("Pit", crest(1))]).delay is none
}

test "a late or lingering flood is put down to its peak, and not to the sea at the time" {
  expect learn_from([wet("Pit", crest(1) + 5h)]).levels.floods_at == 1500
}

test "a higher tide with no note doesn't raise the flooding level" {
  place = learn_from([wet("Pit", crest(0))])
  expect place.levels == Levels { floods_at: 1200, dry_at: none, overruled: 0 }
  expect place.evidence == [:wet(none), :unknown, :unknown, :unknown]
}

test "a dry note only speaks for the sea level that had reached the place by then" {
  place = learn_from([
    wet("Pit", crest(1) + 3h),
    dry("Pit", crest(2)),
    dry("Pit", crest(3) + 3h + 10m),
    dry("Pit", crest(0) - 4h),
  ])
  expect place.evidence == [:unknown, :wet(none), :dry_up_to(900, none), :dry_up_to(1380, none)]
  expect place.levels == Levels { floods_at: 1500, dry_at: 1380, overruled: 0 }
}

test "a dry note half an hour from the peak may have missed a brief flood" {
  expect learn_from([dry("Pit", crest(0) + 30m)]).evidence[0] == :dry_up_to(1100, none)
}

test "a dry note has the waves of its tide that were recorded by then, whatever the delay" {
  sea = with_waves([(11, 5000), (17, 900), (19, 3000), (20, 4000), (24, 6000)])
  (after, waves) = each<(Duration, Int?)>((-2h, none), (59m, 900), (1h, 3000), (7h, 4000))
  place = learn_from([wet("Pit", crest(2) + 2h), dry("Pit", crest(1) + after)], sea)
  expect place.evidence[1] is :dry_up_to(_, found) and found == waves
}

test "of several dry notes, the one in the highest sea counts, or the latest of a tie" {
  sea = with_waves([(5, 900), (7, 3000), (8, 4000)])
  written = [dry("Pit", crest(0) - 1h), dry("Pit", crest(0) + 1h), dry("Pit", crest(0) + 2h)]
  expect learn_from(written, sea).evidence[0] == :dry_up_to(1000, 3000)
  expect learn_from(written + [dry("Pit", crest(0))], sea).evidence[0] == :dry_up_to(1200, 900)
}

test "a place that was seen both dry and wet during a tide flooded" {
  expect learn_from([dry("Pit", crest(0)), wet("Pit", crest(0))]).evidence[0] == :wet(none)
}

test "a flood in high waves teaches no level, and no delay if there's a calm flood" {
  written = [wet("Road", crest(0) + 1h), wet("Road", crest(1) + 2h)]
  place = learn_from(written, with_waves([(6, 2500), (18, 2499), (21, 2499)]))
  expect place.evidence[1] == :wet(2499)
  expect place.levels.floods_at == 1500 and place.delay == 2h

  stormy = learn_from(written, with_waves([(6, 2500), (18, 2500)]))
  expect stormy.levels.floods_at is none and stormy.delay == 90m
}

test "a flood with no record of the waves gives way to one in a known calm" {
  written = [wet("Road", crest(0)), wet("Road", crest(1))]
  expect learn_from(written, with_waves([(18, 900)])).levels.floods_at == 1500
  expect learn_from(written, with_waves([(18, 3000)])).levels.floods_at == 1200
}

test "a wave record that stops at low water doesn't show that the flood was in a calm" {
  calm: List<(Int, Int)> = [(12, 900), (18, 900), (24, 900)]
  place = learn_from([wet("Road", crest(1)), wet("Road", crest(3))], with_waves(calm + [(36, 900)]))
  expect place.evidence[3] == :wet(none)
  expect place.levels.floods_at == 1500
}

test "a calm needs a wave reading every six hours, but high waves need just one" {
  flood = [wet("Road", crest(0) + 1h)]
  expect learn_from(flood, with_waves([(3, 900), (9, 800)])).evidence[0] == :wet(900)
  expect learn_from(flood, with_waves([(3, 900), (10, 800)])).evidence[0] == :wet(none)
  expect learn_from(flood, with_waves([(3, 900), (6, 800)])).evidence[0] == :wet(none)
  expect learn_from(flood, with_waves([(3, 2500)])).evidence[0] == :wet(2500)
}

test "waves that rise after low water count for a wet note that's as late" {
  place = learn_from([wet("Road", crest(0) + 7h)], with_waves([(6, 900), (13, 3000), (14, 4000)]))
  expect place.evidence[0] == :wet(3000)
}

test "a flood before a swell teaches its level and its delay, as any calm one does" {
  written = [wet("Pit", crest(0) + 1h), wet("Pit", crest(1) + 2h)]
  place = learn_from(written, with_waves([(6, 900), (7, 800), (8, 3000), (18, 900), (20, 900)]))
  expect place.evidence[0] == :wet(900)
  expect place.levels.floods_at == 1200 and place.delay == 90m
}

test "a flood has no wave record if all of its tide's waves came too late" {
  // The only tide begins two hours before its crest, so its notes begin before its waves do.
  levels = series_of([(1, 1100), (2, 1000), (3, 700), (4, 0), (5, 500), (6, 950), (7, 0)])
  sea = Sea.new(levels, [], levels, series_of([(2, 900), (3, 900), (4, 3000), (6, 3000)]))
  expect learn_from([wet("Pit", fixtures.hour(3))], sea).evidence == [:wet(none)]
}

test "a flood whose peak the gauge missed teaches nothing" {
  sea = Sea.new(without_hours(tides_of(crests), 16, 20), [], tides_of(crests), series_of([]))
  place = learn_from([wet("Pit", crest(1))], sea)
  expect place.levels.floods_at is none and place.delay is none
}

test "the last reading before a gap isn't the top, so a dry note near it only shows the sea then" {
  sea = Sea.new(without_hours(tides_of(crests), 5, 8), [], tides_of(crests), series_of([]))
  last_reading = crest(0) - 2h
  expect learn_from([dry("Pit", last_reading - 9m)], sea).evidence[0] == :dry_up_to(770, none)
  expect learn_from([dry("Pit", last_reading)], sea).evidence[0] == :dry_up_to(800, none)
  expect learn_from([dry("Pit", last_reading + 9m)], sea).evidence[0] == :unknown
}
