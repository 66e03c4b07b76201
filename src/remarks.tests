import ./fixtures { dry, hour, series_of, tides_of, wet, without_hours }
import ./sea { Sea }
import ./sites { Site, Sites }

test "whole records need no remark" {
  sea = Sea.new(tides_of([900]), [], tides_of([900]), series_of([(6, 1000)]))
  expect remarks(Findings.new(sea, [wet("Pit", hour(6))], Sites.new(2500)), [], times.utc)
    .is_empty()
}

test "each correction, each gap and each wet note outside the predictions gets a remark" {
  whole = tides_of([900, 900, 900, 900])
  sea = Sea.new(
    without_hours(whole, 7, 7),
    [ZeroChange { time: hour(0), raised_mm: -40 }],
    without_hours(whole, 26, 34),
    series_of([(6, 1000)]),
  )
  written = [wet("Pit", hour(30)), dry("Pit", hour(31)), dry("Pit", hour(99))]
  expect remarks(Findings.new(sea, written, Sites.new(2500)), [], times.utc) == [
    "The gauge's zero was lowered 40 mm at 1970-01-01 00:00, so that's taken off its readings from then on.",
    "The predictions have a gap between the high tides of 1970-01-01 18:00 and 1970-01-02 18:00.",
    "The gauge didn't fully measure the high tide of 1970-01-01 06:00.",
    "There's no wave record for the 2 high tides from 1970-01-01 18:00 to 1970-01-02 18:00.",
    "Pit was seen wet at 1970-01-02 06:00, but the predictions don't cover that tide.",
    "The predictions don't cover 2 dry notes.",
  ]
}

test "surveys come first, in the order of the places, and a listed spelling wins" {
  change = ZeroChange { time: hour(20), raised_mm: 5 }
  sea = Sea.new(tides_of([900]), [change], tides_of([900]), series_of([(6, 1000)]))
  var listed = Sites.new(2500)
  expect listed.add(Site { name: "Pit", high_waves: 2500, floods_at: 950 })
  expect listed.add(Site { name: "Hut\u{1b}", high_waves: 2500, floods_at: -20 })

  written = [wet("PIT", hour(6)), wet("pit", hour(30))]
  expect remarks(Findings.new(sea, written, listed), [], times.utc) == [
    "Hut\u{fffd} has a surveyed level of -20, and its notes alone give none.",
    "Pit has a surveyed level of 950, and its notes alone give 900.",
    "The gauge's zero was raised 5 mm at 1970-01-01 20:00, so that's added to its readings from then on.",
    "Pit was seen wet at 1970-01-02 06:00, but the predictions don't cover that tide.",
  ]
}

test "spikes come after the changes of the zero, and before every kind of gap" {
  whole = tides_of([900, 900, 900])
  change = ZeroChange { time: hour(99), raised_mm: 5 }
  sea = Sea.new(without_hours(whole, 7, 7), [change], without_hours(whole, 14, 22), series_of([]))
  spikes = series_of([(7, 4179), (17, -20)]).points
  expect remarks(Findings.new(sea, [], Sites.new(2500)), spikes, UtcOffset { minutes: 720 }) == [
    "The gauge's zero was raised 5 mm at 1970-01-05 15:00, so that's added to its readings from then on.",
    "The gauge's reading of 4179 at 1970-01-01 19:00 was left out as a spike.",
    "The gauge's reading of -20 at 1970-01-02 05:00 was left out as a spike.",
    "The predictions have a gap between the high tides of 1970-01-01 18:00 and 1970-01-02 18:00.",
    "The gauge didn't fully measure the high tide of 1970-01-01 18:00.",
    "There's no wave record for the 2 high tides from 1970-01-01 18:00 to 1970-01-02 18:00.",
  ]
}
