import ./fixtures { hour, hourly_with_gaps, series_of, tides_of, without_hours }
import ./sea { Sea }
import ./series { Point, Span }

fn notes_spans(predictions: Series, readings: Series) -> List<Span> {
  Sea.new(readings, [], predictions, series_of([])).tides.map(tide => tide.notes_span)
}

fn hours(start: Int, end: Int) -> Span { Span { start: hour(start), end: hour(end) } }

fn with_reading(levels: Series, number: Int, mm: Int) -> Series {
  points = levels.points.map(point => {
    if point.time == hour(number) { Point { ..point, mm } } else { point }
  })

  Series { points }
}

test "the notes of even tides meet eight hours after one crest, and four before the next" {
  levels = tides_of([1200, 600])
  expect notes_spans(levels, levels) == [hours(2, 14), hours(14, 26)]
}

test "a late peak keeps its notes until an hour before the next crest, if it was fully measured" {
  levels = tides_of([600, 600])
  (peak, end) = each((5, 14), (7, 15), (9, 17), (10, 17))
  late = with_reading(levels, peak, 900)
  expect notes_spans(levels, late) == [hours(2, end), hours(end, 26)]
  expect notes_spans(levels, without_hours(late, 3, 3)) == [hours(2, 14), hours(14, 26)]
}

test "notes end an hour before the sea passes a fully measured peak, but not before low water" {
  levels = tides_of([600, 600])
  (at, mm, end) = each((14, 600, 14), (14, 601, 13), (15, 601, 14), (13, 601, 12), (12, 601, 12))
  surge = with_reading(levels, at, mm)
  expect notes_spans(levels, surge)[0] == hours(2, end)
  expect notes_spans(levels, without_hours(surge, 3, 3))[0] == hours(2, 14)
}

test "a tide that isn't successive has its notes from four hours before, whatever came earlier" {
  // The crests are 16 hours apart, and the first tide peaks five hours late.
  later = tides_of([600]).points.map(point => Point { ..point, time: point.time + 16h })
  levels = Series { points: tides_of([600]).points + later }
  expect notes_spans(levels, with_reading(levels, 11, 900)) == [hours(2, 18), hours(18, 30)]
}

test "whatever is predicted or read, a tide keeps its notes until low water, and shares none" (
  predicted: List<u8?>,
  measured: List<u8?>,
) {
  readings = hourly_with_gaps(measured.map(height => height.map(mm => Int(mm))))
  predictions = hourly_with_gaps(predicted.map(height => height.map(mm => Int(mm))))
  found = Sea.new(readings, [], predictions, series_of([])).tides
  for i, tide in found {
    expect tide.notes_span.has(tide.high.crest.time) and tide.high.span.end <= tide.notes_span.end
    if i > 0 { expect found[i - 1].notes_span.end <= tide.notes_span.start }
  }
}
