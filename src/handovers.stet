// Decides when notes stop being about one tide, and start to be about the next.
import ./peaks { Peak }
import ./sea { Tide }
import ./series { Series }
import ./tides { HighTide }

// Water can seep up long after a crest, so a tide's notes reach further after it than before it.
pub const notes_before = 4h
const notes_after = 8h

// A note this soon before a high water, or before a higher sea, is about what's coming.
const lead = 1h

// Whether a note at this time comes too late to be about the tide.
spec fn is_too_late(
  time: Moment,
  tide: HighTide,
  peak: Peak?,
  next: HighTide?,
  levels: Series,
) -> Bool {
  is_stale = time >= tide.crest.time + 8h
    and not (peak is some(top) and top.is_complete and time < top.time + 8h)
  is_overtaken = peak is some(top) and top.is_complete and any reading in levels.points {
    reading.time > top.time and reading.mm > top.measured and time >= reading.time - 1h
  }

  is_next_due = next is some(later)
    and time >= later.crest.time - if later.follows_previous { 1h } else { 4h }
  time >= tide.span.end and (is_stale or is_overtaken or is_next_due)
}

// Whether each tide has just the notes that NOTES.md gives it.
pub spec fn are_notes_spans(all: [Tide], levels: Series) -> Bool {
  every k, tide in all {
    next = all.get(k + 1)?.high
    (every time: Moment {
      (time >= tide.notes_span.end) == is_too_late(time, tide.high, tide.peak, next, levels)
    })
      and if tide.high.follows_previous {
        k > 0 and tide.notes_span.start == all[k - 1].notes_span.end
      } else {
        tide.notes_span.start == tide.high.crest.time - 4h
      }
  }
}

pub fn notes_end(tide: HighTide, peak: Peak?, next: HighTide?, levels: Series) -> Moment {
  claim every time: Moment {
    (time >= result) == is_too_late(time, tide, peak, next, levels)
  }

  var end = tide.crest.time + notes_after
  if peak is some(top) and top.is_complete {
    end = max(end, top.time + notes_after)

    // A higher reading may be years off, so the search also stops where one would no longer matter.
    stop = levels.points[levels.index_from(top.time)..].first_where(reading => {
      is_higher = reading.time > top.time and reading.mm > top.measured
      is_higher or reading.time - lead >= end
    })

    if stop is some(reading) { end = min(end, reading.time - lead) }
  }

  if next is some(coming) {
    end = min(end, coming.crest.time - if coming.follows_previous { lead } else { notes_before })
  }

  max(end, tide.span.end)
}

// Whether no note is put down to a fully measured peak that's over, while the sea stands higher.
pub spec fn yields_to_a_higher_sea(tide: Tide, levels: Series) -> Bool {
  opaque
  every reading in levels.points {
    if tide.peak is some(peak) and peak.is_complete and peak.time < reading.time {
      if tide.notes_span.has(reading.time) { reading.mm <= peak.measured }
    }
  }
}

// Rule 14 of NOTES.md. A tide keeps its notes until its ebb has ended, and shares none.
pub proof fn no_note_strays(all: [Tide], levels: Series) {
  require are_notes_spans(all, levels) and tides.are_in_order(all.map(tide => tide.high))
  require every tide in all {
    peaks.is_peak_of(tide.peak, tide.high, tide.predicted, levels)
  }

  claim every tide in all {
    tide.notes_span.has(tide.high.crest.time) and tide.high.span.end <= tide.notes_span.end
  }

  claim sea.share_no_notes(all)
  claim every tide in all { yields_to_a_higher_sea(tide, levels) }
}
