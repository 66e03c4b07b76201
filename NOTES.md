# Notes

## Open questions
None.

## Rules that must always hold
1. The predicted tide and the additional rise add up to the measured level, in whole millimeters.
2. A missing note never means that a place stayed dry.
3. A logged change to the gauge's zero point never appears as a change in the sea.
4. No flood that somebody saw is left out, whatever a survey says, and none that nobody saw is
   reported as seen.
5. Floods on successive high tides are in the same episode, and each flood is in just one.
6. Waves are only blamed when they were high, and the sea alone isn't known to have been enough.
7. A gap in the gauge's record is never taken for a low sea.
8. A dry note never shows that a place withstood waves that came after it, or a level more than 50 mm
   above the sea one delay earlier.
9. Where an episode may have gone on unnoticed, the report says so.
10. Waves from outside a place's arc are never blamed for its floods, and a missing direction never
    counts as shelter.
11. An arc never changes a place's delay, "Floods at", "Dry at" or "Overruled".
12. One place's row in the places file never changes when another place floods, or why.
13. A reading is only left out with `--spike`, and then a remark names it. Apart from those remarks,
    every answer is what it would be with the named readings blanked.
14. A wet note made between a tide's two low waters never goes to a later tide, and no note goes to two.
15. Ditto marks never lose a whole row without a refusal.

## Other rules

### Tides and peaks
- Readings or predictions more than an hour apart have a gap between them.
- A reading at the very time of a change of the zero uses the new zero.
- A high tide is a prediction that's the highest within 3 hours on each side, with an hour of
  predictions on each side. A table of just the high and low waters is refused.
- The predicted high water is that prediction, b, unless it and its neighbors, a and c, are evenly
  spaced, and the gauge has a reading between a and c at a time that has no prediction. Then it's
  the top of their parabola, b + (a − c)² / (8 × (2b − a − c)), to the nearest millimeter, with a
  half going up. Its time is always b's.
- Two high tides are successive if the predictions have no gap between them, or if they're at most
  15 hours apart.
- On a side with no successive tide, low water is 6 hours away, unless a prediction on that side, at
  most 6 hours away, is above the one at high water. Then it's the lowest prediction between the high
  water and the nearest such one, or the earliest of a tie.
- A tide's peak is its highest reading from low water to low water, or the earliest of a tie. It's
  split against the predicted high water, even if it came earlier or later, so a tide that's only
  late isn't a raised sea. (The rise is what's known as the skew surge.)
- A peak is fully measured if there's no gap from an hour after one low water to an hour before the
  next, or within an hour of the peak or the predicted high water. Any other peak still counts as
  reaching what its readings reached, whether that's a flooding level or the sea of a flood by waves.

### A note's tide
- A tide's notes end at the earliest of these, but never before the low water that follows it:
  - 8 hours after its predicted high water, or after its peak if that's later and fully measured.
  - An hour before the next predicted high water.
  - If its peak is fully measured, an hour before the first later reading that's above that peak.
- A successive tide's notes begin at that very time. Any other tide's begin 4 hours before its
  predicted high water, and the earlier tide's end by then. A wet note that matches no tide is listed
  under "About the records".
- A place that's noted both wet and dry during one tide flooded.

### Waves
- A place's waves are the readings as its arc lets them count. Its own `high_waves_m` says which are
  high in every rule here, including those that learn its level and delay.
- A tide's waves are the highest from low water to low water, and a likely flood has those. A seen
  flood's go on until its last wet note if that's later, but leave out every reading after the first
  one at or after that note. If none is left, it has no wave record.
- A seen flood's waves only count as low if the whole record has readings at most 6 hours apart on
  both sides of the predicted high water and its last wet note, and between. Otherwise, unless its
  own waves were high, it counts as having no wave record.

### Delays and levels
- A place's delay is the median over its floods with fully measured peaks, rounded down to a minute.
  It's never negative, and only comes from floods in high waves if there are no others.
- A flood teaches no level if the waves from any direction were high, or its peak wasn't fully
  measured. One with no wave record only teaches a level if the place has no fully measured flood in
  waves known to be low.
- Where notes disagree, the flooding level overrules as few tides as it can, and a tie goes to the
  higher level, or to none. A survey overrules the dry tides at or above it, and the floods below it
  that could teach a level.
- Only a dry note or a survey can overrule a wet note, which is then still reported as a flood.
  Without those, a puddle of rain that's noted as wet lowers the place's flooding level, however many
  higher tides have no note.

### Dry notes
- A dry note shows a sea and waves that the place withstood. Of several on one tide, the one that
  shows the highest sea counts, or the latest of a tie.
  - The sea is its level one delay earlier, or the peak if that's within 10 minutes, was fully
    measured, and is at most 50 mm above that level. Otherwise the note shows nothing if that time is
    in a gap, or beyond its tide's low waters. An unknown delay counts as none.
  - The waves are the highest of that tide, at or before the note. At a place with an arc, they have
    to be known to have come from inside it.
- A dry note rules out a likely flood in these cases:
  - The sea reached the flooding level, the note shows that level or more, and the peak was at most
    50 mm above what it shows.
  - The flood would repeat one by waves, and the note shows a sea as high as that one's. That holds
    for the note's own tide even if the waves came later, and for every tide if it also shows waves
    as high.

### The ends of an episode
- Likely floods count toward episodes. A tide with no seen or likely flood ends one, even if it wasn't
  fully measured.
- A warning names each place that flooded at that end and isn't cleared on the tide beside it, in the
  order of the Places table. If that tide wasn't fully measured, the warning says just that.
- A place is cleared on a tide in either of these ways:
  - Its dry note shows a sea at most 50 mm below the peak. If the place's waves on that tide were
    high, the note has to show waves as high too.
  - The peak is no higher than "Dry at", and the place's waves weren't high. If the tide has no wave
    reading, its flood at that end of the episode mustn't have had high waves.

### Names and remarks
- Names that differ only in case are one place, spelled as in the places file, or else as in its
  earliest note. But a wet note that matches no tide keeps its own spelling of an unlisted place.
- The remarks about spikes are in order of time, after those about the zero and before any about gaps.

### What's refused
- Every row needs as many cells as the header. Two columns can't share a name, even ignored ones, but
  several may have an empty name.
- A repeated reading counts once, but two heights for one time are refused, and so are two changes
  of the zero at one time. With `--places`, so are two directions for one wave reading, where a blank
  differs from any direction, and 0 is the same as 360.
- With `--places`, a bad `from_deg` is refused even if its row's height is blank. Any other mistake in
  waves.csv is reported before one about a direction.
- An arc is refused, at its own line, if waves.csv has no `from_deg` column. Two ends in the same
  direction aren't an arc, so they don't need one.
- Levels and changes beyond 30,000 mm either way, and waves above 30 m, are refused, since they're
  marks for missing data. So is a level of -9999, -999 or 9999, unless there's a different level
  within an hour and a meter of it, which a surveyed level never has.
- The gauge's readings are checked both before and after spikes are left out. So a bad one is refused
  even if it would be a spike, and a mark that only a spike made believable is refused after the
  remarks about spikes.
- A row with a quoted cell of several lines is refused, at the line where it begins, if stray quotes
  seem to have swallowed other rows. Any of these shows that:
  - The cell has a comma, and a time between its commas or line breaks.
  - Each of the cell's lines that isn't blank would have as many cells as the header, were its quotes
    ordinary characters.
  - A line after the row's first would be a whole row, were all its ditto marks ordinary characters.
    Those are pairs of quotes that would each be a cell by itself. One pair has to have a comma on
    its first or last line, so a comment that begins and ends with a line break isn't enough.
