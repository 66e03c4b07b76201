# Notes

## Open questions
None.

## Rules that must always hold
1. The predicted tide and the additional rise add up to the measured level, in whole millimeters.
2. A missing note never means that a place stayed dry.
3. A logged change to the gauge's zero point never appears as a change in the sea.
4. No flood that somebody saw is left out, whatever a survey says, and none that nobody saw is
   reported as seen.
5. Floods on successive high tides are in the same episode, and each flood is in just one.
6. Waves are only blamed when they were high, and the sea alone isn't known to have been enough.
7. A gap in the gauge's record is never taken for a low sea.
8. A place never counts as withstanding waves that came after its dry note.
9. Where an episode may have gone on unnoticed, the report says so.
10. Waves from outside a place's arc are never blamed for its floods, and a missing direction never
    counts as shelter.
11. An arc never changes a place's level or delay.
12. One place's row in the places file never changes when another place floods, or why.
13. No reading is left out as a spike without a remark that names it.
14. Apart from those remarks, every answer is what it would be with the named readings blanked.
15. Without `--spike`, no reading is left out.
16. A wet note made between a tide's two low waters never goes to a later tide, and no note goes to two.
17. A dry note never shows a level more than 50 mm above the sea one delay earlier.
18. Ditto marks never lose a whole row without a refusal.

## Other rules
- A high tide is a prediction that's the highest within 3 hours on each side, with an hour of
  predictions on each side. A table of just the high and low waters is refused.
- The predicted high water is that prediction, b, unless it and its neighbors, a and c, are evenly
  spaced, and the gauge has a reading between a and c at a time that has no prediction. Then it's
  the top of their parabola, b + (a − c)² / (8 × (2b − a − c)), to the nearest millimeter, with a
  half going up. Its time is always b's.
- A peak is split against its tide's predicted high water, even if it came earlier or later. (The
  rise is what's known as the skew surge.) So a tide that's only late isn't a raised sea.
- A place's waves are the readings as its arc lets them count. Its own `high_waves_m` says which are
  high in every rule here, including those that learn its level and delay.
- A place's delay, "Floods at", "Dry at" and "Overruled" go by the waves from every direction. So a
  flood during a swell from outside its arc teaches no level, and may be "unexplained".
- Readings or predictions more than an hour apart have a gap between them.
- Two high tides are successive if the predictions have no gap between them, or if they're at most
  15 hours apart.
- On a side with no successive tide, low water is 6 hours away, unless a prediction on that side, at
  most 6 hours away, is above the one at high water. Then it's the lowest prediction between the high
  water and the nearest such one, or the earliest of a tie.
- A tide's peak is its highest reading from low water to low water, or the earliest of a tie. It's
  fully measured if there's no gap from an hour after one low water to an hour before the next, or
  within an hour of the peak or the predicted high water.
- A tide's waves are the highest from low water to low water, and a likely flood has those. A seen
  flood's go on until its last wet note if that's later, but leave out every reading after the first
  one at or after that note. If none is left, it has no wave record.
- A seen flood's waves only count as low if the whole record has readings at most 6 hours apart on
  both sides of the predicted high water and its last wet note, and between. Otherwise, unless its
  own waves were high, it counts as having no wave record.
- A tide's notes end at the earliest of these, but never before the low water that follows it:
  - 8 hours after its predicted high water, or after its peak if that's later and fully measured.
  - An hour before the next predicted high water.
  - If its peak is fully measured, an hour before the first later reading that's above that peak.
- A successive tide's notes begin at that very time. Any other tide's begin 4 hours before its
  predicted high water, and the earlier tide's end by then. A wet note that matches no tide is listed
  under "About the records".
- A place that's noted both wet and dry during one tide flooded.
- A dry note shows that the place was dry at the level that the sea had one delay earlier, or at the
  peak if that's within 10 minutes, was fully measured, and is at most 50 mm above that level.
  Otherwise it shows nothing if that time is in a gap, or beyond its tide's low waters. An unknown
  delay counts as none.
- A place's delay is the median over its floods with fully measured peaks, rounded down to a minute.
  It's never negative, and only comes from floods in high waves if there are no others.
- A flood teaches no level if the waves were high or its peak wasn't fully measured. One with no wave
  record only teaches a level if the place has no fully measured flood in waves known to be low.
- Where notes disagree, the flooding level overrules as few tides as it can, and a tie goes to the
  higher level, or to none. An overruled wet note is still reported as a flood.
- Only a dry note or a survey can overrule a wet note. Without those, a puddle of rain that's noted
  as wet lowers the place's flooding level, however many higher tides have no note.
- A survey overrules the dry tides at or above it, and the floods below it that could teach a level.
- Where the sea reached a flooding level, a dry note only rules out the flood if it shows the place
  dry at that level, and the peak was at most 50 mm above what it shows.
- A flood by waves predicts no others if the place was seen dry in a sea as high, with waves as high
  recorded during that tide, at or before the note. Of several dry notes on one tide, the one that
  shows the highest sea counts, or the latest of a tie.
- A dry note that shows a sea as high as in a flood by waves rules out a repeat on its own tide,
  even if the waves came later.
- A peak that wasn't fully measured still counts as reaching any level that its readings reached,
  whether that's a flooding level or the sea of a flood by waves.
- Likely floods count toward episodes. A tide that wasn't fully measured, and has no seen or likely
  flood, ends an episode, and the report says that it may have gone on.
- Where the tide after an episode was fully measured, the report names each place that flooded on
  the episode's last tide and isn't cleared on that one, in the order of the Places table. The same
  goes for the first tide and the one before.
- A tide's dry note clears a place if it shows a sea at most 50 mm below the peak, unless the place's
  waves on that tide were high, and higher than any that it had withstood on that tide by the note.
- At a place with an arc, waves with no direction are never withstood. So after high ones, a dry note
  only clears it if waves as high are known to have come from inside the arc by then.
- "Dry at" clears a place if the peak is no higher, and its waves on that tide weren't high. On a tide
  with no wave reading, it doesn't if the place's flood at that end of the episode had high waves.
- Names that differ only in case are one place, spelled as in the places file, or else as in its
  earliest note.
- A reading at the very time of a change of the zero uses the new zero.
- With `--spike MM`, a gauge reading is a spike if its corrected level is more than MM above both of
  its neighbors', or more than MM below both, and each is at most an hour from it. Neighbors go by
  time, without blanks or repeats, and may be spikes themselves.
- The remarks about spikes are in order of time, after those about the zero and before any about gaps.
- Whatever is refused without `--spike` is refused with it, even if the reading would be a spike. A
  mark for missing data that only a spike made believable is refused after the remarks about spikes.
- A repeated reading counts once, but two heights for one time are refused, and so are two changes
  of the zero at one time. With `--places`, so are two directions for one wave reading, where a blank
  differs from any direction, and 0 is the same as 360.
- With `--places`, a bad `from_deg` is refused even if its row's height is blank.
- An arc is refused, at its own line, if waves.csv has no `from_deg` column. Two ends in the same
  direction aren't an arc, so they don't need one.
- Every row needs as many cells as the header, and two columns can't share a name, even ignored ones.
- A quoted cell may have several lines, but it's refused if it looks like rows that two stray quotes
  have swallowed. It does if it has a time between its commas or line breaks. It also does if each of
  its lines that isn't blank would have as many cells as the header, were its quotes ordinary
  characters. The message has the line where the row begins.
- A row of several lines is also refused if a line after its first would be a whole row, were all its
  ditto marks ordinary characters. Those are pairs of quotes that would each be a cell by itself. A
  comment that begins and ends with a line break isn't enough for that.
- Levels and changes beyond 30,000 mm either way, and waves above 30 m, are refused, since they're
  marks for missing data. So is a level of -9999, -999 or 9999, unless there's a different level
  within an hour and a meter of it, which a surveyed level never has. A spike doesn't count as one.
