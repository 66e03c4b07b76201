# Notes

## Open questions
- **Do floods on every other tide make one episode?** Where one of the day's two high tides is much
  lower, a king tide floods once a day. The spec says "successive high tides", so each day is then
  an episode of its own.
- **Which predicted tide is a peak split against?** The predicted high water of the same tide, even
  if the peak came a little earlier or later. (The rise is what's known as the skew surge.) So a
  tide that's only late doesn't look like a raised sea.
- **How high are high waves?** The spec doesn't say. It's 2.5 m unless the user gives another
  height, and it's the same for every place and direction.
- **Should silence cast doubt on a stray wet note?** A puddle of rain that's noted as wet lowers the
  place's flooding level, and only a dry note can overrule it, since a missing note says nothing.

## Rules that must always hold
1. The predicted tide and the additional rise add up to the measured level, in whole millimeters.
2. A missing note never means that a place stayed dry.
3. A logged change to the gauge's zero point never appears as a change in the sea.
4. No flood that somebody saw is left out, and none that nobody saw is reported as seen.
5. Floods on successive high tides are in the same episode, and each flood is in just one.
6. Waves are only blamed when they were high, and the sea was below the place's flooding level.
7. A gap in the gauge's record is never taken for a low sea.
