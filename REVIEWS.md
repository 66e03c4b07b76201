# Reviews

## 2027-01-09, of 451a9b8
Everything here was seen in the built program. In the made-up records, `h` is the hours since
2026-01-01 00:00, and the run has `--utc-offset Z`. Unless a case says otherwise, predictions are
hourly up to h = 144, the gauge reads the same, the zero never changes, and waves are 1.0 every 3 hours.

### Bugs
**1. A wet note can go to the wrong tide, and then ordinary tides are reported as floods.** It happens
in storms, and where the tides aren't evenly spaced. Nothing warns of it. The program follows the
4-hour rule in NOTES.md, but these answers break that file's rules 4 and 6, or README.md's limit on
delays.

- *One tide a day.* Predictions are 1000 + 400 cos(2π(h − 12)/24), and the gauge reads 400 more all
  through January 3. The only note is `2026-01-03 07:00,Road,wet`, when the sea is at 1504 and rising.
  - Right: one flood, seen on that day's peak of 1800. No other tide gets above 1400.
  - Got: a "seen" flood on January 2, "Floods at" 1400, a delay of 19h00, and all six tides flooded
    by "tide alone". The real flood is listed as one that nobody noted.
- *A surge on a rising tide.* Predictions are 1000 + 150 cos(2π(h − 6)/12), and waves are 3.0. On
  January 2 the gauge reads 1100, 1500 and 1300 at 12:00, 13:00 and 14:00. Road is surveyed at 1400,
  and the note is `2026-01-02 13:00,Road,wet`.
  - Right: one seen flood by a raised sea, since the gauge was above the survey at that very minute.
  - Got: the 06:00 peak of 1150 is "seen" and blamed on "waves?", and ten more such tides are likely
    floods by waves. The peak at 13:00 is only "likely".
- *High tides 10 hours apart.* Predictions are 1000 + 300 cos(2πh/12) + 400 cos(2πh/24 − 1.3), and the
  gauge reads 100 more for 44 ≤ h < 54. The note is `2026-01-03 07:30,Pit,wet`, at low water.
  - Right: the 01:00 peak of 1563 flooded it, with a delay of 6h30. README.md only rules out delays
    of 8 hours or more.
  - Got: the 11:00 peak of 1256 is "seen", the delay is 0h00, and all 12 tides flooded.

It also came up in simulated years of mixed tides, where every note was true and all were wet. With
four storms, one misplaced note among 46 seen floods gave 131 false likely floods. With no storm and
a delay of 6 hours, there were 437. Dry notes put the level right, but a false seen flood remained.

**2. Two ditto marks in the places file lose a row without a word.** Run
`water-rise example --utc-offset +12:00 --places FILE` with:

    place,open_from_deg,open_to_deg,high_waves_m,floods_at_mm,source
    Airstrip,,,,3020,2025 survey
    Clinic,,,,3125,"
    School,,,,3000,"

- Right: it's refused, as such marks are in the records, or else School is reported. README.md says
  that this file is read like the records, and that a listed place is reported even with no notes.
- Got: exit 0, and School appears nowhere. With `same` in place of each mark, it has seven likely
  floods. (NOTES.md only refuses swallowed rows that have a time, which these rows never do.)

### For the owner to decide
These follow README.md or NOTES.md, but could mislead. Here, predictions are
1000 + 500 cos(2π(h − 6)/12) unless they're given.

- **Should a gap in the waves on the next tide warn?** Waves of 4.0 flood a road, in a sea below its
  "Dry at". The buoy reads 2.4 at the next low water, and then nothing for 15 hours. That one reading
  clears the road, so there's no "may have gone on" (rule 9), and no remark about the gap.
- **Should an early dry note hide a later swell?** Waves of 3.0 flood a road at 1500. On another tide
  it's noted dry in a calm, at 1529, and 2.5 hours later come a peak of 1900 and waves of 6.0. There's
  no likely flood, and no warning.
- **Should one tie leave a place with no level?** A road is seen dry at 1500 once, and wet at 1500 once.
  A later peak of 2500 is then no flood.
- **Should a dry note count if the delay is unknown?** A pit is surveyed at 1700, and noted dry at a
  peak of 1800. That rules out the flood, though the water may seep up hours later.
- **Should readings beyond the predictions get a remark?** If the predictions end three days early, a
  sea 300 mm above a surveyed level in those days goes unmentioned. Only the first line's dates show it.
- **Should an hourly gauge show a fall that isn't there?** A sea that's exactly as predicted, with a
  range of 2 m, has a rise of -34 if high water falls between readings and the predictions catch it.
- **Should names that look alike be one place?** `Taro pit` with a doubled, no-break or zero-width
  space is a second place, with its own level.
- **Should these bad numbers be believed?** A -999 where the sea is near 0, which lowered a "complete"
  peak by 27 mm. A lone 4000 beside a blank hour, which makes a flood even with `--spike 300`. A wild
  prediction of 5000, which turns a raised sea into "tide alone".
- **The limits that are already written down do happen.** One puddle noted as wet, one flood with no
  wave record, or one delay of 9 hours made all 8 tides floods. Two bad readings in a row made a false
  flood. `--spike` hid a one-reading surge, and at 50 it hid real tides, though it named each reading.

### Tried, with nothing found
- `--spike` on 400 random records with uneven steps, blanks, repeats, shuffled rows and changes of the
  zero. The remarks matched a separate model, and all three outputs matched blanking by hand.
- The edges of `--spike`'s value, western offsets, the years 0 and 9999, and impossible times.
- CR LF, a byte-order mark, doubled files, an empty file, a pipe for `--places`, a full disk, and names
  with accents, commas, formulas or control characters. A record that's a link out of the folder is
  refused with 2. A file that's cut within its last number is believed.
- A simulated year of two even tides a day, with storms and delays up to 6 hours: no false flood.
- Ten years of one-minute readings, with 30 places and 200,000 notes: 1.5 s and 600 MB. With a change
  of the zero every day, it's 11 s.
