# Reviews
The five bugs below have been mended, and the owner has settled every question as the program
answered it at 156afb6.

## 2027-01-09, of 451a9b8
Everything here was seen in the built program. In the made-up records, `h` is the hours since
2026-01-01 00:00, and the run has `--utc-offset Z`. Unless a case says otherwise, predictions are
hourly up to h = 144, the gauge reads the same, the zero never changes, and waves are 1.0 every 3 hours.

### Bugs
**1. A wet note can go to the wrong tide, and then ordinary tides are reported as floods.** It happens
in storms, and where the tides aren't evenly spaced. Nothing warns of it. The program follows the
4-hour rule in NOTES.md, but these answers break that file's rules 4 and 6, or README.md's limit on
delays.

- *One tide a day.* Predictions are 1000 + 400 cos(2π(h − 12)/24), and the gauge reads 400 more all
  through January 3. The only note is `2026-01-03 07:00,Road,wet`, when the sea is at 1504 and rising.
  - Right: one flood, seen on that day's peak of 1800. No other tide gets above 1400.
  - Got: a "seen" flood on January 2, "Floods at" 1400, a delay of 19h00, and all six tides flooded
    by "tide alone". The real flood is listed as one that nobody noted.
- *A surge on a rising tide.* Predictions are 1000 + 150 cos(2π(h − 6)/12), and waves are 3.0. On
  January 2 the gauge reads 1100, 1500 and 1300 at 12:00, 13:00 and 14:00. Road is surveyed at 1400,
  and the note is `2026-01-02 13:00,Road,wet`.
  - Right: one seen flood by a raised sea, since the gauge was above the survey at that very minute.
  - Got: the 06:00 peak of 1150 is "seen" and blamed on "waves?", and ten more such tides are likely
    floods by waves. The peak at 13:00 is only "likely".
- *High tides 10 hours apart.* Predictions are 1000 + 300 cos(2πh/12) + 400 cos(2πh/24 − 1.3), and the
  gauge reads 100 more for 44 ≤ h < 54. The note is `2026-01-03 07:30,Pit,wet`, at low water.
  - Right: the 01:00 peak of 1563 flooded it, with a delay of 6h30. README.md only rules out delays
    of 8 hours or more.
  - Got: the 11:00 peak of 1256 is "seen", the delay is 0h00, and all 12 tides flooded.

It also came up in simulated years of mixed tides, where every note was true and all were wet. With
four storms, one misplaced note among 46 seen floods gave 131 false likely floods. With no storm and
a delay of 6 hours, there were 437. Dry notes put the level right, but a false seen flood remained.

**2. Two ditto marks in the places file lose a row without a word.** Run
`water-rise example --utc-offset +12:00 --places FILE` with:

    place,open_from_deg,open_to_deg,high_waves_m,floods_at_mm,source
    Airstrip,,,,3020,2025 survey
    Clinic,,,,3125,"
    School,,,,3000,"

- Right: it's refused, as such marks are in the records, or else School is reported. README.md says
  that this file is read like the records, and that a listed place is reported even with no notes.
- Got: exit 0, and School appears nowhere. With `same` in place of each mark, it has seven likely
  floods. (NOTES.md only refuses swallowed rows that have a time, which these rows never do.)

### For the owner to decide
These follow README.md or NOTES.md, but could mislead. Here, predictions are
1000 + 500 cos(2π(h − 6)/12) unless they're given.

- **Should a gap in the waves on the next tide warn?** Waves of 4.0 flood a road, in a sea below its
  "Dry at". The buoy reads 2.4 at the next low water, and then nothing for 15 hours. That one reading
  clears the road, so there's no "may have gone on" (rule 9), and no remark about the gap.
- **Should an early dry note hide a later swell?** Waves of 3.0 flood a road at 1500. On another tide
  it's noted dry in a calm, at 1529, and 2.5 hours later come a peak of 1900 and waves of 6.0. There's
  no likely flood, and no warning.
- **Should one tie leave a place with no level?** A road is seen dry at 1500 once, and wet at 1500 once.
  A later peak of 2500 is then no flood.
- **Should a dry note count if the delay is unknown?** A pit is surveyed at 1700, and noted dry at a
  peak of 1800. That rules out the flood, though the water may seep up hours later.
- **Should readings beyond the predictions get a remark?** If the predictions end three days early, a
  sea 300 mm above a surveyed level in those days goes unmentioned. Only the first line's dates show it.
- **Should an hourly gauge show a fall that isn't there?** A sea that's exactly as predicted, with a
  range of 2 m, has a rise of -34 if high water falls between readings and the predictions catch it.
- **Should names that look alike be one place?** `Taro pit` with a doubled, no-break or zero-width
  space is a second place, with its own level.
- **Should these bad numbers be believed?** A -999 where the sea is near 0, which lowered a "complete"
  peak by 27 mm. A lone 4000 beside a blank hour, which makes a flood even with `--spike 300`. A wild
  prediction of 5000, which turns a raised sea into "tide alone".
- **The limits that are already written down do happen.** One puddle noted as wet, one flood with no
  wave record, or one delay of 9 hours made all 8 tides floods. Two bad readings in a row made a false
  flood. `--spike` hid a one-reading surge, and at 50 it hid real tides, though it named each reading.

### Tried, with nothing found
- `--spike` on 400 random records with uneven steps, blanks, repeats, shuffled rows and changes of the
  zero. The remarks matched a separate model, and all three outputs matched blanking by hand.
- The edges of `--spike`'s value, western offsets, the years 0 and 9999, and impossible times.
- CR LF, a byte-order mark, doubled files, an empty file, a pipe for `--places`, a full disk, and names
  with accents, commas, formulas or control characters. A record that's a link out of the folder is
  refused with 2. A file that's cut within its last number is believed.
- A simulated year of two even tides a day, with storms and delays up to 6 hours: no false flood.
- Ten years of one-minute readings, with 30 places and 200,000 notes: 1.5 s and 600 MB. With a change
  of the zero every day, it's 11 s.

## 2027-01-09, of e13140b
A second review of the same code, which looked where the first didn't. Its made-up records follow the
same conventions, and predictions are 1000 + 500 cos(2π(h − 6)/12) unless they're given.

### Bugs
**1. A dry note from before a brief surge counts as dry at its top, and hides the flood.** The gauge
reads every minute, and reads 600 more from 06:04 to 06:08 on January 3. Road is surveyed at 1700. The
only note is `2026-01-03 05:55,Road,dry`, when the gauge read 1500.

- Right: one likely flood at the peak of 2100, and "Dry at" 1500. README.md calls it proved that such a
  peak is a flood unless there's a dry note "in a sea at most 50 mm below the peak". This sea was 600
  below. With the note at 05:53, the flood is reported.
- Got: "0 episodes", and "Overruled" is 1, though the note agrees with the survey. Without the survey,
  "Dry at" is 2100, a sea in which nobody saw the road.

This follows the 10-minute rule in NOTES.md, which README.md doesn't mention.

**2. A sea that's exactly as predicted shows a rise, and a false flood, at the ends of the predictions.**
It happens where one of the day's tides is much lower than the other. Predictions are
1000 + 200 cos(2πh/12) + 600 cos(2πh/24), the gauge reads the same, Reef is surveyed at 700, and there
are no notes.

- Right: every rise is 0, and none of the 12:00 tides, which all peak at 600, floods. README.md says
  that a sea that follows a tide with a range of up to 2 m shows a rise of at most 3 mm.
- Got: the first tide has a "complete" peak of 800 at 06:00, on the ebb of the tide before, with a rise
  of +200 and a likely flood by a "raised sea?". The last tide has a rise of +72. No remark is about
  either.
- Blanking the one prediction at `2026-01-03 01:00` does the same in the middle of the record: the
  12:00 tides on each side get +72 and +200. Then there's a remark about the gap, but both peaks are
  still "complete".

In simulated months with six tidal constituents, it showed in 11 of 300 where the tides were strongly
mixed (up to +145), in 2 of 300 where they were less so, and in none where they were nearly even.

**3. Ditto marks can still swallow a wet note, if its time has a no-break space after it.** This one
takes two slips at once. In this notes.csv, `␣` stands for U+00A0, as pasted text may have:

    time,place,state,who
    2026-01-01 06:00,Road,dry,"
    2026-01-01 18:00␣,Road,wet,"

- Right: it's refused, as it is without that space, or else the flood is reported (rule 4), as it is
  with `same` in place of each mark.
- Got: exit 0, and "0 floods seen".

### For the owner to decide
These follow NOTES.md or a ticket, but could mislead. In the first three, one more true note removes a
likely flood from the report.

- **Should an overruled wet note set the delay?** Road is surveyed at 1700. The January 3 06:00 tide
  peaks at 1900, and Road is noted dry at 11:00, in a sea of 967, so it has a likely flood. Now add a
  puddle, `2026-01-01 11:00,Road,wet`. It's overruled and "unexplained", yet it gives a delay of 5h00,
  so the dry note counts as dry at 1900, and the flood is gone. A flood by waves that's noted 4 hours
  after its peak does the same to a dry note that's as late.
- **Should a second wet note undo the first?** A pit is seen wet in a calm, at a peak of 1700 at 06:00.
  That teaches its level, and a later peak of 1900 is a likely flood. If it's also noted wet at 09:00,
  when waves of 4.0 arrive, the cause becomes "waves?", and the level and that flood are gone. A ticket
  says to go by the last wet note, but rule 6 says not to blame waves if the sea is known to be enough.
- **Should a place withstand a swell that was over before the note?** Waves of 3.0 flood a road at
  1500, and are last read at the next low water. Six hours later it's noted dry at 1500, in waves of
  1.0. That counts as withstanding 3.0, so a later peak of 1900 with waves of 6.0 is no longer a flood.
- **Should a warning cover every place in the episode?** A pit floods at 1700, and on the next tide
  waves flood only a road. The tide after that peaks at 1699, with a dry note for just the road. There's
  no "may have gone on" (rule 9), though nothing rules out a flood at the pit.
- **Should one late puddle outweigh nine dry notes?** A road is noted dry at nine peaks of 1500, and
  wet at one of 1900. One more wet note, 5 hours after another peak of 1500, makes the delay 2h30.
  Then "Floods at" is 1500, nothing is overruled, and all 12 tides flood, including those nine.
- **Should the report warn if every note was made at the sea's high water?** In five runs of a
  simulated year, a pit floods from 2900, an hour late, and each note is true. The delay came out as
  0h00, and "Dry at" as 3005 to 3031, though README.md says that the true level should be above it.
- **Should a stuck gauge be believed?** If it reads 1000 for a whole day, its peaks are "complete".
  One wet note on that day gave "Floods at" 1000, a delay of 6h00, and floods on all 12 tides.
- **Should readings be allowed a second late?** If every other hourly reading is stamped :00:01, no
  tide is fully measured, and nothing is learned. The report does name those tides.
- **Should the CSV output warn that an episode may have gone on?** Only the report does. It's in
  neither `--csv floods` nor the remarks on standard error.
- **Should marks for missing data be refused in the other records?** A `raised_mm` of -9999, -999 or
  9999 is believed, with the usual remark. So are waves of 9.99 and 9.999, with none.

Two small things differ from NOTES.md. The remark for a wet note that matches no tide spells the place
as that note does, and not as the earliest one does. And columns may share a name if it's empty.

### Tried, with nothing found
- 1,500 random ragged records with arcs, surveys and gaps, of which 84 were refused for having no high
  tide. None crashed. The floods stayed the same when the notes were doubled and shuffled, the zero was
  moved, or all directions were turned together. An arc changed nothing in the Places table, one
  place's row left another's floods alone, and the report's counts matched the CSV.
- Files with bare CRs, semicolons, inch marks or trailing NULs, and in UTF-16 or Latin-1, which are all
  refused. Odd ways to write times, offsets and numbers. Negative levels in the CSV output. A folder
  that's given as `.`, through `..` or through a link.
- Fifty years of hourly readings in constant high waves, with 350,000 notes: 6 s. Ten years with 5,000
  places: 0.9 s and 1.1 GB.
