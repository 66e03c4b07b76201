# What Made the Water Rise

`water-rise` is a command for sea level observers on an atoll. It joins a tide gauge's readings with
islanders' notes of places seen wet or dry, and says whether the tide, a raised sea or waves best
explain each flood. It learns how high the sea has to be to flood each place, and how long the water
takes to get there. It also lists the floods that probably happened when nobody was looking.

## Trying it
The folder example/ holds ten days of made-up records. These commands build the program and print a
report on them, in a local time that's 12 hours ahead of UTC:

    stet build -o out/water-rise
    out/water-rise example --utc-offset +12:00

Here are some lines of [the report](test/example-report.txt):

    20 high tides, from 2026-02-13 13:00 to 2026-02-23 07:00 (UTC+12:00).
    2 episodes, with 15 floods seen and 2 more likely.
    ...
    Places
      Place        Floods at  Dry at  Delay  Tides wet  Tides dry  Overruled
      Airstrip          3028    2961   1h20          6          5          0
      Lagoon road       3132    3039   0h00          1         10          0
      Ocean road           -    3132   0h00          1          9          0
      Taro pit          2974    2854   2h15          7          4          0
    ...
    Episode 2: 8 high tides
      Peak              Measured  Predicted  Rise  Waves  Place        Flood   Cause
      2026-02-17 16:00      2974       2917   +57    1.6  Taro pit     seen    raised sea?
      2026-02-18 04:00      3028       2941   +87    1.6  Airstrip     likely  raised sea
                                                     1.6  Taro pit     seen    raised sea?

So a sea of 3028 mm is enough to flood the airstrip, about 1 hour and 20 minutes after its peak.
Nobody noted it at 04:00 on February 18, but the sea was that high, so it probably flooded then too.
The predicted tide was only 2941 mm, and it took a rise of 87 mm more to get there.

To report on your own atoll, put five files in a folder, as "The records" describes, and name that
folder in place of `example`.

## Reading the report
Levels are in millimeters above the gauge's original zero, and waves are in meters.

**The table of places** comes first.

- **Floods at** is the place's flooding level. It's the lowest peak that was seen to flood the place
  without high waves, unless you give a surveyed level in the places file.
- **Dry at** is the highest sea below that at which it was seen dry. Its true flooding level should be
  between the two.
- **Delay** runs from the sea's peak to the middle of a flood there, since water can seep up inland
  later.
- **Tides wet** counts the tides with a wet note, and **Tides dry** counts those on which a dry note
  shows how high a sea the place withstood.
- **Overruled** counts the tides that were left out of both levels because their notes disagree with
  others, or with the survey.

A dry note shows the sea as it was one delay earlier. Within 10 minutes of a fully measured peak it
shows that peak, but only if the sea was then at most 50 mm below it.

**The episodes** come next. An episode is a run of successive high tides that each flooded some place,
and it has a line for each flood.

- **Measured** is the tide's peak, which is the **Predicted** high water plus the additional **Rise**.
  A peak with `>=` wasn't fully measured: its tide has a gap in the readings, so it may have been
  higher.
- **Waves** gives the height of the waves that count at that place.
- **Flood** is "seen" if there's a wet note. It's "likely" if the sea reached the flooding level, or if
  both the sea and the waves were as high as in a flood by waves that was seen there, unless a dry
  note rules it out.
- **Cause** is one of these:

| Cause | What it means |
|-|-|
| tide alone | The sea reached the flooding level, and so did the predicted tide. |
| raised sea | The sea reached it only with the additional rise. |
| waves | The sea didn't reach it, or it isn't known, and the waves were high. |
| raised sea?, waves? | The same, but no dry note shows that the place stays dry without that cause. |
| unexplained | The sea didn't reach it, and the waves were low. It may have been rain, or a swell from outside an arc that's too narrow. |
| unknown | The gauge or the wave record has a gap. |

An episode **may have gone on**, or **begun earlier**, if the tide beside it wasn't fully measured,
or if no note rules out a flood then at a place that flooded at that end. Those places are named. A
dry note doesn't rule one out if higher waves came after it, and were high. Nor does "Dry at", if the
flood had high waves and the tide beside it has no wave reading.

The report then lists the likely floods again, and those that waves explain better. It ends with
**About the records**, which has any remarks on what was corrected, missing or left out.

## The records
The folder needs all five files, in UTF-8, though zero.csv, waves.csv and notes.csv may have just
a header. Rows may be in any order, and other columns are ignored. A time is written like
`2026-02-18 17:30` or `2026-02-18T05:30:00Z`. Leave a level or a height blank where it's missing, and
blank out any faulty readings. The usual marks for a missing level, such as -9999, are refused, but any
other reading is believed, unless `--spike` leaves it out. A quoted comment may have several lines,
but it's refused if they look like rows between two ditto marks (`"`).

| File | Columns | What it holds |
|-|-|-|
| gauge.csv | `time,level_mm` | It has the readings as the gauge gave them, at least hourly. |
| predictions.csv | `time,level_mm` | It has the predicted tide above the gauge's original zero, at least hourly. Where the readings are finer, high water is the top of a parabola through three even predictions, which can be a few millimeters out. |
| zero.csv | `time,raised_mm` | It logs each change of the gauge's zero. The amount is positive if the zero went up, so that the same sea reads lower from then on. If the predictions have another zero, log the difference as a change before the first reading. |
| waves.csv | `time,height_m` | It has the heights of the waves, at least every 6 hours. With `--places`, a column `from_deg` may say where they came from, or be blank if that's unknown. |
| notes.csv | `time,place,state` | Each note says that a place was `wet` or `dry`, and is only about flooding from the sea. Dry notes matter as much as wet ones, and tell the most at the place's own high water. |

## Options
| Option | What it does |
|-|-|
| `--utc-offset +12:00` | Sets the local time of the output, and of any time that has no offset of its own. Without it, the output is in UTC, and such times are refused. |
| `--high-waves METERS` | Sets the height from which waves may flood a place. It's 2.5 by default, and can't be 0 with `--places`. |
| `--places FILE` | Says which way places face, what waves are high there, and how high they lie. See "The places file". |
| `--spike MM` | Leaves out the gauge's lone wild readings. MM is a whole number of millimeters from 1 to 30000. See "Spikes". |
| `--csv floods`, `--csv tides` | Prints every flood, or every high tide, as CSV in place of the report. Remarks about the records then go to standard error. |

For example, this prints every flood as CSV, and counts waves as high from 3 m:

    out/water-rise example --utc-offset +12:00 --high-waves 3 --csv floods

The program exits with 1 for a mistake in the records, 2 for a wrong option or a file that it can't
read, and 3 if its output was lost.

## Spikes
A gauge sometimes gives one wild reading, which can look like a flood. This leaves such readings out:

    out/water-rise example --utc-offset +12:00 --spike 300

With `--spike MM`, a reading in gauge.csv is a spike if it's more than MM above both the reading before
it and the one after it, or more than MM below both.

- Both neighbors must be at most an hour from it, so the first and last readings are always kept.
- Neighbors go by time. Blank rows are skipped, and a repeated reading counts once.
- Every reading is judged once, before any is left out, so a spike still serves as a neighbor.
- Readings are compared after the zero is corrected, so a logged change neither makes nor hides a spike.

A spike then counts as blank, and may leave a gap. "About the records" names each one, with the
number that's in gauge.csv and the local time:

    The gauge's reading of 4179 at 2026-01-02 07:00 was left out as a spike.

Predictions and waves aren't screened. A mark for missing data, such as -9999, is still refused, and
so is one that only passed for a real level because a spike was near it.

## The places file
A places file tells the program what you know of each place apart from its notes. This command prints
[a report that uses one](test/example-places-report.txt):

    out/water-rise example --utc-offset +12:00 --places example/places.csv

The file is read like the records, and needs all five columns, though any cell but the name may be
blank. This is example/places.csv:

    place,open_from_deg,open_to_deg,high_waves_m,floods_at_mm
    Airstrip,,,,3020
    Clinic,,,,3125
    Lagoon road,225,315,,
    Ocean road,45,135,2.8,

| Column | What it says |
|-|-|
| `place` | This is the name, which matches the notes in any case, and is printed as it's spelled here. List each place once. It's reported even if it has no notes. |
| `open_from_deg`, `open_to_deg` | These give the arc from which waves reach it. It runs clockwise, includes its ends, and may cross north. Give both ends or neither. If they're in the same direction, it's open all round. |
| `high_waves_m` | This is the height from which waves may flood it, in place of `--high-waves`. It has to be above 0. |
| `floods_at_mm` | This is its surveyed flooding level, above the gauge's original zero. |

Directions are degrees from 0 to 360, with at most 3 decimals, and both 0 and 360 are north. An arc
needs waves.csv to have `from_deg`. For that place, a reading from outside the arc counts as 0 m. One
with no direction counts in full, but the place never counts as withstanding it. An arc may be drawn
too narrow, so the place's level and delay are still learned with waves from every direction, and
`--csv tides` shows all waves too.

A survey replaces the learned "Floods at", whatever the notes say, and "About the records" gives
both. It's no dry note, so it neither removes a "?" nor rules out a flood beside an episode. So in
the example, the clinic has a likely flood by a "raised sea?", though nobody ever noted it.

## Limits

### Episodes
- **Floods on every other tide are separate episodes.** Where one of the day's two high tides is much
  lower, each day of a king tide is an episode of its own.
- **Only the report warns that an episode may have gone on,** or begun earlier. The CSV output doesn't,
  and nor do its remarks.

### A note's tide, and delays
- **A note made after low water can still go to the wrong tide,** most of all at a place with a long
  delay. It stays with the earlier tide for at most 8 hours after high water or a late peak, and
  leaves it an hour before the next high water or a higher sea. [NOTES.md](NOTES.md) has the rule.
- **Delays of 8 hours or more can't be learned,** unless the flood comes before low water, or the peak
  was early. Such a wet note goes to the next tide.
- **An overruled wet note still sets the delay,** and the delay decides which sea a dry note shows. So
  one puddle that's noted 5 hours after a peak can make a dry note that's as late count for its own
  tide's peak, and hide a flood.
- **One late wet note can outweigh many dry notes** in the same way. With the longer delay, dry notes
  that were made at the peak only show a lower sea.
- **An unknown delay counts as none.** A dry note at the peak then rules out a flood, though the water
  may seep up hours later.

### Flooding levels
- **A second wet note during a swell undoes a level that was learned in a calm.** A flood's waves run
  until its last wet note, so that flood then teaches no level.
- **One wet note and one dry note at the same level leave no level,** if they're all that a place has.
  Even a much higher sea is then no flood.
- **A gauge that dries out at low water teaches no levels,** since a gap makes its tide's peak partial.
- **Floods with no wave record may teach a level,** if the place has none in a known calm. That
  misleads if the buoy fails in storms.

### Waves
- **An early dry note hides a later swell on its tide.** If it shows a sea as high as in a flood by
  waves, that flood isn't taken to have been repeated on its tide, however high the waves then get.
- **A place counts as withstanding a swell that was over before its dry note,** if both were on one
  tide. Later swells may then bring no likely flood.
- **The first wave reading after a note may show a swell that came later.** It still counts for that
  flood, so the further apart the readings are, the likelier waves are to be wrongly blamed.
- **A wave reading has only one direction,** so a second swell is missed. If the buoy gives a western
  swell's direction, an eastern shore counts as sheltered, even if another is running from the east.

### The gauge and the predictions
- **A stuck gauge is believed.** Its tides count as fully measured, and can teach a false level.
- **A `raised_mm` of -9999 is believed,** though it may be a mark for missing data. It gets the same
  remark as any other change of the zero.
- **Readings beyond the predictions get no remark,** however high they are. Check the dates in the
  report's first line.
- **Predictions that stop too soon can show a false rise,** and a false flood. Where they end, or have
  a gap, before they climb above a low tide's high water, that tide still reaches 6 hours. So it may
  take its peak from the slope of a higher one. Give predictions for 6 hours beyond the tides you need.

### Spikes
- **Two bad readings in a row are believed,** even with `--spike`, unless they're more than MM apart.
- **A real surge that shows in only one reading is left out** by `--spike`.
- **Too small an MM cuts the tops off real tides** where readings are hourly. A tide with a range of
  2 m falls about 130 mm in the hour after high water.
- **A spike can take a good neighbor with it,** where the tide moves more than MM between readings.
  Both are named.

### Names and quotes
- **Names that differ in their inner spaces are different places.** `Taro pit` with two spaces, or with
  a no-break space, gets a level of its own.
- **Ditto marks can swallow a row that has too few or too many cells,** unless they also swallow a
  whole row, or a time.

## What's proved
A test tries the program on some records, while a proof covers any records on which the analysis
finishes. In short, these things are proved of the records once they've been read:

- The predicted tide and the additional rise add up to the measured peak.
- A logged change of the gauge's zero never looks like a change in the sea.
- Every wet note becomes a seen flood, or is set apart because no tide was predicted then.
- A place never counts as dry on a tide unless somebody noted it dry.
- Waves are only blamed for a flood if high ones were recorded.
- Floods on successive high tides are in the same episode.

Reading the files, printing the results and the length of each delay are only tested, as are the other
jobs under "What's only tested". The proofs show that the program follows its rules, and those rules
can still mislead, as "Limits" says. It hasn't been tried on a real atoll's records.

### In detail
The proofs begin with the records once they've been read, and end with the list of floods that's to
be printed. [NOTES.md](NOTES.md) defines the terms, and src/rules.stet has the claims about the whole
analysis.

A note's tide is chosen by the rule in NOTES.md, and the claims below take that choice as given. It can
still be the wrong tide, as "Limits" says.

- **Peaks.** Each tide's peak is its highest corrected reading. The predicted high water and the
  additional rise add up to it, in whole millimeters. The parabola is used just where NOTES.md says.
- **The zero.** Each reading is corrected by exactly the changes that were logged by its time. Two
  gauges that read the same sea give the same levels and peaks, however their zeros were moved.
- **Spikes.** `--spike` picks out every spike and nothing else, in order of time, and keeps the other
  readings as they were. Moving the gauge's zero neither makes nor hides a spike.
- **Tides.** The high tides are just the predicted high waters. Which are successive, and which
  readings and notes belong to each, follow NOTES.md. On a side with no successive tide, a tide never
  takes in a prediction that's above the one at its high water.
- **A note's tide.** A note made before a tide's ebb has reached low water never goes to a later tide,
  and no note goes to two. One made at a predicted high water goes to that tide. None goes to a fully
  measured peak that's over, if the gauge read higher at the time of the note.
- **Seen floods.** Whatever a survey says, every wet note is in a seen flood at its place and tide,
  or is set apart because no tide was predicted then. A flood is marked as seen just if it has a wet
  note.
- **Silence.** A peak that reached a place's flooding level is a flood, unless the place has a dry note
  on that tide, and the sea one delay before it was at most 50 mm below the peak. No tide counts as
  dry without a dry note.
- **Dry notes.** A dry note never shows a level more than 50 mm above the sea one delay earlier.
- **Likely floods.** A flood is likely in just the cases under "Reading the report". NOTES.md says
  which dry notes rule one out.
- **Levels.** A learned flooding level is a fully measured peak that was seen to flood the place. It
  overrules as few tides as it can, and a tie goes to the higher level, or to none. If any flood can
  teach a level and the notes agree, the level is the lowest such flood.
- **Surveys.** A surveyed level is the place's flooding level, and "Dry at" is the highest dry tide
  below it. "Overruled" counts the dry tides at or above it, and the floods below it that could teach
  a level.
- **Arcs.** Waves that are known to be from outside a place's arc are never blamed for its floods. A
  missing direction never makes a flood's waves lower, and the place never counts as withstanding
  such waves. An arc never changes a place's levels or delay.
- **Episodes.** Each flood is listed once, with its own tide. Two floods are in the same episode just
  if every tide from one to the other flooded, and those tides are successive.
- **Warnings.** A flooded place is picked for a warning unless a dry note or its "Dry at" rules out a
  flood on the tide beside, as NOTES.md says. If high waves were recorded on that tide and count at the
  place, it takes a dry note after waves as high. Waves that the buoy missed may bring no warning.
- **Causes.** Each flood has the cause that the table above gives. Waves are only blamed if high ones
  were recorded during its tide or by its last wet note, and no reading of that tide reached a known
  flooding level. A raised sea is only blamed if the peak was above the predicted high water.
- **Late waves.** A seen flood's waves stop at the first reading at or after its last wet note. A place
  only counts as withstanding waves that were recorded by its dry note. That note can still rule out
  a flood on its own tide, even if a swell came later.
- **Gaps in the gauge.** A peak is fully measured just if its tide has no gap, apart from the first and
  last hour, and there's none within an hour of the peak or the predicted high water. Any other peak
  teaches no flooding level, and no cause says that it was too low. A dry note shows nothing about a
  time that's in a gap.
- **Gaps in the waves.** A seen flood's waves only count as low if their record has no gap of over 6
  hours from high water to its last wet note. On a tide with no wet note, one low reading is enough.

## What's only tested
These jobs and facts are tested, but not proved:

- **Reading the files and the options,** including times and their offsets, marks for missing data
  and stray quotes, and that ditto marks never lose a whole row.
- **Printing** the report, its remarks and the CSV tables. That includes the `>=` on a partial peak,
  the warnings that an episode may have gone on or begun earlier, and the remark for a wet note that
  was set apart.
- **Which tides a warning compares,** and that there's one if the tide beside an episode wasn't fully
  measured.
- **That each spike is named, with the right number and time.** It's only proved that the list of
  remarks has one for each spike that it's given.
- **That `--spike` answers as if the spikes had been blanked by hand,** apart from their remarks, and
  that nothing is left out without it.
- **How near the parabola is to a real tide.** A sea that follows a tide with a range of up to 2 m
  shows a rise of at most 3 mm, unless the predictions stop too soon. An hourly gauge can miss the
  top, so its rise can be about 35 mm too low.
- **That uneven tides show no rise** where the gauge reads just what's predicted.
- **The length of a delay.** It's only proved that a place has one just if a flood there had a fully
  measured peak, and that it isn't negative. What's proved of dry notes takes the delay as given.
- **The sea between two readings,** which is only proved to lie between their levels.
- **Which spellings are one place,** which of them is printed, and the order of the places.
- **That a listed place is reported even if it has no notes.**
- **That one place's row leaves the other places' floods alone.** It's only proved that each place is
  worked out from its own notes and its own row.
- **That the analysis finishes.** Overflow, indexes and the order of the readings are checked as it
  runs, wherever they aren't proved.

The tests compare the analysis with a plain model of all the rules, on a thousand sets of made-up
records with gaps, ties, late peaks, brief surges, delays and changes of the zero, with and without a
places file. They follow 60 of those from the files to each kind of output. They also run the built
program on ten simulated years whose true levels and delays are known, and on two years at two shores
that face opposite ways. With 21 wild readings, the ten years have 45 more floods, and with `--spike`,
none.

## Speed
Ten years of readings for every minute take about two seconds and 400 MB. A thousand listed places
with arcs add about a second and a half. `--spike` adds a few tenths of a second, but if every one of
those readings is a spike, the run takes up to five seconds and 1.8 GB.

## Working on it
`stet prove --thorough` checks the proofs, and `stet test --thorough --scripts` runs all the tests.
A module's own tests are beside it in src/. Those that run the whole command are in src/main.tests
and, by subject, in src/cases/. The scripts in test/ run the built program.
