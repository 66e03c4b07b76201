# What Made the Water Rise

`water-rise` joins a tide gauge's readings with islanders' notes of places seen wet or dry. It learns
each place's flooding level and delay, groups floods on successive high tides into episodes, and
says whether the tide, a raised sea or waves best explain each flood. It also lists the floods that
probably happened when nobody was looking.

    stet build -o out/water-rise
    out/water-rise example --utc-offset +12:00
    out/water-rise example --utc-offset +12:00 --high-waves 3 --csv floods

example/ holds ten days of made-up records, and [this is their report](test/example-report.txt).

| Option | What it does |
|-|-|
| `--utc-offset +12:00` | Sets the local time of the output, and of any time that has no offset of its own. Without it, the output is in UTC, and such times are refused. |
| `--high-waves METERS` | Sets the height from which waves may flood a place. It's 2.5 by default. |
| `--csv floods`, `--csv tides` | Prints every flood, or every high tide, as CSV in place of the report. Remarks about the records then go to standard error. |

It exits with 1 for a mistake in the records, 2 for a wrong option or a file that it can't read, and
3 if its output was lost.

## The records
The folder needs all five files, in UTF-8, though zero.csv, waves.csv and notes.csv may have just
a header. Rows may be in any order, and other columns are ignored. A time is written like
`2026-02-18 17:30` or `2026-02-18T05:30:00Z`. Leave a level or a height blank where it's missing, and
blank out any faulty readings, since each one is believed.

| File | Columns | What it holds |
|-|-|-|
| gauge.csv | `time,level_mm` | Readings as the gauge gave them, at least hourly. |
| predictions.csv | `time,level_mm` | The predicted tide above the gauge's original zero, at least hourly, and best at the same times as the readings. |
| zero.csv | `time,raised_mm` | Each change of the zero. It's positive if the zero went up, so that the same sea reads lower from then on. If the predictions have another zero, log the difference as a change before the first reading. |
| waves.csv | `time,height_m` | Wave heights. |
| notes.csv | `time,place,state` | `wet` or `dry`, for flooding from the sea. Dry notes matter as much as wet ones, and tell the most at the place's own high water. |

## Reading the report
A place's **Floods at** is the lowest peak that was seen to flood it without high waves, and **Dry
at** is the highest sea below that at which it was seen dry. Its true flooding level should be
between them. **Overruled** counts the tides that were left out of both because their notes
disagree. **Delay** runs from the sea's peak to the middle of a flood there. A peak with `>=` is
near a gap in the readings, and may have been higher.

A flood is **seen** if it has a wet note. It's **likely** if the sea reached the flooding level, or
if both the sea and the waves were as high as in a flood by waves that was seen there, unless a dry
note rules it out.

| Cause | What it means |
|-|-|
| tide alone | The sea reached the flooding level, and so did the predicted tide. |
| raised sea | The sea reached it only with the additional rise. |
| waves | The sea didn't reach it, or it isn't known, and the waves were high. |
| raised sea?, waves? | The same, but no dry note shows that the place stays dry without that cause. |
| unexplained | The sea didn't reach it, and the waves were low. It may have been rain. |
| unknown | The gauge or the wave record has a gap. |

## What's proved
- A peak's predicted tide and additional rise add up to its measured level, in whole millimeters.
- The correction for the zero point adds exactly the changes that were logged by each reading's
  time, so one more logged change leaves every corrected level as it was.
- Given a place's notes for each tide, it counts as wet on just the tides with a wet note, and as dry
  only on tides with a dry note. Its floods are marked as seen on just the tides where it was wet.
- If a tide's peak reached a place's flooding level, only a dry note can keep that from being a flood.
- Waves are blamed just when they were high and a fully measured peak didn't reach a known flooding
  level. A raised sea is only blamed when the sea was above its prediction.
- Given which tides flooded and which are successive, each flooded tide is in exactly one episode,
  and each episode is a whole run of successive flooded tides.

## What's only tested
Reading the files, finding the high tides, their peaks and the gaps, matching notes to tides, choosing
the best level and delay, predicting floods by waves, joining these steps and printing are only
tested. The tests compare the analysis with a plain model, and run the built program on ten simulated
years whose true levels and delays are known. It hasn't been tried on a real atoll's records.

Ten years of readings for every minute take about a second and 400 MB.
