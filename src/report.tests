import ./fixtures { crest, dry, series_of, tides_of, wet }
import ./notes { Note }
import ./sea { Sea }
import ./sites { Sites }

type Grade = Int where 0 <= it <= 3

type Swell = absent | at_peak | after_peak

// One tide at a place, and whether anybody looked at the place at its peak.
data Event { height: Grade, swell: Swell, is_noted: Bool }

type Events = List<Event> where 1 <= it.size <= 8

// The truth, which the program only learns of through the notes.
data Truth { floods_at: Grade, is_exposed: Bool }

fn Event.floods(self, truth: Truth) -> Bool {
  @height >= truth.floods_at or (@swell is not :absent and truth.is_exposed)
}

fn Event.is_wet_at_peak(self, truth: Truth) -> Bool {
  @height >= truth.floods_at or (@swell is :at_peak and truth.is_exposed)
}

test "wherever a place was really flooded beside an episode, the report warns" (
  events: Events,
  truth: Truth,
) {
  var waves = List<(Int, Int)>(), written = List<Note>()
  for i, event in events {
    waves.push((12 * i + 6, if event.swell is :at_peak { 3000 } else { 1000 }))
    if event.swell is :after_peak { waves.push((12 * i + 7, 3000)) }
    if event.is_noted {
      is_wet = event.is_wet_at_peak(truth)
      written.push(if is_wet { wet("Pit", crest(i)) } else { dry("Pit", crest(i)) })
    }
  }

  levels = tides_of(events.map(event => 1200 + 20 * event.height))
  found = Findings.new(Sea.new(levels, [], levels, series_of(waves)), written, Sites.new(2500))
  text = report(found, [], times.utc)
  sections = text.split_text("\n\n").filter(part => part.starts_with("Episode "))
  for i, episode in found.episodes {
    if events.get(episode.first - 1) is some(before) and before.floods(truth) {
      expect sections[i].contains("It may have begun earlier")
    }

    if events.get(episode.last + 1) is some(after) and after.floods(truth) {
      expect sections[i].contains("It may have gone on")
    }
  }
}

test "a warning names a likely flood's place too, and shows no control characters" {
  levels = tides_of([1500, 1500, 1499])
  sea = Sea.new(levels, [], levels, series_of([]))
  text = report(Findings.new(sea, [wet("Pit\u{1b}\n2", crest(0))], Sites.new(2500)), [], times.utc)
  expect text.contains("a flood on the tide after it (Pit\u{fffd}\u{fffd}2).\n")
}

test "a tide with no wave reading only leaves a doubt beside a flood in high waves" {
  levels = tides_of([1000, 1500, 1000, 1200])
  (mm, is_warned) = each((2499, false), (2500, true))
  sea = Sea.new(levels, [], levels, series_of([(18, mm)]))
  found = Findings.new(sea, [wet("Pit", crest(1)), dry("Pit", crest(3))], Sites.new(2500))
  text = report(found, [], times.utc)
  expect text.contains("on the tide before it (Pit)") == is_warned
  expect text.contains("on the tide after it (Pit)") == is_warned
}
