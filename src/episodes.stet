// Groups flooding on successive high tides into episodes.

pub data Step { has_flood: Bool, follows_previous: Bool }

// The indexes of the first and last tides.
pub data Episode { first: Size, last: Size }

// Whether this tide and the one before it flooded one after the other.
spec fn continues(steps: [Step], i: Int) -> Bool {
  0 < i < steps.size and steps[i].has_flood and steps[i].follows_previous and steps[i - 1].has_flood
}

pub spec fn Episode.has(self, index: Int) -> Bool { @first <= index <= @last }

// Whether the episodes are in order, and don't overlap.
pub spec fn are_in_order(episodes: [Episode], steps: [Step]) -> Bool {
  every k, episode in episodes {
    episode.first <= episode.last < steps.size
      and every j in 0..k { episodes[j].last < episode.first }
  }
}

pub spec fn hold_every_flood(episodes: [Episode], steps: [Step]) -> Bool {
  every i, step in steps {
    if step.has_flood {
      any episode in episodes { episode.has(i) }
    }
  }
}

// Whether each holds only floods on successive tides, and can't be made longer at either end.
pub spec fn are_whole_runs(episodes: [Episode], steps: [Step]) -> Bool {
  every episode in episodes {
    steps.get(episode.first)?.has_flood == true
      and (every i in episode.first + 1..=episode.last { continues(steps, i) })
      and not continues(steps, episode.first)
      and not continues(steps, episode.last + 1)
  }
}

pub fn group(steps: [Step]) -> List<Episode> {
  claim are_in_order(result, steps)
  claim hold_every_flood(result, steps)
  claim are_whole_runs(result, steps)

  var episodes = List<Episode>(), first = 0
  while first < steps.size {
    if not steps[first].has_flood {
      first += 1
      continue
    }

    last = last_of_run(steps, first)
    episodes.push(Episode { first, last })
    first = last + 1
  }

  episodes
}

fn last_of_run(steps: [Step], first: Size) -> Size {
  require first < steps.size and steps[first].has_flood
  claim first <= result < steps.size and not continues(steps, result + 1)
  claim every i in first + 1..=result { continues(steps, i) }

  var last = first
  while steps.get(last + 1) is some(next) and next.has_flood and next.follows_previous { last += 1 }
  last
}
