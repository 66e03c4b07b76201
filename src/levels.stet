// Finds the sea level that best separates the tides that wet a place from those that left it dry.

// The true flooding level is above `dry_at`, and no higher than `floods_at`.
pub data Levels {
  floods_at: Int?,
  dry_at: Int?,
  overruled: Int,  // how many tides' notes disagree with these levels
}

// How many tides say that this isn't the flooding level. With no level, that's every wet one.
spec fn disagreements(wet: [Int], dry: [Int], floods_at: Int?) -> Int {
  level = floods_at else return wet.size
  wet.count(mm => mm < level) + dry.count(mm => mm >= level)
}

// `dry_at` is the highest dry tide below the flooding level.
spec fn Levels.has_highest_dry(self, dry: [Int]) -> Bool {
  (if @dry_at is some(level) { dry.has(level) })
    and (if @floods_at is some(high) and @dry_at is some(low) { low < high })
    and every mm in dry {
      (@floods_at is some(level) and mm >= level) or (@dry_at is some(top) and mm <= top)
    }
}

// Each level is one that somebody saw, so it never comes from a tide that has no note.
pub spec fn Levels.were_seen(self, wet: [Int], dry: [Int]) -> Bool {
  (if @floods_at is some(level) { wet.has(level) }) and @has_highest_dry(dry)
}

// The flooding level is the survey's, and the rest still comes from the notes.
pub spec fn Levels.follow_survey(self, level: Int, wet: [Int], dry: [Int]) -> Bool {
  @floods_at == level and @has_highest_dry(dry) and @overruled == disagreements(wet, dry, level)
}

// No level overrules fewer tides, and no higher one as few.
pub spec fn Levels.fit_best(self, wet: [Int], dry: [Int]) -> Bool {
  @overruled == disagreements(wet, dry, @floods_at)
    and (every level: Int { @overruled <= disagreements(wet, dry, level) })
    and if @floods_at is some(chosen) {
      @overruled < wet.size and every level: Int {
        if level > chosen { @overruled < disagreements(wet, dry, level) }
      }
    }
}

fn count_below(sorted: [Int], level: Int) -> Int {
  proved require sorted.is_sorted()
  claim result == sorted.count(mm => mm < level)

  sorted.partition_point(mm => mm < level)
}

// `wet` and `dry` hold the sea levels at which the place was seen so. Where they disagree, this
// overrules as few as it can. A tie goes to the higher level, which infers fewer floods.
pub fn fit(wet: [Int], dry: [Int]) -> Levels {
  claim result.were_seen(wet, dry)
  claim result.fit_best(wet, dry)

  wet_sorted = wet.sorted()
  dry_sorted = dry.sorted()
  var floods_at: Int? = none, overruled = wet.size
  for at, level in reverse wet_sorted {
    invariant overruled == disagreements(wet, dry, floods_at)
    invariant every tried in wet_sorted[at..] { overruled <= disagreements(wet, dry, tried) }
    invariant if floods_at is some(chosen) {
      overruled < wet.size and wet_sorted[at..].has(chosen) and every tried in wet_sorted[at..] {
        if tried > chosen { overruled < disagreements(wet, dry, tried) }
      }
    }

    against = count_below(wet_sorted, level) + dry.size - count_below(dry_sorted, level)
    if against < overruled {
      floods_at = level
      overruled = against
    }
  }

  prove every level: Int { is_no_better(wet, dry, level) } by { raise_to_a_flood(wet, dry, level) }

  dry_at = if floods_at is some(level) { dry.filter(mm => mm < level).max() } else { dry.max() }
  Levels { floods_at, dry_at, overruled }
}

// Takes the flooding level as given, and overrules every tide that disagrees with it.
pub fn surveyed(level: Int, wet: [Int], dry: [Int]) -> Levels {
  claim result.follow_survey(level, wet, dry)

  Levels {
    floods_at: level,
    dry_at: dry.filter(mm => mm < level).max(),
    overruled: wet.count(mm => mm < level) + dry.count(mm => mm >= level),
  }
}

// Where the notes agree, a level is always learned, and it's the lowest flood that was seen.
pub proof fn notes_that_agree_teach_a_level(wet: [Int], dry: [Int], lowest: Int) {
  require wet.min() == lowest
  require every mm in dry { mm < lowest }
  claim if fit(wet, dry) returns found {
    found.floods_at == lowest and found.dry_at == dry.max() and found.overruled == 0
  }

  prove disagreements(wet, dry, lowest) == 0
}

spec fn is_no_better(wet: [Int], dry: [Int], level: Int) -> Bool {
  disagreements(wet, dry, level) >= wet.size or any mm in wet {
    mm >= level and disagreements(wet, dry, mm) <= disagreements(wet, dry, level)
  }
}

// Raising a level as far as the next wet tide overrules no more, so only those need to be tried.
proof fn raise_to_a_flood(wet: [Int], dry: [Int], level: Int) {
  claim is_no_better(wet, dry, level)

  if wet.filter(mm => mm >= level).min() is some(next) {
    prove wet.count(mm => mm < next) == wet.count(mm => mm < level)
  }
}
