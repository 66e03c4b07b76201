// Finds the sea level that best separates the tides that wet a place from those that left it dry.

// The true flooding level is above `dry_at`, and no higher than `floods_at`.
pub data Levels {
  floods_at: Int?,
  dry_at: Int?,
  overruled: Int,  // how many tides' notes disagree with these levels
}

fn count_below(sorted: [Int], level: Int) -> Int { sorted.partition_point(mm => mm < level) }

// `wet` and `dry` hold the sea levels at which the place was seen so. Where they disagree, this
// overrules as few as it can. A tie goes to the higher level, which infers fewer floods.
pub fn fit(wet: [Int], dry: [Int]) -> Levels {
  // Each level is one that somebody saw, so it never comes from a tide that has no note.
  claim if result.floods_at is some(level) { wet.has(level) }
  claim if result.dry_at is some(level) { dry.has(level) }
  claim if result.floods_at is some(high) and result.dry_at is some(low) { low < high }

  wet_sorted = wet.sorted()
  dry_sorted = dry.sorted()
  var floods_at: Int? = none, overruled = wet.size
  for level in reverse wet_sorted {
    against = count_below(wet_sorted, level) + dry.size - count_below(dry_sorted, level)
    if against < overruled {
      floods_at = level
      overruled = against
    }
  }

  dry_at = if floods_at is some(level) { dry.filter(mm => mm < level).max() } else { dry.max() }
  Levels { floods_at, dry_at, overruled }
}
