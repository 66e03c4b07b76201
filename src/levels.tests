test fit {
  [1500, 1400], [1200, 1350]      => Levels { floods_at: 1400, dry_at: 1350, overruled: 0 }
  [1500, 1400], []                => Levels { floods_at: 1400, dry_at: none, overruled: 0 }
  [], [1200, 1350]                => Levels { floods_at: none, dry_at: 1350, overruled: 0 }
  [], []                          => Levels { floods_at: none, dry_at: none, overruled: 0 }
  [900, 1500], [1200]             => Levels { floods_at: 1500, dry_at: 1200, overruled: 1 }
  [1400, 1450, 1500], [900, 1600] => Levels { floods_at: 1400, dry_at: 900, overruled: 1 }
  [1400], [1400]                  => Levels { floods_at: none, dry_at: 1400, overruled: 1 }
}

type Small = Int where 0 <= it <= 6

test "no level overrules fewer notes, and no higher one as few" (
  small_wet: List<Small>,
  small_dry: List<Small>,
) {
  wet = small_wet.map(mm => Int(mm))
  dry = small_dry.map(mm => Int(mm))
  found = fit(wet, dry)
  chosen = found.floods_at else 7
  for level in 0..=7 {
    against = wet.count(mm => mm < level) + dry.count(mm => mm >= level)
    expect against >= found.overruled
    if level == chosen { expect against == found.overruled }
    if level > chosen { expect against > found.overruled }
  }
}

test surveyed {
  1400, [], []                     => Levels { floods_at: 1400, dry_at: none, overruled: 0 }
  1400, [1400], [1399]             => Levels { floods_at: 1400, dry_at: 1399, overruled: 0 }
  1400, [1399, 1500], [1200, 1400] => Levels { floods_at: 1400, dry_at: 1200, overruled: 2 }
}
