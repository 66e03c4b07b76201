fn is_within(from: Direction, to: Direction, direction: Direction) -> Bool {
  Arc { from, to }.has(direction)
}

test is_within {
  45_000, 135_000, 44_999  => false
  45_000, 135_000, 45_000  => true
  45_000, 135_000, 135_000 => true
  45_000, 135_000, 135_001 => false
  315_000, 45_000, 314_999 => false
  315_000, 45_000, 315_000 => true
  315_000, 45_000, 0       => true
  315_000, 45_000, 45_000  => true
  315_000, 45_000, 45_001  => false
  270_000, 0, 0            => true
  270_000, 0, 1            => false
  0, 90_000, 359_999       => false
}

expect between(90_000, 90_000) is none
