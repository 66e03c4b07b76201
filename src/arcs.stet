// The directions from which waves can reach a place.

pub const full_circle = 360_000

// In thousandths of a degree, clockwise from north.
pub type Direction = Int where 0 <= it < full_circle

// It runs clockwise, includes both ends, and may cross north.
pub data Arc { from: Direction, to: Direction } where from != to

// Returns none if the ends are in the same direction, which leaves a place open all round.
pub fn between(from: Direction, to: Direction) -> Arc? {
  if from == to { none } else { Arc { from, to } }
}

pub fn Arc.has(self, direction: Direction) -> Bool {
  // Turning clockwise from its start, you come to the direction no later than to its end.
  claim result == ((direction - @from).floor_mod(360_000) <= (@to - @from).floor_mod(360_000))

  if @from < @to { @from <= direction <= @to } else { direction >= @from or direction <= @to }
}
