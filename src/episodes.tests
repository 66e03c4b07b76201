// F is a flooded tide, G is one that comes after a gap in the predictions, and a dash is any other.
fn grouped(letters: Str) -> List<(Int, Int)> {
  steps = letters.bytes.map(c => Step { has_flood: c != '-', follows_previous: c != 'G' })
  group(steps).map(episode => (Int(episode.first), Int(episode.last)))
}

test grouped {
  ""        => []
  "---"     => []
  "FFF"     => [(0, 2)]
  "-FF-F"   => [(1, 2), (4, 4)]
  "FFGF--G" => [(0, 1), (2, 3), (6, 6)]
}
