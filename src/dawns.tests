// Reads the lists and the standings of a dawn.

// The moves that a dawn lists for this wild bird.
pub fn listed_moves(text: Str, name: Str) -> List<Text> {
  [list] = text.lines().filter_map(line => line.strip_prefix("{name} played: "))
    else panic("there isn't just one list")
  (list.strip_suffix(".") else panic("there's no full stop")).split_text(", ")
    .map(move => copy move)
}

// The points that a dawn gives to this bird.
pub fn listed_points(text: Str, name: Str) -> Int {
  [standing] = text.lines().filter_map(line => line.strip_prefix("{name} ("))
    else panic("there isn't just one standing")
  standing.words().get(1)?.to_int() else panic("there are no points")
}
