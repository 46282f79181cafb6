// Phrases that several screens share.

// `with_noun` would put a comma in 1000.
pub fn in_points(points: Int) -> Text {
  if points == 1 { "1 point" } else { "{points} points" }
}

test in_points {
  0    => "0 points"
  1    => "1 point"
  1000 => "1000 points"
}
