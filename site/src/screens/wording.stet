// Phrases that several screens share.
import ../rules/deal { rounds }
import ../rules/game { Game }
import ../rules/head { Angle, degrees }

pub const letters: List<Text> = ["A", "B", "C", "D"]

pub fn round_of(game: Game) -> Text {
  kind = if game.field.kind == :wild { "Wild · " } else { "" }
  "{kind}Round {game.round} of {rounds}"
}

// `with_noun` would put a comma in 1000.
pub fn in_points(points: Int) -> Text {
  if points == 1 { "1 point" } else { "{points} points" }
}

// Three places give an angle exactly.
pub fn in_degrees(angle: Angle, places: Int = 3) -> Text { "{degrees(angle).to_fixed(places)}°" }

test in_points {
  0    => "0 points"
  1    => "1 point"
  1000 => "1000 points"
}

test in_degrees {
  137_508, 3 => "137.508°"
  137_508, 2 => "137.51°"
  99_502, 1  => "99.5°"
  200, 2     => "0.20°"
}
