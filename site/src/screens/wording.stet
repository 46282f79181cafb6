// Phrases that several screens share.
import ../rules/deal { rounds }
import ../rules/game { Game }

pub const letters: List<Text> = ["A", "B", "C", "D"]

pub fn round_of(game: Game) -> Text {
  kind = if game.field.kind == :wild { "Wild · " } else { "" }
  "{kind}Round {game.round} of {rounds}"
}

// `with_noun` would put a comma in 1000.
pub fn in_points(points: Int) -> Text {
  if points == 1 { "1 point" } else { "{points} points" }
}

test in_points {
  0    => "0 points"
  1    => "1 point"
  1000 => "1000 points"
}
