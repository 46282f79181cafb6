// The order and the pace in which a head's arms color themselves in.
import ../rules/head { Side }
import ../rules/spirals { Counts }

// How many arms of each family are lit. A family in focus shows alone, filled in and numbered.
// With no focus, both show as lines.
pub data Lighting { left: Size = 0, right: Size = 0, focus: Side? = none }

pub fn Lighting.toward(self, side: Side) -> Size {
  match side {
    :left => @left
    :right => @right
  }
}

pub fn complete(counts: Counts, focus: Side?) -> Lighting {
  Lighting { left: counts.left, right: counts.right, focus }
}

// Each step lights one more arm, and says how long to hold it.
pub fn steps(counts: Counts) -> List<(Lighting, Duration)> {
  claim result.size == counts.left + counts.right
  claim every at in 0..result.size {
    lit = result[at].0
    lit.left == min(at + 1, counts.left)
      and lit.left + lit.right == at + 1
      and lit.focus == if lit.right == 0 { Side.left } else { Side.right }
  }

  lefts = List.filled_by(
    counts.left,
    at => (Lighting { left: at + 1, focus: :left }, hold(at + 1, counts.left)),
  )
  rights = List.filled_by(
    counts.right,
    at => (
      Lighting { left: counts.left, right: at + 1, focus: :right },
      hold(at + 1, counts.right),
    ),
  )
  lefts + rights
}

// A large family goes faster, and each rests once it's whole.
fn hold(lit: Size, count: Size) -> Duration {
  if lit == count { 900ms } else { min(200ms, 2400ms / count) }
}

expect steps(Counts { left: 2, right: 3 }).map(((lit, _)) => (lit.left, lit.right))
  == [(1, 0), (2, 0), (2, 1), (2, 2), (2, 3)]
