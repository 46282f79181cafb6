// Which flowers a wild field may ask the player to count.
import ./head { Angle, Head, degree, full_turn, golden_angle, half_turn }
import ./puzzles { MarkedHead }
import ./rings { Ring }
import ./spirals { Counts }

pub const near_miss_round = 6

// A golden head has these arms at every ring of the near miss's round.
const golden_counts = Counts { left: 34, right: 55 }

pub type CountingRound = Int where 1 <= it <= near_miss_round

// Each range includes both of its ends.
pub data Plot { turns: (Angle, Angle), rings: (Ring, Ring) }

const wide: (Angle, Angle) = (60 * degree, 160 * degree)
const near_golden: (Angle, Angle) = (golden_angle - degree, golden_angle + degree)

pub table plot(round: CountingRound) -> Plot {
  1..=2 => Plot { turns: wide, rings: (55, 80) }
  3..=4 => Plot { turns: wide, rings: (85, 125) }
  5     => Plot { turns: wide, rings: (135, 170) }
  6     => Plot { turns: near_golden, rings: (165, 195) }
}

// Whether a head from a round's plot is one that the round may ask.
pub fn suits(round: CountingRound, marked: MarkedHead) -> Bool {
  if round == near_miss_round { return not marked.answer.is_same_pair(golden_counts) }
  (fewer, more) = marked.answer.pair()
  marked.head.error() > degree and 13 * fewer <= 10 * more <= 30 * fewer
}

// The head as it would have grown at the golden angle, or none if its ring wouldn't be clear.
pub fn regrown(marked: MarkedHead) -> MarkedHead? {
  claim if result is some(golden) {
    golden.head.is_golden()
      and golden.ring == marked.ring
      and golden.head.seeds == marked.head.seeds
      and golden.head.rotation == marked.head.rotation
      and (golden.head.turn > 180_000) == (marked.head.turn > 180_000)
  }

  turn = if marked.head.turn > half_turn { full_turn - golden_angle } else { golden_angle }
  puzzles.mark(Head { ..marked.head, turn }, marked.ring)
}

// What a wild round promises. The numbers here are README.md's, and are written out so that a
// change to one of the code's constants is refused.
pub spec fn is_within_limits(round: Int, marked: MarkedHead) -> Bool {
  angle = min(marked.head.turn, 360_000 - marked.head.turn)
  (left, right) = (marked.answer.left, marked.answer.right)
  (fewer, more) = (min(left, right), max(left, right))
  is_near_golden = 136_508 <= angle <= 138_508
  has_its_ring = match round {
    1 | 2 => 55 <= marked.ring <= 80
    3 | 4 => 85 <= marked.ring <= 125
    5 => 135 <= marked.ring <= 170
    else => 165 <= marked.ring <= 195
  }

  has_its_ring
    and 2 <= fewer
    and more <= 80
    and if round == 6 {
      is_near_golden and (fewer, more) != (34, 55)
    } else {
      60_000 <= angle <= 160_000 and not is_near_golden and 13 * fewer <= 10 * more <= 30 * fewer
    }
}
