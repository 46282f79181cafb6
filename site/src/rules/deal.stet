// Deals the ten rounds of a field. The same field always has the same flowers.
import random { Rng }
import ./head { Angle, Head, Seed, full_turn, golden_angle }
import ./puzzles { Lineup, MarkedHead, Puzzle }
import ./rings { Ring }

pub const rounds = 10
pub const last_field = 99_999

pub type Field = Int where 1 <= it <= last_field
pub type Round = Int where 1 <= it <= rounds

// These angles make tidy spirals too, but their counts aren't Fibonacci numbers. Without them, a
// player could recite the answers without looking.
const oddities: List<Angle> = [narrow_oddity, 99_502, 106_447, 132_178, 151_136]
const narrow_oddity = 77_955

// In a spotting round, the decoys miss the golden angle by `least_error` to `most_error`.
type Level =
  | counting(turns: List<Angle>, inner: Ring, outer: Ring)
  | spotting(heads: Size, seeds: Seed, least_error: Angle, most_error: Angle)

table level(round: Round) -> Level {
  1  => :counting([golden_angle], 60, 80)
  2  => :counting(oddities, 55, 80)
  3  => :counting([golden_angle], 100, 125)
  4  => :counting(oddities, 85, 125)
  5  => :counting(oddities.filter(turn => turn != narrow_oddity), 135, 170)
  6  => :counting([golden_angle, narrow_oddity], 155, 195)
  7  => :spotting(3, 200, 550, 1000)
  8  => :spotting(3, 280, 250, 550)
  9  => :spotting(4, 360, 120, 250)
  10 => :spotting(4, 480, 50, 120)
}

pub fn puzzle(field: Field, round: Round) -> Puzzle {
  var rng = random.stream(field, round)
  match level(round) {
    :counting(turns, inner, outer) =>
      :counting(marked_head(edit rng, turns[rng.below(turns.size)], inner, outer))
    :spotting(heads, seeds, least, most) =>
      :spotting(lineup(edit rng, heads, seeds, near_misses(least, most)))
  }
}

fn marked_head(edit rng: Rng, turn: Angle, inner: Ring, outer: Ring) -> MarkedHead {
  var choices = List.filled_by(outer - inner + 1, at => inner + at)
  rng.shuffle(edit choices)
  for ring in choices {
    head = tumbled(edit rng, head_around(ring, turn))
    if puzzles.mark(head, ring) is some(marked) { return marked }
  }

  panic("every level has a clear ring for each of its angles")
}

// A head that's large enough to show how the arms carry on past the ring.
fn head_around(ring: Ring, turn: Angle) -> Head {
  rim = ring * 11 / 10 + 45
  Head { turn, seeds: rim * rim / 100 }
}

fn lineup(edit rng: Rng, size: Size, seeds: Seed, wrong_turns: [Angle]) -> Lineup {
  var heads: List<Head> = [tumbled(edit rng, Head { turn: golden_angle, seeds })]
  for turn in rng.sample(wrong_turns, wrong_turns.size) {
    if heads.size == size { break }
    decoy = tumbled(edit rng, Head { turn, seeds })
    if puzzles.is_fair_decoy(decoy) { heads.push(decoy) }
  }

  rng.shuffle(edit heads)
  puzzles.line_up(heads) else panic("one head is golden, and the others are fair decoys")
}

// Angles on both sides of the golden one, a hundredth of a degree apart.
fn near_misses(least_error: Angle, most_error: Angle) -> List<Angle> {
  var turns = List<Angle>()
  for error in least_error..=most_error by 10 {
    turns.push(golden_angle - error)
    turns.push(golden_angle + error)
  }

  turns
}

// Rotates a head at random, and mirrors it half the time.
fn tumbled(edit rng: Rng, head: Head) -> Head {
  rotated = head.rotated(rng.below(full_turn))
  if rng.chance(0.5) { rotated.mirrored() } else { rotated }
}
