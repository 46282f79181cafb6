// Deals the ten rounds of a field. The same field always has the same flowers.
import random { Rng }
import ./head { Angle, Head, Seed, full_turn, golden_angle }
import ./packing
import ./puzzles { Lineup, MarkedHead, Puzzle }
import ./rings { Ring }
import ./spirals { Counts }
import ./wild { CountingRound, near_miss_round }

pub const rounds = 10
pub const last_field = 99_999

// Every answer that can be dealt is in this range.
pub const lowest_guess = 2
pub const highest_guess = 80

pub type FieldNumber = Int where 1 <= it <= last_field
pub type Round = Int where 1 <= it <= rounds

// Each kind has its own fields, so a number alone doesn't name one.
pub type Kind = classic | wild
pub data Field { kind: Kind, number: FieldNumber }

pub fn Field.classic(number: FieldNumber) -> Field { Field { kind: :classic, number } }

pub fn Field.wild(number: FieldNumber) -> Field { Field { kind: :wild, number } }

pub fn Field.number_if(self, kind: Kind) -> FieldNumber? {
  if @kind == kind { @number } else { none }
}

// The field that a link or a kept game names, given the number that it has for each kind.
pub fn named_field(classic_number: FieldNumber?, wild_number: FieldNumber?) -> Field? {
  if wild_number is some(number) { Field.wild(number) } else { Field.classic(try classic_number) }
}

// These angles make tidy spirals too, but their counts aren't Fibonacci numbers. Without them, a
// player could recite the answers without looking.
const oddities: List<Angle> = [narrow_oddity, 99_502, 106_447, 132_178, 151_136]
const narrow_oddity = 77_955

// These run from a degree below the golden angle to a degree above it.
const near_misses: List<Angle> = List.filled_by(101, at => golden_angle + 20 * (at - 50))

// A decoy is graded by its tightest squeeze, in thousandths of a unit. That says how wrong it
// looks, which the size of its error doesn't.
type Level =
  | counting(turns: List<Angle>, inner: Ring, outer: Ring)
  | spotting(heads: Size, seeds: Seed, tightest: u16, loosest: u16)

// No two counting rounds share a pair of counts, which is why the narrow oddity skips round 5. A
// wild field has these lineups too, but its own flowers to count.
table level(round: Round) -> Level {
  1  => :counting([golden_angle], 60, 80)
  2  => :counting(oddities, 55, 80)
  3  => :counting([golden_angle], 100, 125)
  4  => :counting(oddities, 85, 125)
  5  => :counting(oddities.filter(turn => turn != narrow_oddity), 135, 170)
  6  => :counting([golden_angle, narrow_oddity], 155, 195)
  7  => :spotting(3, 240, 800, 1100)
  8  => :spotting(3, 280, 1100, 1250)
  9  => :spotting(4, 300, 1200, 1350)
  10 => :spotting(4, 320, 1330, 1450)
}

// The field that's this many on from another, going round from the last to the first.
pub fn field_after(played: FieldNumber, steps: Int) -> FieldNumber {
  require 1 <= steps < last_field
  claim result != played
  claim (result - played).floor_mod(last_field) == steps

  (played - 1 + steps) % last_field + 1
}

pub fn puzzle(field: Field, round: Round) -> Puzzle {
  claim (result is :counting(_)) == (round <= 6)
  claim if result is :spotting(dealt) {
    dealt.heads.size == if round <= 8 { 3 } else { 4 }
  }

  claim if field.kind == :wild and result is :counting(marked) {
    wild.is_within_limits(round, marked)
  }

  if field.kind == :wild and round <= near_miss_round {
    return :counting(wild_flowers(field.number)[round - 1])
  }

  var rng = generator(field, round)
  match level(round) {
    :counting(turns, inner, outer) =>
      :counting(marked_head(edit rng, turns[rng.below(turns.size)], inner, outer))
    :spotting(heads, seeds, tightest, loosest) =>
      :spotting(lineup(edit rng, heads, seeds, tightest, loosest))
  }
}

// Every round of every field has a generator of its own.
fn generator(field: Field, round: Round) -> Rng {
  match field.kind {
    :classic => random.stream(field.number, round)
    :wild => random.stream(field.number, rounds + round)
  }
}

// No pair of counts is asked twice in a wild game, either way round.
pub proof fn wild_pairs_never_repeat(number: FieldNumber, first: Round, second: Round) {
  require first != second
  claim if puzzle(Field.wild(number), first) returns :counting(one) {
    if puzzle(Field.wild(number), second) returns :counting(other) {
      one.answer != other.answer and one.answer != other.answer.swapped()
    }
  }
}

fn marked_head(edit rng: Rng, turn: Angle, inner: Ring, outer: Ring) -> MarkedHead {
  var choices = List.filled_by(outer - inner + 1, at => inner + at)
  rng.shuffle(edit choices)
  for ring in choices {
    head = tumbled(edit rng, head_around(ring, turn))
    if puzzles.mark(head, ring) is some(marked) { return marked }
  }

  panic("every level has a clear ring for each of its angles")
}

// A wild field's six flowers are dealt together, so that none repeats another's counts.
pub fn wild_flowers(number: FieldNumber) -> List<MarkedHead> {
  claim result.size == 6
  claim every at in 0..6 { wild.is_within_limits(at + 1, result[at]) }
  claim every later in 0..6 {
    every earlier in 0..later {
      not result[earlier].answer.is_same_pair(result[later].answer)
    }
  }

  var flowers = List<MarkedHead>()
  for round in 1..=near_miss_round {
    var rng = generator(Field.wild(number), round)
    flowers.push(wild_flower(edit rng, round, flowers))
  }

  flowers
}

// Draws until a head will do, as about one in thirty does. Every head that will is as likely as any
// other, which spreads the answers over many pairs.
fn wild_flower(edit rng: Rng, round: CountingRound, earlier: [MarkedHead]) -> MarkedHead {
  claim wild.is_within_limits(round, result)
  claim every other in earlier { not other.answer.is_same_pair(result.answer) }

  plot = wild.plot(round)
  loop {
    turn = draw(edit rng, plot.turns)
    ring = draw(edit rng, plot.rings)
    marked = puzzles.mark(tumbled(edit rng, head_around(ring, turn)), ring) else continue
    is_repeat = earlier.any(other => other.answer.is_same_pair(marked.answer))
    if wild.suits(round, marked) and is_within_reach(marked.answer) and not is_repeat {
      return marked
    }
  }
}

// `Rng.between` doesn't promise the same numbers from one release of Stet to the next.
fn draw(edit rng: Rng, range: (Int, Int)) -> Int { range.0 + rng.below(range.1 - range.0 + 1) }

// Whether the sliders can be set to these counts.
pub fn is_within_reach(counts: Counts) -> Bool {
  lowest_guess <= counts.left <= highest_guess and lowest_guess <= counts.right <= highest_guess
}

// A head that's large enough to show how the arms carry on past the ring.
fn head_around(ring: Ring, turn: Angle) -> Head {
  rim = ring * 11 / 10 + 45
  Head { turn, seeds: rim * rim / 100 }
}

fn lineup(edit rng: Rng, size: Size, seeds: Seed, tightest: u16, loosest: u16) -> Lineup {
  var heads: List<Head> = [tumbled(edit rng, Head { turn: golden_angle, seeds })]
  for turn in rng.sample(near_misses, near_misses.size) {
    if heads.size == size { break }
    decoy = tumbled(edit rng, Head { turn, seeds })
    if suits(decoy, tightest, loosest) { heads.push(decoy) }
  }

  if heads.size != size { panic("every level has enough decoys that suit it") }
  rng.shuffle(edit heads)
  puzzles.line_up(heads) else panic("one head is golden, and the others are fair decoys")
}

fn suits(decoy: Head, tightest: u16, loosest: u16) -> Bool {
  squeeze = packing.tightest_squeeze(decoy) else return false
  tightest <= squeeze < loosest and puzzles.is_fair_decoy(decoy)
}

// Rotates a head at random, and mirrors it half the time.
fn tumbled(edit rng: Rng, head: Head) -> Head {
  rotated = head.rotated(rng.below(full_turn))
  if rng.chance(0.5) { rotated.mirrored() } else { rotated }
}
