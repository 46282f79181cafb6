// One game, from its first round to its last. A move that's out of turn does nothing.
import json { Json }
import ./deal { Field, Round, rounds }
import ./puzzles { MarkedHead, Puzzle }
import ./score { Outcome, round_points }
import ./spirals { Counts }
import ./wild

pub const top_score = rounds * round_points

pub type Total = Int where 0 <= it <= top_score

// A spotting round has no glimpse, so it begins at `answering`.
pub type Phase = waiting | glimpsing | answering | revealed | finished

Phase is Json

pub type Game {
  // This tells two games on one field apart. A game that was kept before there were ids has none.
  pub readonly id: Text?,
  pub readonly field: Field,
  pub readonly is_timed: Bool,
  pub readonly puzzle: Puzzle,
  pub readonly phase: Phase,
  pub readonly round: Round = 1,
  pub readonly looked_twice: Bool = false,
  pub readonly outcomes: List<Outcome> = [],
}
  // Each round is scored exactly once, and the game doesn't end early.
  claim @outcomes.size == if @phase is :revealed | :finished { @round } else { @round - 1 }
  claim if @phase == :finished { @round == 10 }
  // What's asked and what's scored are the field's own puzzles, in order.
  claim @puzzle == deal.puzzle(@field, @round)
  claim every at in 0..@outcomes.size {
    at < 10 and asked(@outcomes[at]) == deal.puzzle(@field, at + 1)
  }
  // Six are counts, and the rest are picks from among the heads on show.
  claim heads_in(@puzzle) == heads_in_round(@round)
  claim every at in 0..@outcomes.size {
    match @outcomes[at] {
      :counted(_, _, _) => at < 6
      :spotted(_, choice) => choice < heads_in_round(at + 1)
    }
  }
  // A lineup has no glimpse, and a first look is free.
  claim if @puzzle is :spotting(_) { @phase is not :waiting | :glimpsing }
  claim if @phase == :waiting or @puzzle is :spotting(_) { not @looked_twice }
  // A count pays for the looks that its round took.
  claim if @phase == :revealed and @outcomes[@round - 1] is :counted(_, _, looked_twice) {
    looked_twice == @looked_twice
  }

// The number of heads to pick from, which is 0 when there's counting to do.
pub spec fn heads_in_round(round: Int) -> Int {
  if round <= 6 { 0 } else if round <= 8 { 3 } else { 4 }
}

spec fn heads_in(puzzle: Puzzle) -> Int {
  if puzzle is :spotting(lineup) { lineup.heads.size } else { 0 }
}

spec fn asked(outcome: Outcome) -> Puzzle {
  match outcome {
    :counted(marked, _, _) => :counting(marked)
    :spotted(lineup, _) => :spotting(lineup)
  }
}

pub fn Game.new(field: Field, is_timed: Bool, id: Text? = none) -> Game {
  claim result.id == id and result.field == field and result.is_timed == is_timed
  claim result.round == 1 and result.is_untouched()

  puzzle = deal.puzzle(field, 1)
  Game { id, field, is_timed, phase: first_phase(puzzle), puzzle }
}

// The round is as it was dealt.
pub spec fn Game.is_untouched(self) -> Bool {
  not @looked_twice and @phase == if @puzzle is :counting(_) { :waiting } else { :answering }
}

pub spec fn Game.is_in_round_of(self, other: Game) -> Bool {
  @id == other.id
    and @field == other.field
    and @is_timed == other.is_timed
    and @round == other.round
}

fn first_phase(puzzle: Puzzle) -> Phase {
  match puzzle {
    :counting(_) => :waiting
    :spotting(_) => :answering
  }
}

pub fn Game.score(self) -> Total {
  claim result == @outcomes.sum(outcome => outcome.points())
  claim 0 <= result <= 100 * @outcomes.size <= 1000

  // A perfect score can't hide a round that dropped a point.
  claim if result == 1000 {
    every outcome in @outcomes { outcome.points() == 100 }
  }

  @outcomes.sum(outcome => outcome.points())
}

// The score, once no answer is left to give.
pub fn Game.final_score(self) -> Total? {
  claim (result is not none) == (@round == 10 and @phase is :revealed | :finished)
  claim if result is some(score) { score == @score() }

  if @outcomes.size == rounds { @score() } else { none }
}

// The final score, if it's one that may stand as the player's best.
pub fn Game.timed_score(self) -> Total? {
  claim (result is not none) == (@is_timed and @round == 10 and @phase is :revealed | :finished)
  claim if result is some(score) { score == @score() }

  if not @is_timed { return none }
  @final_score()
}

// How this round went, once it has been answered.
pub fn Game.outcome(self) -> Outcome? {
  claim (result is not none) == (@phase is :revealed | :finished)
  claim if result is some(outcome) { asked(outcome) == @puzzle }

  @outcomes.get(@round - 1)
}

// The golden head to compare a wild field's near miss with, once that has been answered.
pub fn Game.regrown(self) -> MarkedHead? {
  claim if result is not none { @field.kind == :wild and @round == 6 and @phase == :revealed }

  if @field.kind != :wild or @round != wild.near_miss_round { return none }
  some(:counted(marked, _, _)) = @outcome() else return none
  wild.regrown(marked)
}

pub fn Game.can_look_again(self) -> Bool {
  @puzzle is :counting(_) and @phase == :answering and not @looked_twice
}

pub fn Game.open_flower(edit self) {
  spec is_first_look = old @phase == :waiting
  spec is_second_look =
    old @phase == :answering and old @puzzle is :counting(_) and not old @looked_twice
  claim @is_in_round_of(old self) and @outcomes == old @outcomes
  claim if is_first_look or is_second_look {
    @phase == :glimpsing and @looked_twice == is_second_look
  } else {
    identical(self, old self)
  }

  if @can_look_again() {
    @looked_twice = true
    @phase = :glimpsing
  } else if @phase == :waiting {
    @phase = :glimpsing
  }
}

pub fn Game.close_flower(edit self) {
  claim @is_in_round_of(old self) and @outcomes == old @outcomes
  claim @looked_twice == old @looked_twice
  claim @phase == if old @phase == :glimpsing { :answering } else { old @phase }

  if @phase == :glimpsing { @phase = :answering }
}

pub fn Game.estimate(edit self, guess: Counts) {
  claim @is_in_round_of(old self)
  claim if old @phase == :answering and old @puzzle is :counting(marked) {
    @outcomes == old @outcomes + [:counted(marked, guess, old @looked_twice)]
  } else {
    identical(self, old self)
  }

  if @phase == :answering and @puzzle is :counting(marked) {
    @outcomes.push(:counted(marked, guess, @looked_twice))
    @phase = :revealed
  }
}

pub fn Game.choose(edit self, choice: Size) {
  claim @is_in_round_of(old self)
  claim if old @phase == :answering
      and old @puzzle is :spotting(lineup)
      and choice < lineup.heads.size {
    @outcomes == old @outcomes + [:spotted(lineup, choice)]
  } else {
    identical(self, old self)
  }

  if @phase == :answering and @puzzle is :spotting(lineup) and choice < lineup.heads.size {
    @outcomes.push(:spotted(lineup, choice))
    @phase = :revealed
  }
}

pub fn Game.advance(edit self) {
  claim @id == old @id and @field == old @field and @is_timed == old @is_timed
  claim @outcomes == old @outcomes
  claim if old @phase != :revealed {
    identical(self, old self)
  } else if old @round == 10 {
    @phase == :finished
  } else {
    @round == old @round + 1 and @is_untouched()
  }

  if @phase != :revealed { return }
  if @round == rounds {
    @phase = :finished
    return
  }

  @round += 1
  @puzzle = deal.puzzle(@field, @round)
  @phase = first_phase(@puzzle)
  @looked_twice = false
}
