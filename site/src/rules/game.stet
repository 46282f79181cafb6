// One game, from its first round to its last. A move that's out of turn does nothing.
import ./deal { Field, Round, rounds }
import ./puzzles { Puzzle }
import ./score { Outcome }
import ./spirals { Counts }

// A spotting round has no glimpse, so it begins at `answering`.
pub type Phase = waiting | glimpsing | answering | revealed | finished

pub type Game {
  pub readonly field: Field,
  pub readonly puzzle: Puzzle,
  pub readonly phase: Phase,
  pub readonly round: Round = 1,
  pub readonly looked_twice: Bool = false,
  pub readonly outcomes: List<Outcome> = [],
}
  // Each round is scored exactly once, and the game doesn't end early.
  claim @outcomes.size == if @phase is :revealed | :finished { @round } else { @round - 1 }
  claim if @phase == :finished { @round == rounds }

pub fn Game.new(field: Field) -> Game {
  puzzle = deal.puzzle(field, 1)
  Game { field, phase: first_phase(puzzle), puzzle }
}

fn first_phase(puzzle: Puzzle) -> Phase {
  match puzzle {
    :counting(_) => :waiting
    :spotting(_) => :answering
  }
}

pub fn Game.score(self) -> Int { @outcomes.sum(outcome => outcome.points()) }

// How this round went, once it has been answered.
pub fn Game.outcome(self) -> Outcome? { @outcomes.get(@round - 1) }

pub fn Game.can_look_again(self) -> Bool {
  @puzzle is :counting(_) and @phase == :answering and not @looked_twice
}

pub fn Game.open_flower(edit self) {
  if @can_look_again() {
    @looked_twice = true
    @phase = :glimpsing
  } else if @phase == :waiting {
    @phase = :glimpsing
  }
}

pub fn Game.close_flower(edit self) {
  if @phase == :glimpsing { @phase = :answering }
}

pub fn Game.estimate(edit self, guess: Counts) {
  claim if old @phase != :answering { identical(self, old self) }

  if @phase == :answering and @puzzle is :counting(marked) {
    @outcomes.push(:counted(marked, guess, @looked_twice))
    @phase = :revealed
  }
}

pub fn Game.choose(edit self, choice: Size) {
  claim if old @phase != :answering { identical(self, old self) }

  if @phase == :answering and @puzzle is :spotting(lineup) and choice < lineup.heads.size {
    @outcomes.push(:spotted(lineup, choice))
    @phase = :revealed
  }
}

pub fn Game.advance(edit self) {
  claim @outcomes == old @outcomes

  if @phase != :revealed { return }
  if @round == rounds {
    @phase = :finished
    return
  }

  @round += 1
  @puzzle = deal.puzzle(@field, @round)
  @phase = first_phase(@puzzle)
  @looked_twice = false
}
