// What an answer is worth.
import ./head { Seed }
import ./puzzles { Lineup, MarkedHead }
import ./spirals { Counts }

pub const round_points = 100
pub const second_look_cost = 10
const exact_points = 50
const near_points = 45

pub type Points = Int where 0 <= it <= round_points

pub type Outcome =
  | counted(marked: MarkedHead, guess: Counts, looked_twice: Bool)
  | spotted(lineup: Lineup, choice: Size)

// The points for one direction, which fall to nothing when the guess is off by half.
pub fn estimate_points(guess: Seed, actual: Seed) -> Points {
  claim result <= 50
  claim (result == 50) == (guess == actual)
  claim if 2 * (guess - actual).abs() >= actual { result == 0 }
  claim if 0 < 2 * (guess - actual).abs() < actual {
    result == 45 * (actual - 2 * (guess - actual).abs()) / actual
  }

  miss = (guess - actual).abs()
  if miss == 0 { return exact_points }
  near_points * max(actual - 2 * miss, 0) / actual
}

pub proof fn closer_never_scores_less(closer: Seed, farther: Seed, actual: Seed) {
  require (closer - actual).abs() <= (farther - actual).abs()
  claim estimate_points(closer, actual) >= estimate_points(farther, actual)
}

// The points for both directions, before any are taken off for a second look.
pub fn points_won(guess: Counts, answer: Counts) -> Int {
  estimate_points(guess.left, answer.left) + estimate_points(guess.right, answer.right)
}

pub fn Outcome.points(self) -> Points {
  claim result == match self {
    :counted(marked, guess, looked_twice) => {
      won = estimate_points(guess.left, marked.answer.left)
        + estimate_points(guess.right, marked.answer.right)
      if looked_twice { max(won - 10, 0) } else { won }
    }
    :spotted(lineup, choice) => if choice == lineup.answer { 100 } else { 0 }
  }

  claim (result == 100) == match self {
    :counted(marked, guess, looked_twice) => guess == marked.answer and not looked_twice
    :spotted(lineup, choice) => choice < lineup.heads.size and lineup.heads[choice].is_golden()
  }

  match self {
    :counted(marked, guess, looked_twice) => {
      cost = if looked_twice { second_look_cost } else { 0 }
      max(points_won(guess, marked.answer) - cost, 0)
    }
    :spotted(lineup, choice) => if choice == lineup.answer { round_points } else { 0 }
  }
}

// Nobody loses by estimating either direction better, or gains by looking twice.
pub proof fn better_play_never_scores_less(
  marked: MarkedHead,
  closer: Counts,
  farther: Counts,
  looked_twice: Bool,
) {
  require (closer.left - marked.answer.left).abs() <= (farther.left - marked.answer.left).abs()
  require (closer.right - marked.answer.right).abs() <= (farther.right - marked.answer.right).abs()

  spec points = Outcome.counted(marked, closer, looked_twice).points()
  claim points >= Outcome.counted(marked, farther, looked_twice).points()
  claim points <= Outcome.counted(marked, closer, false).points()
}
