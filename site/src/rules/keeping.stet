// What's kept of a game between visits, and the way back from that to the game.
import json { Json }
import ./deal { Field, highest_guess, lowest_guess }
import ./game { Game, Phase }
import ./head { Seed }
import ./score { Outcome }
import ./spirals { Counts }

// Only the player's part is kept. The puzzles are dealt again, and the points worked out again.
pub data KeptGame {
  field: Field,
  is_timed: Bool,
  answers: List<Answer>,
  phase: Phase,
  looked_twice: Bool,
}

pub type Answer = counted(left: Seed, right: Seed, looked_twice: Bool) | picked(choice: Size)

KeptGame is Json
Answer is Json

// Returns none once the garden has been reached.
pub fn keep(game: Game) -> KeptGame? {
  if game.phase == :finished { return none }

  // A timed look is spent as soon as it begins, or a reload would wind its clock back.
  is_look_spent = game.is_timed and game.phase == :glimpsing
  KeptGame {
    field: game.field,
    is_timed: game.is_timed,
    answers: game.outcomes.map(answer_in),
    phase: if is_look_spent { :answering } else { game.phase },
    looked_twice: game.looked_twice,
  }
}

fn answer_in(outcome: Outcome) -> Answer {
  match outcome {
    :counted(_, guess, looked_twice) => :counted(guess.left, guess.right, looked_twice)
    :spotted(_, choice) => :picked(choice)
  }
}

// Plays the game again by its own moves. If they don't lead to what was kept, no player could have
// got there either, and this returns none.
pub fn resume(kept: KeptGame) -> Game? {
  if not kept.answers.all(fits_sliders) { return none }
  var game = Game(kept.field, kept.is_timed)
  for answer in kept.answers {
    game.advance()
    give(edit game, answer)
  }

  if kept.phase != :revealed { game.advance() }
  if kept.phase is :glimpsing | :answering { look(edit game, kept.looked_twice) }
  if kept.phase == :answering { game.close_flower() }
  if keep(game) == kept { game } else { none }
}

fn fits_sliders(answer: Answer) -> Bool {
  :counted(left, right, _) = answer else return true
  lowest_guess <= left <= highest_guess and lowest_guess <= right <= highest_guess
}

fn give(edit game: Game, answer: Answer) {
  match answer {
    :counted(left, right, looked_twice) => {
      look(edit game, looked_twice)
      game.close_flower()
      game.estimate(Counts { left, right })
    }
    :picked(choice) => game.choose(choice)
  }
}

// Opens the flower for its first look or its second.
fn look(edit game: Game, is_second: Bool) {
  game.open_flower()
  if is_second {
    game.close_flower()
    game.open_flower()
  }
}
