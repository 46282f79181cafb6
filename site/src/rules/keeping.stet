// What's kept of a game between visits, and the way back from that to the game.
import json { Json }
import ./deal { Field, FieldNumber }
import ./game { Game, Phase, heads_in_round }
import ./head { Seed }
import ./score { Outcome }
import ./spirals { Counts }

// Only the player's part is kept. The puzzles are dealt again, and the points worked out again.
//
// It has a classic `field` or a `wild` one, as a link does. A page from before there were wild
// fields needs `field`, so it can't mistake a wild game for a classic one.
pub data KeptGame {
  id: Text? = none,
  field: FieldNumber?,
  wild: FieldNumber? = none,
  is_timed: Bool,
  answers: List<Answer>,
  phase: Phase,
  looked_twice: Bool,
}

pub type Answer = counted(left: Seed, right: Seed, looked_twice: Bool) | picked(choice: Size)

KeptGame is Json
Answer is Json

// Returns none once the garden has been reached.
pub fn keep(game: Game) -> KeptGame? {
  claim (result is none) == (game.phase == :finished)
  claim if result is some(kept) and kept.answers.all(fits_sliders) { is_possible(kept) }

  if game.phase == :finished { return none }

  // A timed look is spent as soon as it begins, or a reload would wind its clock back.
  is_look_spent = game.is_timed and game.phase == :glimpsing
  KeptGame {
    id: game.id,
    field: game.field.number_if(:classic),
    wild: game.field.number_if(:wild),
    is_timed: game.is_timed,
    answers: game.outcomes.map(answer_in),
    phase: if is_look_spent { :answering } else { game.phase },
    looked_twice: game.looked_twice,
  }
}

fn answer_in(outcome: Outcome) -> Answer {
  match outcome {
    :counted(_, guess, looked_twice) => :counted(guess.left, guess.right, looked_twice)
    :spotted(_, choice) => :picked(choice)
  }
}

// Plays the game again by its own moves. If they don't lead to what was kept, no player could have
// got there either, and this returns none.
pub fn resume(kept: KeptGame) -> Game? {
  claim (result is not none) == is_possible(kept)
  claim if result is some(game) { keep(game) == kept }

  // Whatever was stored, no timed flower comes back open.
  claim if result is some(game) and game.is_timed { game.phase != :glimpsing }

  if not kept.answers.all(fits_sliders) { return none }
  field = try deal.named_field(kept.field, kept.wild)
  var game = Game(field, kept.is_timed, id: kept.id)
  for at, answer in kept.answers {
    invariant game.id == kept.id and game.field == field and game.is_timed == kept.is_timed
    invariant if is_possible(kept) {
      (if at == 0 { game.is_untouched() } else { game.phase == :revealed })
        and game.outcomes.size == at
        and every earlier in 0..at { answer_in(game.outcomes[earlier]) == kept.answers[earlier] }
    }

    prove if is_possible(kept) { can_answer(at + 1, answer) }
    game.advance()
    give(edit game, answer)
  }

  if kept.phase != :revealed { game.advance() }
  if kept.phase is :glimpsing | :answering { look(edit game, kept.looked_twice) }
  if kept.phase == :answering { game.close_flower() }
  if keep(game) == kept { game } else { none }
}

// Whether a player could have left this behind, short of the garden.
spec fn is_possible(kept: KeptGame) -> Bool {
  answered = kept.answers.size
  can_be_answers = every at in 0..answered { can_answer(at + 1, kept.answers[at]) }
  has_one_field = (kept.field is none) != (kept.wild is none)

  has_one_field and can_be_answers and match kept.phase {
    :waiting => answered < 6 and not kept.looked_twice
    :glimpsing => answered < 6 and not kept.is_timed
    :answering => answered < 6 or (answered < 10 and not kept.looked_twice)
    :revealed =>
      answered > 0 and kept.looked_twice == (kept.answers[answered - 1] is :counted(_, _, true))
    :finished => false
  }
}

spec fn can_answer(round: Int, answer: Answer) -> Bool {
  match answer {
    :counted(left, right, _) => round <= 6 and 2 <= left <= 80 and 2 <= right <= 80
    :picked(choice) => round <= 10 and choice < heads_in_round(round)
  }
}

// Carrying on loses nothing and gains nothing, except that a timed look is over.
pub proof fn carrying_on_changes_nothing(game: Game, kept: KeptGame, resumed: Game) {
  require keep(game) == kept and resume(kept) == resumed
  claim resumed.id == game.id and resumed.field == game.field and resumed.is_timed == game.is_timed
  claim resumed.round == game.round and resumed.looked_twice == game.looked_twice
  claim resumed.outcomes == game.outcomes and resumed.score() == game.score()
  claim resumed.phase
    == if game.is_timed and game.phase == :glimpsing { :answering } else { game.phase }

  prove resumed.outcomes.size == game.outcomes.size
  prove every at in 0..game.outcomes.size {
    answer_in(resumed.outcomes[at]) == kept.answers[at]
      and answer_in(game.outcomes[at]) == kept.answers[at]
  }
}

fn fits_sliders(answer: Answer) -> Bool {
  :counted(left, right, _) = answer else return true
  deal.is_within_reach(Counts { left, right })
}

fn give(edit game: Game, answer: Answer) {
  claim game.is_in_round_of(old game)
  claim if (old game).is_untouched() and can_answer(game.round, answer) {
    game.phase == :revealed
      and answer_in(game.outcomes[game.round - 1]) == answer
      and every at in 0..game.round - 1 { game.outcomes[at] == old game.outcomes[at] }
  }

  match answer {
    :counted(left, right, looked_twice) => {
      look(edit game, looked_twice)
      game.close_flower()
      game.estimate(Counts { left, right })
    }
    :picked(choice) => game.choose(choice)
  }
}

// Opens the flower for its first look or its second.
fn look(edit game: Game, is_second: Bool) {
  game.open_flower()
  if is_second {
    game.close_flower()
    game.open_flower()
  }
}
