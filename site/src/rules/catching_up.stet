// When a page has to leave its own place in a game, and take up the kept game instead.
import ./game { Game, Phase }
import ./keeping { KeptGame }

pub fn is_needed(game: Game, kept: KeptGame) -> Bool {
  own = keeping.keep(game) else return false
  is_same_game(own, kept) and not follows(own, kept)
}

fn is_same_game(own: KeptGame, kept: KeptGame) -> Bool {
  (own.id, own.field, own.wild, own.is_timed) == (kept.id, kept.field, kept.wild, kept.is_timed)
    // With no id to go by, it's the same game if it has made the same moves.
    and (own.id is not none or follows(kept, own))
}

// Whether `later` has every move that `earlier` has.
fn follows(later: KeptGame, earlier: KeptGame) -> Bool {
  answered = earlier.answers.size
  if later.answers.size < answered or later.answers[..answered] != earlier.answers { return false }
  if later.answers.size == answered {
    return step(later.phase, later.looked_twice) >= step(earlier.phase, earlier.looked_twice)
  }

  owes_for_look = earlier.looked_twice and earlier.phase != :revealed
  not owes_for_look or later.answers[answered] is :counted(_, _, true)
}

// The order of what comes between one answer and the next.
table step(phase: Phase, looked_twice: Bool) -> Int {
  :revealed             | _     => 0
  :waiting or :finished | _     => 1
  :glimpsing            | false => 2
  :answering            | false => 3
  :glimpsing            | true  => 4
  :answering            | true  => 5
}
