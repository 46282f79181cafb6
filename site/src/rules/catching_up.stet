// When a page has to leave its own place in a game, and take up the kept game instead.
import ./deal
import ./game { Game, Phase }
import ./keeping { KeptGame }

pub fn is_needed(game: Game, kept: KeptGame) -> Bool {
  // Another game never disturbs a page, and nothing takes it out of its garden.
  claim if result { kept.id == game.id and game.phase != :finished }
  claim if result { deal.named_field(kept.field, kept.wild) == game.field }

  // Nor does a page's own move, so a timed look isn't cut short by being kept.
  claim if keeping.keep(game) == kept { not result }

  own = keeping.keep(game) else return false
  is_same_game(own, kept) and not follows(own, kept)
}

// A page that isn't made to catch up with its own game has every answer and look that's kept, and
// hasn't gone back to a result that was left. So its next move can take none of them back.
pub proof fn playing_on_takes_nothing_back(game: Game, own: KeptGame, other: Game, kept: KeptGame) {
  require keeping.keep(game) == own and keeping.keep(other) == kept and not is_needed(game, kept)
  require game.id is not none and other.id == game.id
  require other.field == game.field and other.is_timed == game.is_timed
  claim game.round >= other.round and game.outcomes.size >= other.outcomes.size
  claim every at in 0..other.outcomes.size { game.outcomes[at] == other.outcomes[at] }
  claim every at in 0..6 { looks_taken(game, at) >= looks_taken(other, at) }
}

// A page that's in a later round, and has all of the kept answers and looks, is left alone.
pub proof fn nobody_is_sent_back(game: Game, other: Game, kept: KeptGame) {
  require keeping.keep(other) == kept and game.round > other.round
  require every at in 0..other.outcomes.size { game.outcomes[at] == other.outcomes[at] }
  require every at in 0..6 { looks_taken(game, at) >= looks_taken(other, at) }
  claim not is_needed(game, kept)
}

// How many looks the player has taken in round `at + 1`, if that's a counting round: 0, 1 or 2. A
// look counts from when it begins.
spec fn looks_taken(game: Game, at: Int) -> Int {
  if 0 <= at < game.outcomes.size {
    if game.outcomes[at] is :counted(_, _, true) { 2 } else { 1 }
  } else if at == game.round - 1 and game.phase != :waiting {
    if game.looked_twice { 2 } else { 1 }
  } else {
    0
  }
}

fn is_same_game(own: KeptGame, kept: KeptGame) -> Bool {
  (own.id, own.field, own.wild, own.is_timed) == (kept.id, kept.field, kept.wild, kept.is_timed)
    // With no id to go by, it's the same game if it has made the same moves.
    and (own.id is not none or follows(kept, own))
}

// Whether `later` has every move that `earlier` has.
fn follows(later: KeptGame, earlier: KeptGame) -> Bool {
  answered = earlier.answers.size
  if later.answers.size < answered or later.answers[..answered] != earlier.answers { return false }
  if later.answers.size == answered {
    return step(later.phase, later.looked_twice) >= step(earlier.phase, earlier.looked_twice)
  }

  owes_for_look = earlier.looked_twice and earlier.phase != :revealed
  not owes_for_look or later.answers[answered] is :counted(_, _, true)
}

// The order of what comes between one answer and the next.
table step(phase: Phase, looked_twice: Bool) -> Int {
  :revealed             | _     => 0
  :waiting or :finished | _     => 1
  :glimpsing            | false => 2
  :answering            | false => 3
  :glimpsing            | true  => 4
  :answering            | true  => 5
}
