// The flowers of a game that the greenhouse may grow.
import ./deal { Field, Round }
import ./game { Game }
import ./head { Head }
import ./puzzles { MarkedHead }
import ./rings
import ./score { Outcome }

// A copy of a round's flower to count, or of the head at one place in its lineup.
pub type Cutting =
  | counted(round: Round, marked: MarkedHead)
  | lined_up(round: Round, place: Size, head: Head)

pub fn Cutting.round(self) -> Round {
  match self {
    :counted(round, _) | :lined_up(round, _, _) => round
  }
}

// The flowers of the rounds that have been answered, in the order that they were shown.
pub fn offered(game: Game) -> List<Cutting> {
  claim every cutting: Cutting {
    result.has(cutting) == (cutting.round() <= game.outcomes.size and is_dealt(game.field, cutting))
  }

  // The greenhouse shows a flower's counts and angle, so it mustn't get one that's still to answer.
  claim every cutting in result {
    cutting.round() < game.round
      or (cutting.round() == game.round and game.phase is :revealed | :finished)
  }

  var cuttings = List<Cutting>()
  for at, outcome in game.outcomes {
    invariant every cutting: Cutting {
      cuttings.has(cutting) == (cutting.round() <= at and is_dealt(game.field, cutting))
    }

    cuttings.append(taken_from(at + 1, outcome))
  }

  cuttings
}

fn taken_from(round: Round, outcome: Outcome) -> List<Cutting> {
  match outcome {
    :counted(marked, _, _) => [:counted(round, marked)]
    :spotted(lineup, _) =>
      List.filled_by(lineup.heads.size, place => :lined_up(round, place, lineup.heads[place]))
  }
}

// A flower to count has room for its own ring in the greenhouse, and has the same counts there.
pub proof fn grows_as_asked(asked: MarkedHead) {
  claim puzzles.mark(asked.head, rings.within(asked.ring, asked.head.seeds)) == asked
}

// Whether this is just what the field asks in that round, and at that place.
spec fn is_dealt(field: Field, cutting: Cutting) -> Bool {
  match cutting {
    :counted(round, marked) => deal.puzzle(field, round) == :counting(marked)
    :lined_up(round, place, head) =>
      deal.puzzle(field, round) is :spotting(lineup) and lineup.heads.get(place) == head
  }
}
