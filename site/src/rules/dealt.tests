// The fields that the tests play, and what a field deals them.
import ./deal { Field, Round }
import ./puzzles { Lineup, MarkedHead }

pub const field_7 = Field.classic(7)
pub const wild_7 = Field.wild(7)

pub fn flower_in(field: Field, round: Round) -> MarkedHead {
  :counting(marked) = deal.puzzle(field, round) else panic("it's a counting round")
  marked
}

pub fn lineup_in(field: Field, round: Round) -> Lineup {
  :spotting(lineup) = deal.puzzle(field, round) else panic("it's a spotting round")
  lineup
}
