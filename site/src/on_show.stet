// Which head is on show: the one that was asked, or that one regrown at the golden angle.
import ./coloring
import ./rules/head { Side }
import ./rules/puzzles { MarkedHead }

// This is no part of the game, and isn't kept.
var regrown: MarkedHead? = none

pub live is_regrown = @regrown is not none

pub fn head_for(asked: MarkedHead) -> MarkedHead { @regrown else asked }

pub fn show_arms(asked: MarkedHead, focus: Side?) {
  coloring.show_arms(head_for(asked).answer, focus)
}

// Shows whichever of the two isn't on show, with the same family in focus.
pub fn swap(asked: MarkedHead, golden: MarkedHead) {
  @regrown = if @is_regrown { none } else { golden }
  show_arms(asked, coloring.lit.focus)
}

pub fn put_back() { @regrown = none }
