// How the next game will be set up, as the switches have it.
import page
import ./links
import ./rules/deal { Field, Kind, last_field }
import ./rules/game { Game }

pub var is_timed = true
pub var kind = links.linked_field()?.kind else Kind.classic

pub fn set_timed(timed: Bool) { @is_timed = timed }

pub fn set_kind(chosen: Kind) { @kind = chosen }

// Its id makes it a different game from any other on the same field.
pub fn on_field(field: Field) -> Game { Game(field, @is_timed, id: page.uuid()) }

// Any field of the chosen kind but the one that has just been played.
pub fn draw_field(just_played: Field?) -> Field {
  number = if just_played is some(played) and played.kind == @kind {
    deal.field_after(played.number, 1 + Random.below(last_field - 1))
  } else {
    1 + Random.below(last_field)
  }

  Field { kind: @kind, number }
}
