// The one game that the browser keeps, which every tab shares.
import json
import page
import storage
import widgets/toasts
import ./rules/catching_up
import ./rules/game { Game }
import ./rules/keeping { KeptGame }

pub const key = "kept-game"

// In other areas, a browser that's killed can lose its last minute of moves.
const area = page.StorageArea.unsent

live slot = storage.slot<KeptGame?>(key, none, area: area, shows_notice: false)
var has_warned = false

pub fn load() -> Game? { keeping.resume(try @slot.value) }

// A tab that was frozen may not have heard of the latest moves.
pub fn refresh() { @slot.read_again() }

// The kept game, if it's this one and has a move that this one lacks.
pub fn ahead_of(own: Game) -> Game? {
  // This goes round the slot, which stops taking other tabs' moves once a save of its own has
  // failed.
  newest = try json.try_decode<KeptGame>(try Storage.get(area, key))
  if catching_up.is_needed(own, newest) { keeping.resume(newest) } else { none }
}

pub fn save(game: Game) {
  @slot.set(keeping.keep(game))
  if not @slot.has_failed { return }

  // What's still there is from before this move, so carrying on from it would take the move back.
  _ = Storage.set(area, key, none)
  if not @has_warned {
    toasts.show("This browser won’t keep your game, so a reload would lose it.")
  }

  @has_warned = true
}
