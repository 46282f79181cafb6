// The one game that the browser keeps, which every tab shares.
import storage
import ./rules/game { Game }
import ./rules/keeping { KeptGame }

const key = "kept-game"

live slot = storage.slot<KeptGame?>(key, none, area: :unsent)

pub live saved = @slot.value

pub fn save(game: Game) { @slot.set(keeping.keep(game)) }

pub fn load() -> Game? { keeping.resume(try @saved) }
