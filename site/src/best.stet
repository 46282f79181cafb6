// The best timed score for each kind of field, which every tab shares.
import storage
import ./rules/deal { Kind }
import ./rules/game { Game, Total }

// In other areas, a browser that's killed can lose its last minute of scores.
live lasting_classic = storage.slot<Total>("lasting-best-score", 0, area: :unsent)
live lasting_wild = storage.slot<Total>("lasting-best-wild-score", 0, area: :unsent)

// Older pages know only these. They aren't copied over as the page opens, which could replace a
// higher score that's still on its way back from a crash.
live older_classic = storage.slot<Total>("best-score", 0, shows_notice: false)
live older_wild = storage.slot<Total>("best-wild-score", 0, shows_notice: false)

pub fn score(kind: Kind) -> Total {
  match kind {
    :classic => max(@lasting_classic.value, @older_classic.value)
    :wild => max(@lasting_wild.value, @older_wild.value)
  }
}

pub fn record(game: Game) {
  highest = max(game.timed_score() else return, score(game.field.kind))
  match game.field.kind {
    :classic => {
      @lasting_classic.change(best => best = max(best, highest))
      @older_classic.change(best => best = max(best, highest))
    }
    :wild => {
      @lasting_wild.change(best => best = max(best, highest))
      @older_wild.change(best => best = max(best, highest))
    }
  }
}
