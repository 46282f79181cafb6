// The best timed score for each kind of field, which every tab shares.
import storage
import ./rules/deal { Kind }
import ./rules/game { Game, Total }

// Each key is written out in its own call, so that `stet check` notices if one is lost.
//
// In other areas, a browser that's killed can lose its last minute of scores.
live lasting_classic = storage.slot<Total>("lasting-best-score", 0, area: :unsent)
live lasting_wild = storage.slot<Total>("lasting-best-wild-score", 0, area: :unsent)

// Older pages know only these. They aren't copied over as the page opens, which could replace a
// higher score that's still on its way back from a crash.
live older_classic = storage.slot<Total>("best-score", 0, shows_notice: false)
live older_wild = storage.slot<Total>("best-wild-score", 0, shows_notice: false)

live classic_best = kept_twice(@lasting_classic, @older_classic)
live wild_best = kept_twice(@lasting_wild, @older_wild)

// One best score in two slots. The higher of them stands, and both are written.
helper kept_twice(lasting: storage.slot<Total>, older: storage.slot<Total>) {
  pub live value: Total = max(lasting.value, older.value)

  pub fn raise_to(total: Total) {
    highest = max(total, @value)
    lasting.change(best => best = max(best, highest))
    older.change(best => best = max(best, highest))
  }
}

pub fn score(kind: Kind) -> Total {
  match kind {
    :classic => @classic_best.value
    :wild => @wild_best.value
  }
}

pub fn record(game: Game) {
  total = game.timed_score() else return
  match game.field.kind {
    :classic => @classic_best.raise_to(total)
    :wild => @wild_best.raise_to(total)
  }
}
