// The round and the score so far.
import ../coloring
import ../rules/deal { rounds }
import ../rules/game { Game }
import ./wording { in_points, round_of }

pub view Progress(playing: Game) {
  // This round's points are held back while its arms are being counted, so as not to spoil it.
  held_back = if coloring.is_under_way { playing.outcome()?.points() else 0 } else { 0 }

  <div class="progress" class.wild={playing.field.kind == :wild}>
    <span class="round">{round_of(playing)}</span>
    <span class="pips" aria-hidden="true">
      for round in 1..=rounds {
        <i class.done={round <= playing.outcomes.size} class.now={round == playing.round}></i>
      }
    </span>
    <strong class="score">{in_points(playing.score() - held_back)}</strong>
  </div>
}
