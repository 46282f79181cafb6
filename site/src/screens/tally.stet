// The names, arrows and counts of the two directions.
import icons { Icon }
import ../drawing/lighting { Lighting }
import ../rules/head { Side }

pub view Direction(side: Side) {
  <span class="direction {side.name}">
    <Icon name={if side == :left { icons.corner_up_left } else { icons.corner_up_right }}/>
    "Curving {side.name}"
  </span>
}

// Counts the arms as they're lit, with a note under each number.
pub view Tally(lit: Lighting, note: view(Side)) {
  <dl class="tally">
    for side in Side.all {
      <div>
        <dt><Direction side={side}/></dt>
        <dd class="count {side.name}">"{lit.toward(side)}"</dd>
        <dd class="note">note(side)</dd>
      </div>
    }
  </dl>
}
