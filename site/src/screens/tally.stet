// The names, arrows and counts of the two directions.
import icons { Icon }
import ../drawing/lighting { Lighting }
import ../rules/head { Side }

pub view Direction(side: Side) {
  <span class="direction {side.name}">
    <Icon name={if side == :left { icons.corner_up_left } else { icons.corner_up_right }}/>
    "Curving {side.name}"
  </span>
}

// Counts the arms as they're lit, with a note under each number.
pub view Tally(lit: Lighting, note: view(Side) = view(_) {}) {
  <dl class="tally">
    for side in Side.all {
      <div>
        <dt><Direction side={side}/></dt>
        <dd class="count {side.name}">"{lit.toward(side)}"</dd>
        <dd class="note">note(side)</dd>
      </div>
    }
  </dl>
}

pub view ArmChooser(focus: Side?, on.choose: Side?) {
  <div class="segmented" role="group" aria-label="Arms to show">
    <button aria-pressed={focus == :left} on.click={on.choose(:left)}>"Left arms"</button>
    <button aria-pressed={focus is none} on.click={on.choose(none)}>"Both"</button>
    <button aria-pressed={focus == :right} on.click={on.choose(:right)}>"Right arms"</button>
  </div>
}
