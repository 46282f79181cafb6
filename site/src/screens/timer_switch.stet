// This is only offered between games, so a game is timed either all the way through or not at all.
import ../play

pub view TimerSwitch() {
  <label>
    <input
      type="checkbox"
      role="switch"
      checked={not play.is_timed}
      on.change={play.set_timed(not checked)}
    />
    "No timer"
  </label>
}
