// This sets the timer for the next game. One that has begun keeps its own setting.
import ../play

pub view TimerSwitch() {
  <label>
    <input
      type="checkbox"
      role="switch"
      checked={not play.is_next_game_timed}
      on.change={play.set_timed(not checked)}
    />
    "No timer"
  </label>
}
