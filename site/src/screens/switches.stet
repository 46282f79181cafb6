// These set up the next game. One that has begun keeps its own settings.
import ../play

pub view Switches() {
  <div class="switches">
    <label>
      <input
        type="checkbox"
        role="switch"
        checked={not play.is_next_game_timed}
        on.change={play.set_timed(not checked)}
      />
      "No timer"
    </label>
    <label>
      <input
        type="checkbox"
        role="switch"
        aria-describedby="wild-meaning"
        checked={play.next_kind == :wild}
        on.change={play.set_next_kind(if checked { :wild } else { :classic })}
      />
      "Wild"
    </label>
    <p id="wild-meaning">
      "Wild flowers grow at all sorts of angles, so their counts can’t be learned by heart."
    </p>
  </div>
}
