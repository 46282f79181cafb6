// These set up the next game. One that has begun keeps its own settings.
import ../next_game

pub view Switches() {
  <div class="switches">
    <label>
      <input
        type="checkbox"
        role="switch"
        checked={not next_game.is_timed}
        on.change={next_game.set_timed(not checked)}
      />
      "No timer"
    </label>
    <label>
      <input
        type="checkbox"
        role="switch"
        aria-describedby="wild-meaning"
        checked={next_game.kind == :wild}
        on.change={next_game.set_kind(if checked { :wild } else { :classic })}
      />
      "Wild"
    </label>
    <p id="wild-meaning">
      "Wild flowers grow at all sorts of angles, so their counts can’t be learned by heart."
    </p>
  </div>
}
