// A slider with a button at each end, for the last step or two. The children are its caption.
import icons { Icon }

pub view Dial(
  label: Str,
  number: Int,
  low: Int,
  high: Int,
  on.set: Int,
  children: view(),
  nudge: Int = 1,
  has_focus: Bool = false,
  ...div,
) {
  <div class="dial" ...>
    <div class="caption">children()</div>
    <button class="icon" aria-label="{label}: decrease" on.click={on.set(max(number - nudge, low))}>
      <Icon name={icons.minus}/>
    </button>
    <input
      type="range"
      aria-label={label}
      min={low}
      max={high}
      value={number}
      autofocus={has_focus}
      on.input={on.set(value)}
    />
    <button
      class="icon"
      aria-label="{label}: increase"
      on.click={on.set(min(number + nudge, high))}
    >
      <Icon name={icons.plus}/>
    </button>
  </div>
}
