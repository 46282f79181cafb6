// What the player is told after estimating.
import browser
import ../coloring
import ../on_show
import ../play
import ../rules/game { Game }
import ../rules/head { Head, Side, golden_angle }
import ../rules/puzzles { MarkedHead }
import ../rules/score { estimate_points, points_won }
import ../rules/spirals { Counts }
import ./tally { ArmChooser, Tally }
import ./wording { in_degrees, in_points }

// The guess and its points are for the head that was asked, so they go while another is on show.
pub view Verdict(
  playing: Game,
  marked: MarkedHead,
  guess: Counts,
  looked_twice: Bool,
  points: Int,
) {
  live is_counting = coloring.is_under_way
  live is_regrown = on_show.is_regrown
  live golden = playing.regrown()

  <h2 aria-live="polite">
    if @is_counting {
      "Counting…"
    } else if @is_regrown {
      "Had it been golden"
    } else {
      {headline(guess, marked.answer)}
    }
  </h2>
  <Tally lit={coloring.lit}>
    view note(side) {
      if @is_regrown {
        "on the golden head"
      } else {
        "You said {guess.toward(side)}"
        if not @is_counting {
          " · +{estimate_points(guess.toward(side), marked.answer.toward(side))}"
        }
      }
    }
  </Tally>
  if @is_counting {
    <button autofocus on.click={on_show.show_arms(marked, none)}>"Skip"</button>
  } else {
    <ArmChooser focus={coloring.lit.focus} on.choose={on_show.show_arms(marked, value)}/>
    if @is_regrown {
      <p class="regrown">"Regrown at {in_degrees(golden_angle)}"</p>
      <p class="lesson">"You didn’t count this one. Press again to go back."</p>
    } else {
      <p class="points">
        <strong>{in_points(points)}</strong>
        if looked_twice {
          ", after {points_won(guess, marked.answer) - points} off for a second look"
        }
      </p>
      <p class="lesson">
        if playing.field.kind == :wild {
          {wild_lesson(marked.head, @golden is not none)}
        } else {
          {lesson(marked)}
        }
      </p>
    }
    if @golden is some(golden) {
      <button aria-pressed={@is_regrown} on.click={on_show.swap(marked, golden)}>
        "At the golden angle"
      </button>
    }
    <NextRound/>
  }
}

// With `autofocus`, this would scroll the head away. Space presses a button as it's let go, which
// may be after the result has stopped being held.
view NextRound() {
  <button
    class="primary"
    on.mount={element.focus(prevent_scroll: true)}
    on.keydown.space={if coloring.has_just_ended { event.prevent_default() }}
    on.click={play.advance()}
  >
    "Next round"
  </button>
}

fn headline(guess: Counts, answer: Counts) -> Text {
  if guess == answer { return "Exactly right!" }
  if guess == answer.swapped() { return "Right numbers, wrong way round" }
  match points_won(guess, answer) {
    75..=100 => "A sharp eye"
    45..=74 => "In the neighborhood"
    else => "That one fooled you"
  }
}

fn lesson(marked: MarkedHead) -> Text {
  terms = series(marked.answer).map(term => "{term}").join(", ")
  if marked.head.is_golden() {
    "This one grew at the golden angle, so its counts are Fibonacci numbers: {terms}…"
  } else {
    angle = in_degrees(marked.head.growth_angle(), places: 1)
    "This oddity grew at {angle}. Its counts are from another series in which each is the sum of the last two: {terms}…"
  }
}

fn wild_lesson(head: Head, is_near_miss: Bool) -> Text {
  error = if is_near_miss { ", just {in_degrees(head.error())} off golden" } else { "" }
  "This one grew at {in_degrees(head.growth_angle())}{error}."
}

// The rising series of sums that has both counts in it, and one term more.
fn series(counts: Counts) -> List<Int> {
  (fewer, more) = counts.pair()
  var terms: List<Int> = [fewer, more, fewer + more]
  while 0 < terms[1] - terms[0] < terms[0] { terms.insert(0, terms[1] - terms[0]) }
  terms
}

expect series(Counts { left: 29, right: 18 }) == [1, 3, 4, 7, 11, 18, 29, 47]
