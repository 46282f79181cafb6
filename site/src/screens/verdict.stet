// What the player is told after estimating.
import browser
import ../coloring
import ../on_show
import ../play
import ../rules/deal { Kind }
import ../rules/game { Game }
import ../rules/head { Head, Seed, degree, golden_angle }
import ../rules/puzzles { MarkedHead }
import ../rules/score { Outcome, estimate_points, points_won }
import ../rules/spirals { Counts }
import ./tally { ArmChooser, Tally }
import ./wording { in_degrees, in_points }

// A verdict is three screens: the counting, the result, and a wild round 6's regrown head. Each
// gives its own words. They share their markup, since a heading that was drawn anew wouldn't be
// read out, and a button would lose the focus.
data Screen { heading: Text, left: Note, right: Note, ending: Ending? = none }

// What's said under one direction's count.
data Note { words: Text, gain: Text = "" }

// What's said below the counts, once the arms are colored in.
data Ending { style: Literal, points: Text? = none, remark: Text, lesson: Text }

pub view Verdict(playing: Game) {
  live golden = playing.regrown()
  some(:counted(asked, guess, looked_twice)) = playing.outcome() else return
  screen = if coloring.is_under_way {
    counting_screen(guess)
  } else if on_show.is_regrown {
    regrown_screen()
  } else {
    result_screen(playing.field.kind, asked, guess, looked_twice)
  }

  <h2 aria-live="polite">{screen.heading}</h2>
  <Tally lit={coloring.lit}>
    view note(side) {
      under = if side == :left { screen.left } else { screen.right }
      {under.words} {under.gain}
    }
  </Tally>
  if screen.ending is some(ending) {
    <ArmChooser focus={coloring.lit.focus} on.choose={on_show.show_arms(asked, value)}/>
    <p class={ending.style}>
      if ending.points is some(points) { <strong>{points}</strong> }
      {ending.remark}
    </p>
    <p class="lesson">{ending.lesson}</p>
    if @golden is some(golden) {
      <button aria-pressed={on_show.is_regrown} on.click={on_show.swap(asked, golden)}>
        "At the golden angle"
      </button>
    }
    <NextRound/>
  } else {
    <button autofocus on.click={on_show.show_arms(asked, none)}>"Skip"</button>
  }
}

// With `autofocus`, this would scroll the head away. Space presses a button as it's let go, which
// may be after the result has stopped being held.
view NextRound() {
  <button
    class="primary"
    on.mount={element.focus(prevent_scroll: true)}
    on.keydown.space={if coloring.has_just_ended { event.prevent_default() }}
    on.click={play.advance()}
  >
    "Next round"
  </button>
}

fn counting_screen(guess: Counts) -> Screen {
  Screen { heading: "Counting…", left: said(guess.left), right: said(guess.right) }
}

fn result_screen(kind: Kind, asked: MarkedHead, guess: Counts, looked_twice: Bool) -> Screen {
  answer = asked.answer
  points = Outcome.counted(asked, guess, looked_twice).points()
  lost = points_won(guess, answer) - points
  Screen {
    heading: headline(guess, answer),
    left: scored(guess.left, answer.left),
    right: scored(guess.right, answer.right),
    ending: Ending {
      style: "points",
      points: in_points(points),
      remark: if looked_twice { ", after {lost} off for a second look" } else { "" },
      lesson: if kind == :wild { wild_lesson(asked.head) } else { classic_lesson(asked) },
    },
  }
}

// The guess and its points are for the head that was asked, so they go while another is on show.
fn regrown_screen() -> Screen {
  note = Note { words: "on the golden head" }
  Screen {
    heading: "Had it been golden",
    left: note,
    right: note,
    ending: Ending {
      style: "regrown",
      remark: "Regrown at {in_degrees(golden_angle)}",
      lesson: "You didn’t count this one. Press again to go back.",
    },
  }
}

fn said(guess: Seed) -> Note { Note { words: "You said {guess}" } }

fn scored(guess: Seed, actual: Seed) -> Note {
  Note { ..said(guess), gain: " · +{estimate_points(guess, actual)}" }
}

fn headline(guess: Counts, answer: Counts) -> Text {
  if guess == answer { return "Exactly right!" }
  if guess == answer.swapped() { return "Right numbers, wrong way round" }
  match points_won(guess, answer) {
    75..=100 => "A sharp eye"
    45..=74 => "In the neighborhood"
    else => "That one fooled you"
  }
}

fn classic_lesson(marked: MarkedHead) -> Text {
  terms = series(marked.answer).map(term => "{term}").join(", ")
  if marked.head.is_golden() {
    "This one grew at the golden angle, so its counts are Fibonacci numbers: {terms}…"
  } else {
    angle = in_degrees(marked.head.growth_angle(), places: 1)
    "This oddity grew at {angle}. Its counts are from another series in which each is the sum of the last two: {terms}…"
  }
}

// Only round 6 grows within a degree of the golden angle.
fn wild_lesson(head: Head) -> Text {
  is_near_miss = head.error() <= degree
  error = if is_near_miss { ", just {in_degrees(head.error())} off golden" } else { "" }
  "This one grew at {in_degrees(head.growth_angle())}{error}."
}

// The rising series of sums that has both counts in it, and one term more.
fn series(counts: Counts) -> List<Int> {
  (fewer, more) = counts.pair()
  var terms: List<Int> = [fewer, more, fewer + more]
  while 0 < terms[1] - terms[0] < terms[0] { terms.insert(0, terms[1] - terms[0]) }
  terms
}

expect series(Counts { left: 29, right: 18 }) == [1, 3, 4, 7, 11, 18, 29, 47]
