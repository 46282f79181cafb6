// The end of a game, where each round has grown into a sunflower as tall as its score.
import widgets/toasts
import ../best
import ../drawing/plant { Plant }
import ../links
import ../play
import ../rules/game { Game, top_score }
import ../rules/score { Outcome }
import ../sharing { Sharing }
import ./switches { Switches }

table rank(total: Int) -> Str {
  0..=399   => "Seedling"
  400..=649 => "Gardener"
  650..=849 => "Botanist"
  else      => "Golden eye"
}

fn caption(outcome: Outcome) -> Text {
  match outcome {
    :counted(marked, _, _) => "{marked.answer.left} & {marked.answer.right}"
    :spotted(lineup, choice) => if choice == lineup.answer { "spotted" } else { "missed" }
  }
}

pub view Garden(played: Game) {
  var uncopied: Text? = none
  live best_score = best.score(played.field.kind)
  live place = if played.field.kind == :wild { " on a wild field" } else { "" }

  fn copy_challenge() {
    link = links.link_to(played.field)
    manner = if played.is_timed { "" } else { " with no timer" }
    challenge = "I scored {played.score()}{@place}{manner} in Spirals in the Sunflower. Try the same flowers: {link}"
    if await Sharing.copy_text(challenge) is :copied {
      @uncopied = none
      toasts.show("Copied a link to these flowers.", kind: :success)
    } else {
      @uncopied = challenge
    }
  }

  <div class="garden">
    <div class="panel">
      <h2 class="headline" tabindex="-1" autofocus>{rank(played.score())}</h2>
      <p class="points">
        <strong>"{played.score()} of {top_score} points"</strong>
        if @best_score > 0 { " · Your best against the timer{@place} is {@best_score}" }
      </p>
    </div>
    <ol class="bed" aria-label="Points by round">
      for at, outcome in played.outcomes key at {
        <li style.--order="{at}">
          <div class="growth"><Plant won={outcome.points()}/></div>
          <strong>"{outcome.points()}"</strong>
          <small>{caption(outcome)}</small>
        </li>
      }
    </ol>
    <div class="buttons">
      <button class="primary" on.click={play.start(none)}>"Play a new field"</button>
      <button on.click={await copy_challenge()}>"Challenge a friend"</button>
    </div>
    if @uncopied is some(challenge) {
      <label>
        "This browser wouldn’t copy it, so here it is" <input readonly value={challenge}/>
      </label>
    }
    <Switches/>
  </div>
}
