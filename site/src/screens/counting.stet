// A round in which the player glimpses a head, and estimates its arms.
import tab
import ../coloring
import ../drawing/bud { Bud, Sketch }
import ../drawing/flower { Flower, Seeds }
import ../drawing/overlays { MarkedRing, SampleArms, Spirals }
import ../drawing/seed_shapes
import ../glimpse_clock
import ../on_show
import ../play
import ../rules/deal { highest_guess, lowest_guess }
import ../rules/game { Game, Phase }
import ../rules/head { Side }
import ../rules/puzzles { MarkedHead }
import ../rules/score { second_look_cost }
import ./dial { Dial }
import ./tally { Direction }
import ./verdict { Verdict }

const rounds_with_samples = 2

table flower_label(phase: Phase, is_regrown: Bool) -> Str {
  _                      | true => "The sunflower regrown at the golden angle"
  :waiting               | _    => "A closed sunflower"
  :glimpsing             | _    => "An open sunflower with a marked ring"
  :answering             | _    => "A closed sunflower with a sketch of your estimate"
  :revealed or :finished | _    => "The sunflower with its arms colored in"
}

pub view Counting(playing: Game, marked: MarkedHead) {
  live shown = on_show.head_for(marked)
  live outlines = seed_shapes.outlines(@shown.head)
  live phase = playing.phase
  has_samples = playing.round <= rounds_with_samples

  // In a small window, reaching the button that opens the flower scrolls the flower away.
  task show_flower {
    restart on @phase, on_show.is_regrown

    if @phase is :glimpsing | :revealed { Window.scroll_into_view("flower") }
  }

  <div class="scene">
    <Flower id="flower" head={marked.head} label={flower_label(playing.phase, on_show.is_regrown)}>
      <Bud is_shut={playing.phase is :waiting | :answering}>
        <Seeds head={@shown.head} outlines={@outlines}/>
        if has_samples and playing.phase == :glimpsing { <SampleArms marked={marked}/> }
      </Bud>
      if playing.phase == :answering {
        <Sketch head={marked.head} ring={marked.ring} guess={play.guess}/>
      }
      if playing.phase == :revealed {
        <Spirals marked={@shown} outlines={@outlines} lit={coloring.lit}/>
      } else {
        <MarkedRing head={marked.head} ring={marked.ring}/>
      }
    </Flower>
    <div class="panel steady">
      match playing.phase {
        :waiting => <Waiting has_samples={has_samples} is_timed={playing.is_timed}/>
        :glimpsing => <Glimpsing is_timed={playing.is_timed}/>
        :answering => <Answering can_look_again={playing.can_look_again()}/>
        :revealed | :finished => <Verdict playing={playing}/>
      }
    </div>
  </div>
}

view Waiting(has_samples: Bool, is_timed: Bool) {
  <h2>"Keep your eye on the ring"</h2>
  <p>
    "Judge how many arms cross it each way. "
    if is_timed {
      "The flower stays open for {glimpse_clock.limit.ms() / 1000} seconds."
    } else {
      "The flower stays open until you close it."
    }
  </p>
  <p>
    if has_samples { "One arm of each kind is traced, to get you started. " }
    "Try counting a quarter of the ring, and multiplying by four."
  </p>
  <button class="primary" autofocus on.click={play.open_flower()}>"Open the flower"</button>
}

view Glimpsing(is_timed: Bool) {
  task keep_time {
    run while tab.visible

    await play.time_glimpse()
  }

  <h2>"Look!"</h2>
  <p>"Follow the rows outward, as they cross the ring."</p>
  <div class="row">
    for side in Side.all { <Direction side={side}/> }
  </div>
  if is_timed {
    <progress
      aria-label="Time left"
      max={glimpse_clock.limit.ms()}
      value={glimpse_clock.time_left.ms()}
    ></progress>
  }
  <button autofocus on.click={play.close_flower()}>"I’ve seen enough"</button>
}

view Answering(can_look_again: Bool) {
  <h2>"How many arms?"</h2>
  <p>"Slide until the sketch looks like what you saw."</p>
  for side in Side.all {
    <Dial
      label="Arms curving {side.name}"
      number={play.guess.toward(side)}
      low={lowest_guess}
      high={highest_guess}
      has_focus={side == :left}
      class={if side == :left { "tint-left" } else { "tint-right" }}
      on.set={play.set_guess(side, value)}
    >
      <Direction side={side}/>
      <strong class="guess">"{play.guess.toward(side)}"</strong>
    </Dial>
  }
  <div class="buttons">
    <button class="primary" on.click={play.submit_guess()}>"Count the arms"</button>
    <button disabled={not can_look_again} on.click={play.open_flower()}>
      "Look again (−{second_look_cost})"
    </button>
  </div>
}
