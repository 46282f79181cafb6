// The first screen, where a flower shows the player what to look for.
import ../drawing/flower { Flower, Seeds }
import ../drawing/lighting { Lighting }
import ../drawing/overlays { Spirals }
import ../drawing/seed_shapes
import ../kept
import ../links
import ../next_game
import ../play
import ../rules/deal { Field }
import ../rules/head { Head, golden_angle }
import ../rules/puzzles
import ./tally { Tally }
import ./switches { Switches }
import ./wording { in_points, round_of }

const example =
  puzzles.mark(Head { turn: golden_angle, seeds: 280 }, 113) else panic("the ring is clear")

// The link's field, unless the Wild switch is set against it.
fn invited_field() -> Field? {
  field = try links.linked_field()
  if field.kind == next_game.kind { field } else { none }
}

pub view Welcome() {
  var lit = lighting.complete(example.answer, :left)
  live invitation = invited_field()
  live kept_game = kept.load()
  live outlines = seed_shapes.outlines(example.head)

  task demonstrate {
    if Window.matches_media("(prefers-reduced-motion: reduce)") { return }
    for (step, hold) in lighting.steps(example.answer) {
      @lit = step
      await sleep(hold * 2)
    }

    @lit.focus = none
  }

  <div class="scene">
    <Flower head={example.head} label="A sunflower whose spirals color themselves in">
      <Seeds head={example.head} outlines={@outlines}/>
      <Spirals marked={example} outlines={@outlines} lit={@lit}/>
    </Flower>
    <div class="panel">
      <h2 class="headline">"How many spirals can you catch at a glance?"</h2>
      <p>
        "Follow a row of seeds out from the center, and it curves left or right. "
        "You get a few seconds to judge how many of each cross the white ring."
      </p>
      <Tally lit={@lit}>
        view note(side) {
          if side == :left { "counterclockwise" } else { "clockwise" }
        }
      </Tally>
      if @kept_game is some(game) {
        <div class="choices">
          <button class="primary" aria-describedby="standing" on.click={play.carry_on()}>
            "Carry on"
          </button>
          <p id="standing">"{round_of(game)} · {in_points(game.score())}"</p>
          <button aria-describedby="warning" on.click={play.start(@invitation)}>"Play"</button>
          <p id="warning">"Starts a new game, which replaces the kept one."</p>
        </div>
      } else {
        <button class="primary" on.click={play.start(@invitation)}>"Play"</button>
      }
      <p>
        "Six flowers to count, and then four lineups in which only one grew at the golden angle."
      </p>
      <Switches/>
      if links.linked_field() is not none {
        <p class="invitation">
          if @invitation is some(field) {
            name = if field.kind == :wild { "wild field" } else { "field" }
            "This link deals the flowers of {name} {field.number}."
          }
        </p>
      }
    </div>
  </div>
}
