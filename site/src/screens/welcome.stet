// The first screen, where a flower shows the player what to look for.
import router
import ../drawing/flower { Flower, Seeds }
import ../drawing/lighting { Lighting }
import ../drawing/overlays { Spirals }
import ../drawing/seed_shapes
import ../kept
import ../play
import ../rules/deal { Field, FieldNumber, rounds }
import ../rules/head { Head, golden_angle }
import ../rules/puzzles
import ./tally { Tally }
import ./timer_switch { TimerSwitch }
import ./wording { in_points }

const example =
  puzzles.mark(Head { turn: golden_angle, seeds: 280 }, 113) else panic("the ring is clear")

fn linked_field() -> Field? { Field.classic(try FieldNumber.of(try router.query("field")?.to_int())) }

pub view Welcome() {
  var lit = lighting.complete(example.answer, :left)
  live invitation = linked_field()
  live kept_game = kept.load()
  live outlines = seed_shapes.outlines(example.head)

  task demonstrate {
    if Window.matches_media("(prefers-reduced-motion: reduce)") { return }
    for (step, hold) in lighting.steps(example.answer) {
      @lit = step
      await sleep(hold * 2)
    }

    @lit.focus = none
  }

  <div class="scene">
    <Flower head={example.head} label="A sunflower whose spirals color themselves in">
      <Seeds head={example.head} outlines={@outlines}/>
      <Spirals marked={example} outlines={@outlines} lit={@lit}/>
    </Flower>
    <div class="panel">
      <h2 class="headline">"How many spirals can you catch at a glance?"</h2>
      <p>
        "Follow a row of seeds out from the center, and it curves left or right. "
        "You get a few seconds to judge how many of each cross the white ring."
      </p>
      <Tally lit={@lit}>
        view note(side) {
          if side == :left { "counterclockwise" } else { "clockwise" }
        }
      </Tally>
      if @kept_game is some(game) {
        <div class="choices">
          <button class="primary" aria-describedby="standing" on.click={play.carry_on()}>
            "Carry on"
          </button>
          <p id="standing">"Round {game.round} of {rounds} · {in_points(game.score())}"</p>
          <button aria-describedby="warning" on.click={play.start(@invitation)}>"Play"</button>
          <p id="warning">"Starts a new game, which replaces the kept one."</p>
        </div>
      } else {
        <button class="primary" on.click={play.start(@invitation)}>"Play"</button>
      }
      <p>
        "Six flowers to count, and then four lineups in which only one grew at the golden angle."
      </p>
      <TimerSwitch/>
      if @invitation is some(field) { <p>"This link deals the flowers of field {field.number}."</p> }
    </div>
  </div>
}
