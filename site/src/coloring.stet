// Colors in a head's arms, once they have been estimated.
import ./drawing/lighting { Lighting }
import ./rules/head { Side }
import ./rules/spirals { Counts }

const reaction_time = 500ms

pub var lit = Lighting {}
pub live is_under_way = color_in.running

// While this is true, a press was probably meant for Skip, which has just gone.
pub live has_just_ended = hold_result.running

pub action color_in(answer: Counts) {
  restart if running

  for (step, hold) in lighting.steps(answer) {
    @lit = step
    await sleep(hold)
  }

  @lit.focus = none
  hold_result()
}

action hold_result() {
  restart if running

  await sleep(reaction_time)
}

// Lights every arm at once.
pub fn show_arms(answer: Counts, focus: Side?) {
  color_in.stop()
  @lit = lighting.complete(answer, focus)
}

pub fn clear() {
  color_in.stop()
  @lit = Lighting {}
}
