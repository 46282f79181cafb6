// The game that's being played, and the clocks that pace it.
import storage
import ./drawing/lighting { Lighting }
import ./kept
import ./links
import ./rules/deal { Field, Kind, highest_guess, last_field, lowest_guess }
import ./rules/game { Game, Total }
import ./rules/head { Side }
import ./rules/puzzles { MarkedHead }
import ./rules/spirals { Counts }

pub const glimpse_time = 6s

const first_guess = Counts { left: 10, right: 10 }
const tick = 100ms

// A flower can't be closed sooner than this, so that a double press doesn't waste a glimpse.
const shortest_glimpse = 500ms

pub var current: Game? = none
pub var is_next_game_timed = true
pub var next_kind = links.linked_field()?.kind else Kind.classic
pub var guess = first_guess
pub var looked_for = 0s
pub var lit = Lighting {}

// This is on show in place of the head that was asked. It's no part of the game, and isn't kept.
pub var regrown: MarkedHead? = none

live classic_record = storage.slot<Total>("best-score", 0)
live wild_record = storage.slot<Total>("best-wild-score", 0)

pub fn best_score(kind: Kind) -> Total {
  match kind {
    :classic => @classic_record.value
    :wild => @wild_record.value
  }
}

pub fn set_timed(timed: Bool) { @is_next_game_timed = timed }

pub fn set_next_kind(kind: Kind) { @next_kind = kind }

pub fn start(field: Field?) {
  @current = Game(field else new_field(), @is_next_game_timed)
  @guess = first_guess
  keep_game()
}

pub fn carry_on() {
  kept.refresh()
  @current = kept.load()
  if @current is some(playing) { @next_kind = playing.field.kind }
  if @current?.outcome() is some(:counted(marked, _, _)) { show_arms(marked.answer, none) }

  // A browser that was killed may have kept the last answer, and lost the best score that it set.
  record_best()
}

// Each of the player's moves ends with this.
fn keep_game() {
  if @current is some(playing) { kept.save(playing) }
}

// Any field of the chosen kind but the one that has just been played.
fn new_field() -> Field {
  number = if @current?.field is some(played) and played.kind == @next_kind {
    deal.field_after(played.number, 1 + Random.below(last_field - 1))
  } else {
    1 + Random.below(last_field)
  }

  Field { kind: @next_kind, number }
}

pub fn open_flower() {
  if edit @current is some(playing) { playing.open_flower() }
  @looked_for = 0s
  keep_game()
}

pub fn close_flower() {
  if @looked_for < shortest_glimpse { return }
  if edit @current is some(playing) { playing.close_flower() }
  keep_game()
}

// The open flower runs this, so a glimpse is only used up while it can be seen. It goes by the
// clock, since a tick can come late or be cut short.
pub fn time_glimpse() {
  began = Clock.monotonic() - @looked_for
  on_exit(() => catch_up(began))
  while @looked_for < glimpse_time {
    await sleep(min(tick, glimpse_time - @looked_for))
    catch_up(began)
  }

  // This isn't the player's move, so it mustn't replace a game that another tab has kept since.
  if edit @current is some(playing) and playing.is_timed { playing.close_flower() }
}

fn catch_up(began: MonotonicTime) { @looked_for = min(Clock.monotonic() - began, glimpse_time) }

pub fn set_guess(side: Side, arms: Int) {
  allowed = arms.clamp(lowest_guess, highest_guess)
  match side {
    :left => @guess.left = allowed
    :right => @guess.right = allowed
  }
}

pub fn submit_guess() {
  if edit @current is some(playing) { playing.estimate(@guess) }
  if @current?.outcome() is some(:counted(marked, _, _)) { color_in(marked.answer) }
  keep_game()
}

pub action color_in(answer: Counts) {
  restart if running

  for (step, hold) in lighting.steps(answer) {
    @lit = step
    await sleep(hold)
  }

  @lit.focus = none
}

pub fn show_arms(answer: Counts, focus: Side?) {
  color_in.stop()
  @lit = lighting.complete(answer, focus)
}

// Regrows a near miss at the golden angle, or goes back to it.
pub fn swap_heads(asked: MarkedHead) {
  @regrown = if @regrown is none { @current?.regrown() } else { none }
  show_arms(@regrown?.answer else asked.answer, @lit.focus)
}

pub fn choose(choice: Size) {
  if edit @current is some(playing) { playing.choose(choice) }

  // The player may leave as soon as the last answer is in.
  record_best()
  keep_game()
}

fn record_best() {
  playing = @current else return
  score = playing.timed_score() else return
  match playing.field.kind {
    :classic => @classic_record.change(best => best = max(best, score))
    :wild => @wild_record.change(best => best = max(best, score))
  }
}

pub fn advance() {
  if edit @current is some(playing) { playing.advance() }
  @regrown = none
  @guess = first_guess
  keep_game()
}
