// The game that's being played, and the clocks that pace it.
import storage
import ./best
import ./coloring
import ./glimpse_clock
import ./kept
import ./next_game
import ./on_show
import ./rules/catching_up
import ./rules/deal { Field, highest_guess, lowest_guess }
import ./rules/game { Game }
import ./rules/head { Side }
import ./rules/keeping
import ./rules/spirals { Counts }

const first_guess = Counts { left: 10, right: 10 }

pub var current: Game? = none
pub var guess = first_guess

live _other_pages = storage.watch(kept.key, on.outside_change: catch_up())

pub fn start(field: Field?) {
  game = next_game.on_field(field else next_game.draw_field(@current?.field))
  kept.save(game)
  @current = game
  @guess = first_guess
}

pub fn carry_on() {
  kept.refresh()
  if kept.load() is some(game) { take_up(game) }
}

fn take_up(game: Game) {
  @current = game
  next_game.set_kind(game.field.kind)
  @guess = first_guess
  on_show.put_back()
  coloring.clear()
  if game.outcome() is some(:counted(marked, _, _)) { coloring.show_arms(marked.answer, none) }

  // A browser that was killed may have kept the last answer, and lost the best score that it set.
  best.record(game)
}

// Takes up this page's game where another page has left it. Returns false if there was no need.
fn catch_up() -> ignorable Bool {
  own = @current else return false
  newest = kept.newest() else return false
  if not catching_up.is_needed(own, newest) { return false }
  take_up(keeping.resume(newest) else return false)
  true
}

// Each of the player's moves goes through this. A page may not have heard that its game has gone
// on, and then it catches up in place of moving, and returns false.
fn make_move(move: fn(edit Game)) -> ignorable Bool {
  if catch_up() { return false }
  if edit @current is some(playing) { move(edit playing) }
  if @current is some(playing) { kept.save(playing) }
  true
}

pub fn open_flower() {
  if make_move(playing => playing.open_flower()) { glimpse_clock.wind_back() }
}

pub fn close_flower() {
  if glimpse_clock.has_just_begun { return }
  make_move(playing => playing.close_flower())
}

// The open flower runs this, so a glimpse is only used up while it can be seen.
pub fn time_glimpse() {
  await glimpse_clock.run_down()

  // This isn't the player's move, so it mustn't replace a game that another tab has kept since.
  if edit @current is some(playing) and playing.is_timed { playing.close_flower() }
}

pub fn set_guess(side: Side, arms: Int) {
  allowed = arms.clamp(lowest_guess, highest_guess)
  match side {
    :left => @guess.left = allowed
    :right => @guess.right = allowed
  }
}

pub fn submit_guess() {
  counts = @guess
  if not make_move(playing => playing.estimate(counts)) { return }
  if @current?.outcome() is some(:counted(marked, _, _)) { coloring.color_in(marked.answer) }
}

pub fn choose(choice: Size) {
  make_move(playing => playing.choose(choice))

  // The player may leave as soon as the last answer is in.
  if @current is some(playing) { best.record(playing) }
}

pub fn advance() {
  if coloring.has_just_ended { return }
  make_move(playing => playing.advance())
  on_show.put_back()
  @guess = first_guess
}
