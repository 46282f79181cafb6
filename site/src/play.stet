// The game that's being played, and the player's moves in it.
import storage
import ./best
import ./coloring
import ./glimpse_clock
import ./kept
import ./next_game
import ./on_show
import ./rules/deal { Field, highest_guess, lowest_guess }
import ./rules/game { Game }
import ./rules/head { Side }
import ./rules/spirals { Counts }

const first_guess = Counts { left: 10, right: 10 }

pub var current: Game? = none
pub var guess = first_guess

live _other_pages = storage.watch(kept.key, on.outside_change: catch_up())

pub fn start(field: Field?) {
  game = next_game.on_field(field else next_game.draw_field(@current?.field))
  kept.save(game)
  take_up(game)
}

pub fn carry_on() {
  kept.refresh()
  if kept.load() is some(game) { take_up(game) }
}

// Takes up this page's game where another page has left it. Returns false if there was no need.
fn catch_up() -> ignorable Bool {
  own = @current else return false
  take_up(kept.ahead_of(own) else return false)
  true
}

fn take_up(game: Game) {
  set_current(game)
  next_game.set_kind(game.field.kind)
  enter_round()
}

// A page enters every round like this, whether it's new or has been played in part. The glimpse's
// clock isn't here, since that belongs to a look, and is wound back when this page opens a flower.
fn enter_round() {
  @guess = first_guess
  on_show.put_back()
  match @current?.outcome() {
    some(:counted(asked, _, _)) => coloring.show_arms(asked.answer, none)
    else => coloring.clear()
  }
}

// A best score is set at the last result, since the player may leave before the garden. That goes
// for a result that's taken up too, since a killed browser may have lost the best that it set.
fn set_current(game: Game) {
  @current = game
  if game.phase == :revealed { best.record(game) }
}

// Each of the player's moves goes through this. A page may not have heard that its game has gone
// on, and then it catches up in place of moving, and returns false.
fn make_move(move: fn(edit Game)) -> ignorable Bool {
  if catch_up() { return false }
  var game = copy @current else return false
  move(edit game)
  kept.save(game)
  set_current(game)
  true
}

pub fn open_flower() {
  if make_move(playing => playing.open_flower()) { glimpse_clock.wind_back() }
}

pub fn close_flower() {
  if glimpse_clock.has_just_begun { return }
  make_move(playing => playing.close_flower())
}

// The open flower runs this, so a glimpse is only used up while it can be seen.
pub fn time_glimpse() {
  await glimpse_clock.run_down()

  // This isn't the player's move, so it mustn't replace a game that another tab has kept since.
  if edit @current is some(playing) and playing.is_timed { playing.close_flower() }
}

pub fn set_guess(side: Side, arms: Int) {
  allowed = arms.clamp(lowest_guess, highest_guess)
  match side {
    :left => @guess.left = allowed
    :right => @guess.right = allowed
  }
}

pub fn submit_guess() {
  counts = @guess
  if not make_move(playing => playing.estimate(counts)) { return }
  if @current?.outcome() is some(:counted(asked, _, _)) { coloring.color_in(asked.answer) }
}

pub fn choose(choice: Size) { make_move(playing => playing.choose(choice)) }

pub fn advance() {
  if coloring.has_just_ended { return }
  if make_move(playing => playing.advance()) { enter_round() }
}
