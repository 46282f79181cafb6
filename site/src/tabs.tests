// Several pages that share one kept game, and don't always hear of each other's moves.
import json
import random
import test_tabs { BrowserTab, css, open_tab, wait }
import ./player { estimate, look_again, start_in }
import ./rules/dealt { field_7 }
import ./rules/keeping { KeptGame }
import ./stored { store_game, stored_game }

with test_tabs

type Seat = Int where 0 <= it <= 2

// Most deeds are moves, so that the games get somewhere.
type Deed = one_move | two_moves | three_moves | second_look | carry_on | play

// Each page has a browser to itself, so that the test can choose which of them hear of a move.
// The games are numbered by the presses of Play.
data Table { pages: List<BrowserTab>, games: List<Int> = [0, 0, 0], kept_game: Int = 0 }

fn kept_in(page: BrowserTab) -> KeptGame { json.decode<KeptGame>(stored_game(page)) }

fn looks_taken(kept: KeptGame) -> Int {
  finished = kept.answers.sum(answer => if answer is :counted(_, _, true) { 2 } else { 1 })
  if kept.phase is :waiting | :revealed { return finished }
  finished + if kept.looked_twice { 2 } else { 1 }
}

fn Table.share(self, from: Seat, deaf: Seat) {
  for seat, page in @pages {
    if seat != from {
      store_game(page, stored_game(@pages[from]), is_heard: seat != deaf)
    }
  }
}

// Returns true if the page asked for a look.
fn make_move(page: BrowserTab, seat: Seat, wants_second_look: Bool) -> Bool {
  if page.is_visible("Count the arms") {
    if wants_second_look and page.is_enabled(look_again) {
      page.click(look_again)
      return true
    }

    estimate(page, 18 + seat, 12)
    if page.is_visible("Skip") { page.click("Skip") }
    return false
  }

  if page.is_visible("Look!") { wait(500ms) }
  button =
    ["Open the flower", "I’ve seen enough", "Next round"].first_where(it => page.is_visible(it))
  page.click(button else panic("the page is in a counting round"))
  button == "Open the flower"
}

fn Table.move(edit self, seat: Seat, deaf: Seat, wants_second_look: Bool) {
  (page, game) = (@pages[seat], @games[seat])
  if page.texts(css(".round")) == ["Round 6 of 10"] { return }
  before = kept_in(page)
  has_asked_to_look = make_move(page, seat, wants_second_look)
  after = kept_in(page)
  if game == @kept_game {
    expect after.answers.size >= before.answers.size
    expect after.answers[..before.answers.size] == before.answers
    expect looks_taken(after) >= looks_taken(before)
    if has_asked_to_look and after.is_timed and page.is_visible("Look!") {
      expect looks_taken(after) == looks_taken(before) + 1
    }
  }

  @kept_game = game
  screens = @pages.map(it => it.screen())
  @share(seat, deaf)
  for other, other_page in @pages {
    if @games[other] != game { expect other_page.screen() == screens[other] }
  }
}

test "while a game is the kept one, no page takes back its answers or gives it more looks" {
  set_time_limit(120s)
  (is_timed, seed) = (each(true, false), each(1..=12))
  var chance = random.new(seed)
  var table = Table { pages: ["a", "b", "c"].map(name => open_tab("/?field=7", browser: name)) }
  start_in(table.pages[0], field_7, is_timed: is_timed)
  table.share(0, 0)
  for page in table.pages[1..] { page.click("Carry on") }
  for at in 0..20 {
    (seat, deaf, deed) = (chance.below(3), chance.below(3), Deed.all[chance.below(Deed.all.size)])
    page = table.pages[seat]
    match deed {
      :one_move | :two_moves | :three_moves => for _ in 0..=Int(deed) {
        table.move(seat, deaf, false)
      }
      :second_look => table.move(seat, deaf, true)
      :carry_on | :play => {
        page.reload()
        page.click(if deed == :play { "Play" } else { "Carry on" })
        if deed == :play { table.kept_game = at + 1 }
        table.games[seat] = table.kept_game
        table.share(seat, deaf)
      }
    }
  }
}
