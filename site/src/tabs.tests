// Several pages that share one kept game, and don't always hear of each other's moves.
import json
import random
import test_tabs { BrowserTab, css, open_tab, role, wait }
import ./player {
  count_all_flowers, count_each, count_flower, estimate, game_at_round_3, glimpse, look_again,
  pick_flowers, reload_and_carry_on, standing, start_game, start_in,
}
import ./rules/deal { Field }
import ./rules/dealt { field_7, wild_7 }
import ./rules/keeping { KeptGame }
import ./stored { game_text, store_game, stored_game }

with test_tabs

const lineup_question = "Which one grew at the golden angle?"

// The round, the points and the heading that a page shows.
fn position(tab: BrowserTab) -> List<Text> { tab.texts(css(".round, .score, h2")) }

// Field 7, after round 1's look.
fn game_at_sliders() -> BrowserTab {
  tab = start_game()
  glimpse(tab)
  tab
}

fn carry_on_in_new_tab() -> BrowserTab {
  tab = open_tab("/")
  tab.click("Carry on")
  tab
}

test "two tabs play their own games, and the one that moved last is kept" {
  (first, second) = (game_at_round_3(), start_game(Field.classic(4242)))
  third = open_tab("/")
  expect standing(third) == "Round 1 of 10 · 0 points"
  count_flower(first, 34, 21)
  expect first.texts(css(".count, .score")) == ["290 points", "34", "21"]
  expect standing(third) == "Round 3 of 10 · 290 points"
  count_flower(second, 13, 21)
  expect second.texts(css(".count, .score")) == ["100 points", "13", "21"]
  third.click("Carry on")
  expect third.texts(css(".count, .score")) == ["100 points", "13", "21"]
  expect first.texts(css(".round, .score")) == ["Round 3 of 10", "290 points"]
}

test "Play begins a different game, even on the same field" {
  (first, second) = (game_at_sliders(), start_game())
  count_each(second, [(21, 13)])
  count_flower(second, 19, 11)
  expect position(first) == ["Round 1 of 10", "0 points", "How many arms?"]
  estimate(first, 10, 10)
  expect position(second) == ["Round 2 of 10", "200 points", "Exactly right!"]
  expect standing(open_tab("/")) == "Round 1 of 10 · 24 points"
}

test "a tab catches up with its own game, and plays on from there" {
  (first, second) = (game_at_sliders(), carry_on_in_new_tab())
  estimate(second, 10, 10)
  second.click("Skip")
  for (left, right) in [(19, 11), (34, 21)] {
    second.click("Next round")
    count_flower(second, left, right)
  }

  expect position(first) == ["Round 3 of 10", "224 points", "Exactly right!"]
  expect first.screen().lines()[1..] == second.screen().lines()[1..]
  first.click("Next round")
  expect position(second) == ["Round 4 of 10", "224 points", "Keep your eye on the ring"]
}

test "a page that hasn't heard of later moves takes none from its old place" {
  first = game_at_sliders()
  button = each("Count the arms", look_again)
  later = open_tab("/", browser: "elsewhere")
  store_game(later, stored_game(first))
  later.click("Carry on")
  estimate(later, 10, 10)
  later.click("Skip")
  later.click("Next round")
  count_flower(later, 19, 11)
  kept_game = stored_game(later)
  store_game(first, kept_game, is_heard: false)
  first.click(button)
  expect position(first) == ["Round 2 of 10", "124 points", "Exactly right!"]
  expect stored_game(first) == kept_game
}

test "a look that one tab takes is spent in the other, and isn't cut short by it" {
  (first, second) = (start_game(), carry_on_in_new_tab())
  for (looker, other, button) in [(first, second, "Open the flower"), (second, first, look_again)] {
    looker.show()
    looker.click(button)
    wait(5900ms)
    expect looker.is_visible(css(".seeds")) and not other.is_visible(css(".seeds"))
    wait(1s)
    expect other.is_enabled(look_again) == (button != look_again)
  }
}

test "a tab that catches up leaves its coloring and its guess behind" {
  (first, second) = (game_at_sliders(), carry_on_in_new_tab())
  estimate(first, 21, 13)
  second.click("Next round")
  second.click("Open the flower")
  expect first.texts(css(".guess")) == ["10", "10"]
  estimate(first, 19, 11)
  first.click("Skip")
  wait(10s)
  expect first.texts(css(".score, .count")) == ["200 points", "19", "11"]
}

test "a flower with no timer is open in both tabs, until one of them closes it" {
  first = start_game(is_timed: false)
  first.click("Open the flower")
  second = carry_on_in_new_tab()
  expect second.is_visible(css(".seeds")) and first.is_visible(css(".seeds"))
  wait(1s)
  second.click("I’ve seen enough")
  expect first.is_visible("How many arms?") and first.is_enabled(look_again)
}

// The open flower's clock has stopped by then, and nothing would start it again.
test "a flower that has long been open can still be closed, after catching up to a second look" {
  first = start_game(is_timed: false)
  first.click("Open the flower")
  wait(10s)
  store_game(first, stored_game(first).replace(`"looked_twice":false`, `"looked_twice":true`))
  first.click("I’ve seen enough")
  expect first.is_visible("How many arms?") and first.is_disabled(look_again)
}

test "a regrown head is one tab's own, and goes when that tab catches up" {
  set_time_limit(120s)
  first = start_game(wild_7)
  count_each(first, [(9, 23), (25, 16), (17, 47), (19, 33), (24, 55)])
  count_flower(first, 13, 60)
  first.click("At the golden angle")
  second = carry_on_in_new_tab()
  expect second.texts(css(".count")) == ["13", "60"] and first.texts(css(".count")) == ["34", "55"]
  second.click("Next round")
  expect position(first) == ["Wild · Round 7 of 10", "600 points", lineup_question]
}

test "an enlarged head outlasts another tab's pick, and goes with its round" {
  first = start_game()
  count_all_flowers(first)
  first.click("Enlarge B")
  second = carry_on_in_new_tab()
  second.click("Flower C")
  expect first.texts(css(".score, dialog h2, dialog .angle"))
    == ["700 points", "Flower B", "136.55°"]
  second.click("Next round")
  expect position(first) == ["Round 8 of 10", "700 points", lineup_question]
  expect first.count(css("dialog")) == 0
}

test "a tab that catches up in the greenhouse keeps its flower there, and is offered the new one" {
  first = start_game()
  count_flower(first, 21, 13)
  first.click("Greenhouse")
  first.click("From the field")
  first.click(role(:menuitem, "Round 1"))
  second = carry_on_in_new_tab()
  second.click("Next round")
  count_flower(second, 19, 11)
  expect first.texts(css(".caption strong, .count")) == ["137.508°", "156", "7.3 units", "21", "13"]
  first.click("From the field")
  expect first.texts(role(:menuitem)) == ["Round 1", "Round 2"]
}

test "a tab keeps its last result when another reaches the garden and plays again" {
  first = start_game()
  count_all_flowers(first)
  pick_flowers(first, ["C", "A", "A"])
  first.click("Flower A")
  second = carry_on_in_new_tab()
  second.click("See your garden")
  second.click("Play a new field")
  expect first.texts(css(".round, .score")) == ["Round 10 of 10", "900 points"]
  first.click("See your garden")
  expect first.texts(css("h2, .points"))
    == ["Golden eye", "900 of 1000 points · Your best against the timer is 900"]
}

test "a tab whose move couldn't be stored still catches up" {
  (first, second) = (start_game(), carry_on_in_new_tab())
  first.set_storage_full(true)
  glimpse(first)
  first.set_storage_full(false)
  count_flower(second, 21, 13)
  expect position(first) == ["Round 1 of 10", "100 points", "Exactly right!"]
}

test "a page plays on if the kept game is gone, is behind it, or couldn't have been played" {
  tab = game_at_sliders()
  at_sliders = stored_game(tab)
  estimate(tab, 21, 13)
  tab.click("Skip")
  at_result = stored_game(tab)
  impossible = at_result.replace("]}]", `]},{"picked":0}]`)
  expect impossible != at_result
  store_game(tab, each("null", "daisy", at_sliders, impossible))
  tab.click("Next round")
  expect standing(open_tab("/")) == "Round 2 of 10 · 100 points"
}

test "if two pages came to answer a round differently, the kept answer stands" {
  tab = game_at_sliders()
  estimate(tab, 21, 13)
  at_result = stored_game(tab)
  tab.click("Skip")
  tab.click("Next round")
  store_game(tab, at_result.replace("[21,13,", "[10,10,"))
  expect position(tab) == ["Round 1 of 10", "24 points", "That one fooled you"]
}

// A game at its first result, as it was stored before games had ids.
fn game_with_no_id(number: Int, left: Int) -> Text {
  game_text(Field.classic(number), [:counted(left, 13, false)])
}

test "a game with no id is caught up with too, and isn't taken for another that has none" {
  first = open_tab("/")
  store_game(first, game_with_no_id(7, 21))
  first.click("Carry on")
  second = carry_on_in_new_tab()
  second.click("Next round")
  expect position(first) == ["Round 2 of 10", "100 points", "Keep your eye on the ring"]
  store_game(first, each(game_with_no_id(7, 20), game_with_no_id(8, 21)))
  expect position(first) == ["Round 2 of 10", "100 points", "Keep your eye on the ring"]
}

test "a timer that runs out in one tab doesn't take back an answer from another" {
  first = start_game()
  first.click("Open the flower")
  second = open_tab("/")
  second.click("Carry on")
  estimate(second, 20, 13)
  first.show()
  wait(7s)
  expect position(first) == ["Round 1 of 10", "90 points", "A sharp eye"]
  expect standing(open_tab("/")) == "Round 1 of 10 · 90 points"
}

test "a timer that runs out doesn't replace another tab's game" {
  first = game_at_round_3()
  first.click("Open the flower")
  _ = start_game()
  first.show()
  wait(7s)
  expect first.is_visible("How many arms?")
  expect standing(open_tab("/")) == "Round 1 of 10 · 0 points"
}

test "closing a flower by hand is a move" {
  first = game_at_round_3()
  first.click("Open the flower")
  wait(1s)
  _ = start_game()
  first.click("I’ve seen enough")
  expect standing(open_tab("/")) == "Round 3 of 10 · 190 points"
}

test "a first screen that slept through later moves doesn't carry on from before them" {
  tab = game_at_round_3()
  later = stored_game(tab)
  tab.reload()
  tab.click("Play")
  tab.reload()
  is_over = each(false, true)
  store_game(tab, if is_over { "null" } else { later }, is_heard: false)
  expect standing(tab) == "Round 1 of 10 · 0 points"
  tab.click("Carry on")
  if is_over {
    expect standing(tab) is none and tab.is_visible("Play")
  } else {
    expect tab.texts(css(".round, .score")) == ["Round 3 of 10", "190 points"]
  }
}

test "a tab that slept through another's moves still keeps its own" {
  tab = start_game()
  tab.click("Open the flower")
  wait(1s)
  store_game(tab, "null", is_heard: false)
  tab.click("I’ve seen enough")
  reload_and_carry_on(tab)
  expect tab.is_visible("How many arms?")
}

// The rest of this file makes moves at random, in three pages.
type Seat = Int where 0 <= it <= 2

// Most deeds are moves, so that the games get somewhere.
type Deed = one_move | two_moves | three_moves | second_look | carry_on | play

// Each page has a browser to itself, so that the test can choose which of them hear of a move.
// The games are numbered by the presses of Play.
data Table { pages: List<BrowserTab>, games: List<Int> = [0, 0, 0], kept_game: Int = 0 }

fn kept_in(page: BrowserTab) -> KeptGame { json.decode<KeptGame>(stored_game(page)) }

fn looks_taken(kept: KeptGame) -> Int {
  finished = kept.answers.sum(answer => if answer is :counted(_, _, true) { 2 } else { 1 })
  if kept.phase is :waiting | :revealed { return finished }
  finished + if kept.looked_twice { 2 } else { 1 }
}

fn Table.share(self, from: Seat, deaf: Seat) {
  for seat, page in @pages {
    if seat != from {
      store_game(page, stored_game(@pages[from]), is_heard: seat != deaf)
    }
  }
}

// Returns true if the page asked for a look.
fn make_move(page: BrowserTab, seat: Seat, wants_second_look: Bool) -> Bool {
  if page.is_visible("Count the arms") {
    if wants_second_look and page.is_enabled(look_again) {
      page.click(look_again)
      return true
    }

    estimate(page, 18 + seat, 12)
    if page.is_visible("Skip") { page.click("Skip") }
    return false
  }

  if page.is_visible("Look!") { wait(500ms) }
  button =
    ["Open the flower", "I’ve seen enough", "Next round"].first_where(it => page.is_visible(it))
  page.click(button else panic("the page is in a counting round"))
  button == "Open the flower"
}

fn Table.move(edit self, seat: Seat, deaf: Seat, wants_second_look: Bool) {
  (page, game) = (@pages[seat], @games[seat])
  if page.texts(css(".round")) == ["Round 6 of 10"] { return }
  before = kept_in(page)
  has_asked_to_look = make_move(page, seat, wants_second_look)
  after = kept_in(page)
  if game == @kept_game {
    expect after.answers.size >= before.answers.size
    expect after.answers[..before.answers.size] == before.answers
    expect looks_taken(after) >= looks_taken(before)
    if has_asked_to_look and after.is_timed and page.is_visible("Look!") {
      expect looks_taken(after) == looks_taken(before) + 1
    }
  }

  @kept_game = game
  screens = @pages.map(it => it.screen())
  @share(seat, deaf)
  for other, other_page in @pages {
    if @games[other] != game { expect other_page.screen() == screens[other] }
  }
}

test "while a game is the kept one, no page takes back its answers or gives it more looks" {
  set_time_limit(120s)
  (is_timed, seed) = (each(true, false), each(1..=12))
  var chance = random.new(seed)
  var table = Table { pages: ["a", "b", "c"].map(name => open_tab("/?field=7", browser: name)) }
  start_in(table.pages[0], field_7, is_timed: is_timed)
  table.share(0, 0)
  for page in table.pages[1..] { page.click("Carry on") }
  for at in 0..20 {
    (seat, deaf, deed) = (chance.below(3), chance.below(3), Deed.all[chance.below(Deed.all.size)])
    page = table.pages[seat]
    match deed {
      :one_move | :two_moves | :three_moves => for _ in 0..=Int(deed) {
        table.move(seat, deaf, false)
      }
      :second_look => table.move(seat, deaf, true)
      :carry_on | :play => {
        page.reload()
        page.click(if deed == :play { "Play" } else { "Carry on" })
        if deed == :play { table.kept_game = at + 1 }
        table.games[seat] = table.kept_game
        table.share(seat, deaf)
      }
    }
  }
}
