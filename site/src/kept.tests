import test_tabs { BrowserTab, becomes_true, css, open_tab, wait }
import ./picture { expect_arms }
import ./player {
  count_all_flowers, count_each, count_flower, estimate, field_7_counts, game_at_round_3, glimpse,
  look_again, pick_flowers, reload_and_carry_on, start_game, start_in,
}
import ./rules/deal { Field }
import ./rules/dealt { field_7, flower_in }
import ./stored { damaged_games, game_text, older_perfect_game, store_game, stored_game }

with test_tabs

// The round and the points that are shown beside Carry on, if it's offered.
fn offer(tab: BrowserTab) -> Text? {
  if not tab.is_visible("Carry on") { return none }
  tab.texts(css("#standing")).join("")
}

test "Carry on is the main button once there's a game, and Play then says what it replaces" {
  tab = open_tab("/")
  expect tab.texts(css(".primary")) == ["Play"] and not tab.has_text(css("main"), "replaces")
  tab.click("Play")
  tab.reload()
  expect tab.texts(css(".primary")) == ["Carry on"] and tab.is_visible("Play")
  expect tab.has_text(css("main"), "Starts a new game, which replaces the kept one.")
}

test "a game carries on from its round, with its points" {
  tab = game_at_round_3()
  tab.reload()
  expect offer(tab) == "Round 3 of 10 · 190 points"
  tab.click("Carry on")
  expect tab.texts(css(".round, .score")) == ["Round 3 of 10", "190 points"]
  expect tab.is_focused("Open the flower") and not tab.is_visible(css(".seeds"))
}

test "a timed look that was under way is over, and still counts as a look" {
  tab = start_game()
  for (button, has_a_look_left) in [("Open the flower", true), (look_again, false)] {
    tab.click(button)
    wait(2s)
    expect tab.is_visible(css(".seeds"))
    tab.reload()
    always(() => not tab.is_visible(css(".bud .seeds")), () => tab.click("Carry on"))
    expect not tab.is_visible(css(".seeds")) and tab.is_focused("Arms curving left")
    expect tab.is_enabled(look_again) == has_a_look_left
  }

  estimate(tab, 21, 13)
  tab.click("Skip")
  expect tab.texts(css(".score")) == ["90 points"]
}

test "a count comes back at its result, fully colored in, even if the coloring had just begun" {
  marked = flower_in(field_7, 1)
  tab = start_game()
  glimpse(tab)
  tab.click(look_again)
  wait(7s)
  estimate(tab, 20, 13)
  reload_and_carry_on(tab)
  expect tab.texts(css(".count")) == ["21", "13"]
  expect tab.texts(css(".note, .points"))
    == ["You said 20 · +40", "You said 13 · +50", "80 points, after 10 off for a second look"]
  expect tab.texts(css(".score")) == ["80 points"] and tab.is_focused("Next round")
  expect_arms(tab, marked, :left, 21)
  expect_arms(tab, marked, :right, 13)
}

test "a wrong pick can't be taken back" {
  tab = start_game()
  count_all_flowers(tab)
  tab.click("Flower B")
  reload_and_carry_on(tab)
  expect tab.texts(css(".round, .score")) == ["Round 7 of 10", "600 points"]
  expect tab.texts(css(".name")) == ["A", "B · your pick", "C"]
  expect tab.texts(css(".golden .name")) == ["C"]
  for letter in ["A", "B", "C"] { expect tab.is_disabled("Flower {letter}") }
}

test "a game with no timer carries on with none, and is shared as untimed" {
  tab = start_game(is_timed: false)
  tab.click("Open the flower")
  tab.reload()
  expect not tab.is_checked("No timer")
  tab.click("Carry on")
  wait(1m)
  expect tab.is_visible(css(".seeds")) and tab.count(css("progress")) == 0
  tab.click("I’ve seen enough")
  reload_and_carry_on(tab)
  estimate(tab, 21, 13)
  tab.click("Skip")
  tab.click("Next round")
  expect tab.has_text(css(".panel"), "The flower stays open until you close it.")
  count_each(tab, field_7_counts[1..])
  pick_flowers(tab, ["C", "A", "A", "B"])
  expect tab.texts(css(".points")) == ["900 of 1000 points"]
  if each(false, true) { tab.click("No timer") }
  tab.click("Challenge a friend")
  copied = tab.copied() else ""
  expect copied.starts_with("I scored 900 with no timer in Spirals in the Sunflower.")
  expect copied.ends_with("?field=7")
}

test "a timed game stays timed, though the switch says No timer" {
  tab = start_game()
  tab.reload()
  tab.click("No timer")
  tab.click("Carry on")
  expect tab.has_text(css(".panel"), "The flower stays open for 6 seconds.")
  tab.click("Open the flower")
  wait(5999ms)
  expect tab.is_visible(css(".seeds")) and tab.count(css("progress")) == 1
  wait(1ms)
  expect not tab.is_visible(css(".seeds"))
}

test "a link to another field replaces nothing until Play is pressed" {
  tab = game_at_round_3()
  tab.visit("/?field=4242")
  tab.click("Carry on")
  count_flower(tab, 10, 10)
  expect tab.texts(css(".round, .count")) == ["Round 3 of 10", "34", "21"]
  start_in(tab, Field.classic(4242))
  tab.reload()
  expect offer(tab) == "Round 1 of 10 · 0 points"
  tab.click("Carry on")
  count_flower(tab, 10, 10)
  expect tab.texts(css(".count")) == ["13", "21"]
}

test "a game is kept up to its last result, and not once its garden is reached" {
  tab = start_game()
  count_all_flowers(tab)
  pick_flowers(tab, ["C", "A", "A"])
  tab.click("Flower D")
  reload_and_carry_on(tab)
  expect tab.texts(css(".round, .score, h2"))
    == ["Round 10 of 10", "1000 points", "That’s the golden one!"]
  tab.click("See your garden")
  plays_again = each(false, true)
  if plays_again { tab.click("Play a new field") }
  tab.reload()
  expect offer(tab) == if plays_again { some("Round 1 of 10 · 0 points") } else { none }
}

test "two tabs play their own games, and the one that moved last is kept" {
  (first, second) = (game_at_round_3(), start_game(Field.classic(4242)))
  third = open_tab("/")
  expect offer(third) == "Round 1 of 10 · 0 points"
  count_flower(first, 34, 21)
  expect first.texts(css(".count, .score")) == ["290 points", "34", "21"]
  expect offer(third) == "Round 3 of 10 · 290 points"
  count_flower(second, 13, 21)
  expect second.texts(css(".count, .score")) == ["100 points", "13", "21"]
  third.click("Carry on")
  expect third.texts(css(".count, .score")) == ["100 points", "13", "21"]
  expect first.texts(css(".round, .score")) == ["Round 3 of 10", "290 points"]
}

fn standing(tab: BrowserTab) -> List<Text> { tab.texts(css(".round, .score, h2")) }

// Field 7, after round 1's look.
fn game_at_sliders() -> BrowserTab {
  tab = start_game()
  glimpse(tab)
  tab
}

fn carry_on_in_new_tab() -> BrowserTab {
  tab = open_tab("/")
  tab.click("Carry on")
  tab
}

test "a tab catches up with its own game, and plays on from there" {
  (first, second) = (game_at_sliders(), carry_on_in_new_tab())
  estimate(second, 10, 10)
  second.click("Skip")
  for (left, right) in [(19, 11), (34, 21)] {
    second.click("Next round")
    count_flower(second, left, right)
  }

  expect standing(first) == ["Round 3 of 10", "224 points", "Exactly right!"]
  expect first.screen().lines()[1..] == second.screen().lines()[1..]
  first.click("Next round")
  expect standing(second) == ["Round 4 of 10", "224 points", "Keep your eye on the ring"]
}

test "Play begins a different game, even on the same field" {
  (first, second) = (game_at_sliders(), start_game())
  count_each(second, [(21, 13)])
  count_flower(second, 19, 11)
  expect standing(first) == ["Round 1 of 10", "0 points", "How many arms?"]
  estimate(first, 10, 10)
  expect standing(second) == ["Round 2 of 10", "200 points", "Exactly right!"]
  expect offer(open_tab("/")) == "Round 1 of 10 · 24 points"
}

test "a page that hasn't heard of later moves takes none from its old place" {
  first = game_at_sliders()
  button = each("Count the arms", look_again)
  later = open_tab("/", browser: "elsewhere")
  store_game(later, stored_game(first))
  later.click("Carry on")
  estimate(later, 10, 10)
  later.click("Skip")
  later.click("Next round")
  count_flower(later, 19, 11)
  kept_game = stored_game(later)
  store_game(first, kept_game, is_heard: false)
  first.click(button)
  expect standing(first) == ["Round 2 of 10", "124 points", "Exactly right!"]
  expect stored_game(first) == kept_game
}

test "a look that one tab takes is spent in the other, and isn't cut short by it" {
  (first, second) = (start_game(), carry_on_in_new_tab())
  for (looker, other, button) in [(first, second, "Open the flower"), (second, first, look_again)] {
    looker.show()
    looker.click(button)
    wait(5900ms)
    expect looker.is_visible(css(".seeds")) and not other.is_visible(css(".seeds"))
    wait(1s)
    expect other.is_enabled(look_again) == (button != look_again)
  }
}

test "a tab that catches up leaves its coloring and its guess behind" {
  (first, second) = (game_at_sliders(), carry_on_in_new_tab())
  estimate(first, 21, 13)
  second.click("Next round")
  second.click("Open the flower")
  expect first.texts(css(".guess")) == ["10", "10"]
  estimate(first, 19, 11)
  first.click("Skip")
  wait(10s)
  expect first.texts(css(".score, .count")) == ["200 points", "19", "11"]
}

test "a tab whose move couldn't be stored still catches up" {
  (first, second) = (start_game(), carry_on_in_new_tab())
  first.set_storage_full(true)
  glimpse(first)
  first.set_storage_full(false)
  count_flower(second, 21, 13)
  expect standing(first) == ["Round 1 of 10", "100 points", "Exactly right!"]
}

test "a page plays on if the kept game is gone, is behind it, or couldn't have been played" {
  tab = game_at_sliders()
  at_sliders = stored_game(tab)
  estimate(tab, 21, 13)
  tab.click("Skip")
  at_result = stored_game(tab)
  impossible = at_result.replace("]}]", `]},{"picked":0}]`)
  expect impossible != at_result
  store_game(tab, each("null", "daisy", at_sliders, impossible))
  tab.click("Next round")
  expect offer(open_tab("/")) == "Round 2 of 10 · 100 points"
}

test "if two pages came to answer a round differently, the kept answer stands" {
  tab = game_at_sliders()
  estimate(tab, 21, 13)
  at_result = stored_game(tab)
  tab.click("Skip")
  tab.click("Next round")
  store_game(tab, at_result.replace("[21,13,", "[10,10,"))
  expect standing(tab) == ["Round 1 of 10", "24 points", "That one fooled you"]
}

// A game at its first result, as it was stored before games had ids.
fn game_with_no_id(number: Int, left: Int) -> Text {
  game_text(Field.classic(number), [:counted(left, 13, false)])
}

test "a game with no id is caught up with too, and isn't taken for another that has none" {
  first = open_tab("/")
  store_game(first, game_with_no_id(7, 21))
  first.click("Carry on")
  second = carry_on_in_new_tab()
  second.click("Next round")
  expect standing(first) == ["Round 2 of 10", "100 points", "Keep your eye on the ring"]
  store_game(first, each(game_with_no_id(7, 20), game_with_no_id(8, 21)))
  expect standing(first) == ["Round 2 of 10", "100 points", "Keep your eye on the ring"]
}

test "a timer that runs out in one tab doesn't take back an answer from another" {
  first = start_game()
  first.click("Open the flower")
  second = open_tab("/")
  second.click("Carry on")
  estimate(second, 20, 13)
  first.show()
  wait(7s)
  expect standing(first) == ["Round 1 of 10", "90 points", "A sharp eye"]
  expect offer(open_tab("/")) == "Round 1 of 10 · 90 points"
}

test "a timer that runs out doesn't replace another tab's game" {
  first = game_at_round_3()
  first.click("Open the flower")
  _ = start_game()
  first.show()
  wait(7s)
  expect first.is_visible("How many arms?")
  expect offer(open_tab("/")) == "Round 1 of 10 · 0 points"
}

test "closing a flower by hand is a move" {
  first = game_at_round_3()
  first.click("Open the flower")
  wait(1s)
  _ = start_game()
  first.click("I’ve seen enough")
  expect offer(open_tab("/")) == "Round 3 of 10 · 190 points"
}

test "a first screen that slept through later moves doesn't carry on from before them" {
  tab = game_at_round_3()
  later = stored_game(tab)
  tab.reload()
  tab.click("Play")
  tab.reload()
  is_over = each(false, true)
  store_game(tab, if is_over { "null" } else { later }, is_heard: false)
  expect offer(tab) == "Round 1 of 10 · 0 points"
  tab.click("Carry on")
  if is_over {
    expect offer(tab) is none and tab.is_visible("Play")
  } else {
    expect tab.texts(css(".round, .score")) == ["Round 3 of 10", "190 points"]
  }
}

test "a tab that slept through another's moves still keeps its own" {
  tab = start_game()
  tab.click("Open the flower")
  wait(1s)
  store_game(tab, "null", is_heard: false)
  tab.click("I’ve seen enough")
  reload_and_carry_on(tab)
  expect tab.is_visible("How many arms?")
}

fn open_with(kept_game: Str) -> BrowserTab {
  tab = open_tab("/?field=7")
  store_game(tab, kept_game)
  tab.reload()
  tab
}

test "a game that was kept before there were ids can be carried on" {
  expect offer(open_with(older_perfect_game)) == "Round 10 of 10 · 1000 points"
}

test "a game is kept in the older form, with its id in front" {
  tab = start_game()
  count_all_flowers(tab)
  pick_flowers(tab, ["C", "A", "A"])
  tab.click("Flower D")
  kept_game = stored_game(tab)
  (id, rest) = kept_game.cut(',')
  expect id.starts_with(`{"id":"`) and rest == older_perfect_game[1..]
}

test "what's unreadable, or couldn't have been played, is no game" {
  tab = open_with(each(damaged_games))
  expect offer(tab) is none and tab.texts(css(".primary")) == ["Play"]
  tab.click("Play")
  count_flower(tab, 21, 13)
  tab.reload()
  expect offer(tab) == "Round 1 of 10 · 100 points"
}

test "a move that can't be stored isn't taken back by carrying on from before it" {
  tab = game_at_round_3()
  glimpse(tab)
  tab.set_storage_full(true)
  match each("look", "answer") {
    "look" => tab.click(look_again)
    else => estimate(tab, 10, 10)
  }

  tab.reload()
  wait(1s)
  expect offer(tab) is none and tab.is_visible("Play")
}

test "with storage full, the player is told once, and the game is kept again when there's room" {
  notice = "This browser won’t keep your game, so a reload would lose it."
  tab = open_tab("/?field=7")
  if each(false, true) {
    tab.click("Play")
    glimpse(tab)
    tab.reload()
  }

  tab.set_storage_full(true)
  tab.click("Play")
  expect tab.is_visible(notice)
  expect becomes_true(20s, () => not tab.is_visible(notice))
  always(() => not tab.is_visible(notice), () => count_all_flowers(tab))
  tab.set_storage_full(false)
  tab.click("Flower C")
  tab.reload()
  expect offer(tab) == "Round 7 of 10 · 700 points"
}

test "with storage full from the start, a game can be played to its garden" {
  tab = open_tab("/?field=7")
  tab.set_storage_full(true)
  tab.click("Play")
  count_all_flowers(tab)
  pick_flowers(tab, ["C", "A", "A", "D"])
  expect tab.texts(css(".points strong")) == ["1000 of 1000 points"]
}

test "a reload after every move changes nothing that the player sees" {
  set_time_limit(120s)
  is_timed = each(true, false)
  (straight, broken) = (open_tab("/?field=7"), open_tab("/?field=7", browser: "phone"))
  var moves: List<Text> = ["Play"]
  for round in 1..=6 {
    moves.push("Open the flower")
    if round % 2 == 0 { moves.push(look_again) }
    moves.append(["Count the arms", "Next round"])
  }

  for letter in ["C", "B", "A"] { moves.append(["Flower {letter}", "Next round"]) }
  moves.push("Flower D")
  for tab in [straight, broken] {
    if not is_timed { tab.click("No timer") }
  }

  for move in moves {
    for tab in [straight, broken] {
      if tab.is_visible("Look!") { tab.click("I’ve seen enough") }
      tab.click(move)
    }

    reload_and_carry_on(broken)
    expect broken.is_visible("Look!") == (straight.is_visible("Look!") and not is_timed)
    wait(10s)
    expect broken.screen() == straight.screen()
  }

  expect broken.texts(css(".round")) == ["Round 10 of 10"]
}
