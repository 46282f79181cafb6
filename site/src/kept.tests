import test_tabs { BrowserTab, becomes_true, css, open_tab, wait }
import ./picture { expect_arms }
import ./player {
  challenge, count_all_flowers, count_each, count_flower, estimate, expect_flower, field_7_counts,
  game_at_round_3, glimpse, look_again, pick_flowers, play_perfectly, reload_and_carry_on, standing,
  start_game, start_in,
}
import ./rules/deal { Field }
import ./rules/dealt { field_7, flower_in, wild_7 }
import ./stored { damaged_games, older_perfect_game, store_game, stored_game }

with test_tabs

test "Carry on is the main button once there's a game, and Play then says what it replaces" {
  tab = open_tab("/")
  expect tab.texts(css(".primary")) == ["Play"] and not tab.has_text(css("main"), "replaces")
  tab.click("Play")
  tab.reload()
  expect tab.texts(css(".primary")) == ["Carry on"] and tab.is_visible("Play")
  expect tab.has_text(css("main"), "Starts a new game, which replaces the kept one.")
}

test "a game carries on from its round, with its points" {
  tab = game_at_round_3()
  tab.reload()
  expect standing(tab) == "Round 3 of 10 · 190 points"
  tab.click("Carry on")
  expect tab.texts(css(".round, .score")) == ["Round 3 of 10", "190 points"]
  expect tab.is_focused("Open the flower") and not tab.is_visible(css(".seeds"))
}

test "a timed look that was under way is over, and still counts as a look" {
  tab = start_game()
  for (button, has_a_look_left) in [("Open the flower", true), (look_again, false)] {
    tab.click(button)
    wait(2s)
    expect tab.is_visible(css(".seeds"))
    tab.reload()
    always(() => not tab.is_visible(css(".bud .seeds")), () => tab.click("Carry on"))
    expect not tab.is_visible(css(".seeds")) and tab.is_focused("Arms curving left")
    expect tab.is_enabled(look_again) == has_a_look_left
  }

  estimate(tab, 21, 13)
  tab.click("Skip")
  expect tab.texts(css(".score")) == ["90 points"]
}

test "a count comes back at its result, fully colored in, even if the coloring had just begun" {
  marked = flower_in(field_7, 1)
  tab = start_game()
  glimpse(tab)
  tab.click(look_again)
  wait(7s)
  estimate(tab, 20, 13)
  reload_and_carry_on(tab)
  expect tab.texts(css(".count")) == ["21", "13"]
  expect tab.texts(css(".note, .points"))
    == ["You said 20 · +40", "You said 13 · +50", "80 points, after 10 off for a second look"]
  expect tab.texts(css(".score")) == ["80 points"] and tab.is_focused("Next round")
  expect_arms(tab, marked, :left, 21)
  expect_arms(tab, marked, :right, 13)
}

test "a wrong pick can't be taken back" {
  tab = start_game()
  count_all_flowers(tab)
  tab.click("Flower B")
  reload_and_carry_on(tab)
  expect tab.texts(css(".round, .score")) == ["Round 7 of 10", "600 points"]
  expect tab.texts(css(".name")) == ["A", "B · your pick", "C"]
  expect tab.texts(css(".golden .name")) == ["C"]
  for letter in ["A", "B", "C"] { expect tab.is_disabled("Flower {letter}") }
}

test "a game with no timer carries on with none, and is shared as untimed" {
  tab = start_game(is_timed: false)
  tab.click("Open the flower")
  tab.reload()
  expect not tab.is_checked("No timer")
  tab.click("Carry on")
  wait(1m)
  expect tab.is_visible(css(".seeds")) and tab.count(css("progress")) == 0
  tab.click("I’ve seen enough")
  reload_and_carry_on(tab)
  estimate(tab, 21, 13)
  tab.click("Skip")
  tab.click("Next round")
  expect tab.has_text(css(".panel"), "The flower stays open until you close it.")
  count_each(tab, field_7_counts[1..])
  pick_flowers(tab, ["C", "A", "A", "B"])
  expect tab.texts(css(".points")) == ["900 of 1000 points"]
  if each(false, true) { tab.click("No timer") }
  copied = challenge(tab)
  expect copied.starts_with("I scored 900 with no timer in Spirals in the Sunflower.")
  expect copied.ends_with("?field=7")
}

test "a timed game stays timed, though the switch says No timer" {
  tab = start_game()
  tab.reload()
  tab.click("No timer")
  tab.click("Carry on")
  expect tab.has_text(css(".panel"), "The flower stays open for 6 seconds.")
  tab.click("Open the flower")
  wait(5999ms)
  expect tab.is_visible(css(".seeds")) and tab.count(css("progress")) == 1
  wait(1ms)
  expect not tab.is_visible(css(".seeds"))
}

test "a wild game carries on as wild from a classic link" {
  tab = start_game(wild_7)
  play_perfectly(tab, wild_7, 1, 2)
  tab.visit("/?field=7")
  expect standing(tab) == "Wild · Round 3 of 10 · 200 points"
  expect not tab.is_checked("Wild")
  tab.click("Carry on")
  expect_flower(tab, wild_7, 3)
}

test "a game that's carried on keeps its kind to its garden, whatever the link and the switch said" {
  set_time_limit(120s)
  (link, other_link, field, boast) = each(
    ("/?wild=7", "/?field=7", wild_7, "I scored 1000 on a wild field"),
    ("/?field=7", "/?wild=7", field_7, "I scored 1000"),
  )
  tab = start_game(field)
  tab.visit(other_link)
  tab.click("Carry on")
  always(() => not tab.is_visible(css("[role=switch]")), () => play_perfectly(tab, field, 1, 9))
  play_perfectly(tab, field, 10, 10)
  expect tab.is_checked("Wild") == (field.kind == :wild)
  copied = challenge(tab)
  expect copied.starts_with("{boast} in Spirals in the Sunflower.") and copied.ends_with(link)
}

test "a link to another field replaces nothing until Play is pressed" {
  tab = game_at_round_3()
  tab.visit("/?field=4242")
  tab.click("Carry on")
  count_flower(tab, 10, 10)
  expect tab.texts(css(".round, .count")) == ["Round 3 of 10", "34", "21"]
  start_in(tab, Field.classic(4242))
  tab.reload()
  expect standing(tab) == "Round 1 of 10 · 0 points"
  tab.click("Carry on")
  count_flower(tab, 10, 10)
  expect tab.texts(css(".count")) == ["13", "21"]
}

test "a game is kept up to its last result, and not once its garden is reached" {
  tab = start_game()
  count_all_flowers(tab)
  pick_flowers(tab, ["C", "A", "A"])
  tab.click("Flower D")
  reload_and_carry_on(tab)
  expect tab.texts(css(".round, .score, h2"))
    == ["Round 10 of 10", "1000 points", "That’s the golden one!"]
  tab.click("See your garden")
  plays_again = each(false, true)
  if plays_again { tab.click("Play a new field") }
  tab.reload()
  expect standing(tab) == if plays_again { some("Round 1 of 10 · 0 points") } else { none }
}

fn open_with(kept_game: Str) -> BrowserTab {
  tab = open_tab("/?field=7")
  store_game(tab, kept_game)
  tab.reload()
  tab
}

test "a game that was kept before there were wild fields carries on as classic" {
  tab = open_tab("/")
  store_game(
    tab,
    `{"field":7,"is_timed":true,"answers":[{"counted":[20,13,false]},{"counted":[19,11,false]}],`
      + `"phase":"waiting","looked_twice":false}`,
  )
  tab.visit(each("/", "/?wild=7"))
  expect standing(tab) == "Round 3 of 10 · 190 points"
  tab.click("Carry on")
  count_flower(tab, 10, 10)
  expect tab.texts(css(".round, .count")) == ["Round 3 of 10", "34", "21"]
}

test "a game that was kept before there were ids can be carried on" {
  expect standing(open_with(older_perfect_game)) == "Round 10 of 10 · 1000 points"
}

test "a game is kept in the older form, with its id in front" {
  tab = start_game()
  count_all_flowers(tab)
  pick_flowers(tab, ["C", "A", "A"])
  tab.click("Flower D")
  kept_game = stored_game(tab)
  (id, rest) = kept_game.cut(',')
  expect id.starts_with(`{"id":"`) and rest == older_perfect_game[1..]
}

test "what's unreadable, or couldn't have been played, is no game" {
  tab = open_with(each(damaged_games))
  expect standing(tab) is none and tab.texts(css(".primary")) == ["Play"]
  tab.click("Play")
  count_flower(tab, 21, 13)
  tab.reload()
  expect standing(tab) == "Round 1 of 10 · 100 points"
}

test "a move that can't be stored isn't taken back by carrying on from before it" {
  tab = game_at_round_3()
  glimpse(tab)
  tab.set_storage_full(true)
  match each("look", "answer") {
    "look" => tab.click(look_again)
    else => estimate(tab, 10, 10)
  }

  tab.reload()
  wait(1s)
  expect standing(tab) is none and tab.is_visible("Play")
}

test "with storage full, the player is told once, and the game is kept again when there's room" {
  notice = "This browser won’t keep your game, so a reload would lose it."
  tab = open_tab("/?field=7")
  if each(false, true) {
    tab.click("Play")
    glimpse(tab)
    tab.reload()
  }

  tab.set_storage_full(true)
  tab.click("Play")
  expect tab.is_visible(notice)
  expect becomes_true(20s, () => not tab.is_visible(notice))
  always(() => not tab.is_visible(notice), () => count_all_flowers(tab))
  tab.set_storage_full(false)
  tab.click("Flower C")
  tab.reload()
  expect standing(tab) == "Round 7 of 10 · 700 points"
}

test "with storage full from the start, a game can be played to its garden" {
  tab = open_tab("/?field=7")
  tab.set_storage_full(true)
  tab.click("Play")
  count_all_flowers(tab)
  pick_flowers(tab, ["C", "A", "A", "D"])
  expect tab.texts(css(".points strong")) == ["1000 of 1000 points"]
}

test "a reload after every move changes nothing that the player sees" {
  set_time_limit(120s)
  is_timed = each(true, false)
  (straight, broken) = (open_tab("/?field=7"), open_tab("/?field=7", browser: "phone"))
  var moves: List<Text> = ["Play"]
  for round in 1..=6 {
    moves.push("Open the flower")
    if round % 2 == 0 { moves.push(look_again) }
    moves.append(["Count the arms", "Next round"])
  }

  for letter in ["C", "B", "A"] { moves.append(["Flower {letter}", "Next round"]) }
  moves.push("Flower D")
  for tab in [straight, broken] {
    if not is_timed { tab.click("No timer") }
  }

  for move in moves {
    for tab in [straight, broken] {
      if tab.is_visible("Look!") { tab.click("I’ve seen enough") }
      tab.click(move)
    }

    reload_and_carry_on(broken)
    expect broken.is_visible("Look!") == (straight.is_visible("Look!") and not is_timed)
    wait(10s)
    expect broken.screen() == straight.screen()
  }

  expect broken.texts(css(".round")) == ["Round 10 of 10"]
}
