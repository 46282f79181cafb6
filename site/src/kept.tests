import test_tabs { BrowserTab, css, open_tab, wait }
import ./picture { expect_arms }
import ./player { count_all_flowers, count_flower, estimate, glimpse, pick_flowers, start_game }
import ./rules/deal

with test_tabs

const look_again = "Look again (−10)"

// The round and the points that are shown beside Carry on, if it's offered.
fn offer(tab: BrowserTab) -> Text? {
  if not tab.is_visible("Carry on") { return none }
  tab.texts(css("#standing")).join("")
}

fn reload_and_carry_on(tab: BrowserTab) {
  tab.reload()
  tab.click("Carry on")
}

// Field 7, with 190 points.
fn game_at_round_3() -> BrowserTab {
  tab = start_game()
  count_each(tab, [(20, 13), (19, 11)])
  tab
}

fn count_each(tab: BrowserTab, guesses: [(Int, Int)]) {
  for (left, right) in guesses {
    count_flower(tab, left, right)
    tab.click("Next round")
  }
}

test "Carry on is the main button once there's a game, and Play then says what it replaces" {
  tab = open_tab("/")
  expect tab.texts(css(".primary")) == ["Play"] and not tab.has_text(css("main"), "replaces")
  tab.click("Play")
  tab.reload()
  expect tab.texts(css(".primary")) == ["Carry on"] and tab.is_visible("Play")
  expect tab.has_text(css("main"), "Starts a new game, which replaces the kept one.")
}

test "a game carries on from its round, with its points, and can set the best score" {
  tab = game_at_round_3()
  tab.reload()
  expect offer(tab) == "Round 3 of 10 · 190 points"
  tab.click("Carry on")
  expect tab.texts(css(".round, .score")) == ["Round 3 of 10", "190 points"]
  expect tab.is_focused("Open the flower") and not tab.is_visible(css(".seeds"))
  count_each(tab, [(34, 21), (19, 31), (49, 30), (55, 34)])
  pick_flowers(tab, ["C", "A", "A", "D"])
  expect tab.texts(css(".points")) == ["990 of 1000 points · Your best against the timer is 990"]
  expect tab.stored(:local, "best-score") == "990"
}

test "a timed look that was under way is over, and still counts as a look" {
  tab = start_game()
  for (button, has_a_look_left) in [("Open the flower", true), (look_again, false)] {
    tab.click(button)
    wait(2s)
    expect tab.is_visible(css(".seeds"))
    tab.reload()
    always(() => not tab.is_visible(css(".bud .seeds")), () => tab.click("Carry on"))
    expect not tab.is_visible(css(".seeds")) and tab.is_focused("Arms curving left")
    expect tab.is_enabled(look_again) == has_a_look_left
  }

  estimate(tab, 21, 13)
  tab.click("Skip")
  expect tab.texts(css(".score")) == ["90 points"]
}

test "a count comes back at its result, fully colored in, even if the coloring had just begun" {
  :counting(marked) = deal.puzzle(7, 1) else panic("it's a counting round")
  tab = start_game()
  glimpse(tab)
  tab.click(look_again)
  wait(7s)
  estimate(tab, 20, 13)
  reload_and_carry_on(tab)
  expect tab.texts(css(".count")) == ["21", "13"]
  expect tab.texts(css(".note, .points"))
    == ["You said 20 · +40", "You said 13 · +50", "80 points, after 10 off for a second look"]
  expect tab.texts(css(".score")) == ["80 points"] and tab.is_focused("Next round")
  expect_arms(tab, marked, :left, 21)
  expect_arms(tab, marked, :right, 13)
}

test "a wrong pick can't be taken back" {
  tab = start_game()
  count_all_flowers(tab)
  tab.click("Flower B")
  reload_and_carry_on(tab)
  expect tab.texts(css(".round, .score")) == ["Round 7 of 10", "600 points"]
  expect tab.texts(css(".name")) == ["A", "B · your pick", "C"]
  expect tab.texts(css(".golden .name")) == ["C"]
  for letter in ["A", "B", "C"] { expect tab.is_disabled("Flower {letter}") }
}

test "a game with no timer carries on with none, sets no best score, and is shared as untimed" {
  tab = open_tab("/?field=7")
  tab.click("No timer")
  tab.click("Play")
  tab.click("Open the flower")
  tab.reload()
  expect not tab.is_checked("No timer")
  tab.click("Carry on")
  wait(1m)
  expect tab.is_visible(css(".seeds")) and tab.count(css("progress")) == 0
  tab.click("I’ve seen enough")
  reload_and_carry_on(tab)
  estimate(tab, 21, 13)
  tab.click("Skip")
  tab.click("Next round")
  expect tab.has_text(css(".panel"), "The flower stays open until you close it.")
  count_each(tab, [(19, 11), (34, 21), (19, 31), (49, 30), (55, 34)])
  pick_flowers(tab, ["C", "A", "A", "B"])
  expect tab.texts(css(".points")) == ["900 of 1000 points"]
  expect tab.stored(:local, "best-score") is none
  if each(false, true) { tab.click("No timer") }
  tab.click("Challenge a friend")
  copied = tab.copied() else ""
  expect copied.starts_with("I scored 900 with no timer in Spirals in the Sunflower.")
  expect copied.ends_with("?field=7")
}

test "a timed game stays timed, though the switch says No timer" {
  tab = start_game()
  tab.reload()
  tab.click("No timer")
  tab.click("Carry on")
  expect tab.has_text(css(".panel"), "The flower stays open for 6 seconds.")
  tab.click("Open the flower")
  wait(5999ms)
  expect tab.is_visible(css(".seeds")) and tab.count(css("progress")) == 1
  wait(1ms)
  expect not tab.is_visible(css(".seeds"))
}

test "a link to another field replaces nothing until Play is pressed" {
  tab = game_at_round_3()
  tab.visit("/?field=4242")
  tab.click("Carry on")
  count_flower(tab, 10, 10)
  expect tab.texts(css(".round, .count")) == ["Round 3 of 10", "34", "21"]
  tab.visit("/?field=4242")
  tab.click("Play")
  tab.reload()
  expect offer(tab) == "Round 1 of 10 · 0 points"
  tab.click("Carry on")
  count_flower(tab, 10, 10)
  expect tab.texts(css(".count")) == ["13", "21"]
}

test "a game is kept up to its last result, and not once its garden is reached" {
  tab = start_game()
  count_all_flowers(tab)
  pick_flowers(tab, ["C", "A", "A"])
  tab.click("Flower D")
  reload_and_carry_on(tab)
  expect tab.texts(css(".round, .score, h2"))
    == ["Round 10 of 10", "1,000 points", "That’s the golden one!"]
  tab.click("See your garden")
  plays_again = each(false, true)
  if plays_again { tab.click("Play a new field") }
  tab.reload()
  expect offer(tab) == if plays_again { some("Round 1 of 10 · 0 points") } else { none }
}
