import test_tabs { BrowserTab, css, wait }
import ../picture { coordinates, expect_arms, expect_numbers, expect_ring, expect_seeds }
import ../player {
  count_flower, estimate, game_at_round_3, glimpse, look_again, play_perfectly, reload_and_carry_on,
  start_game,
}
import ../rules/deal { Field }
import ../rules/dealt { field_7, flower_in, wild_7 }
import ../rules/head { Side }
import ../rules/puzzles
import ../windows { is_head_in_view }

with test_tabs

test "each estimate is scored, and gets a fitting word" {
  (left, right, words, left_points, right_points) = each(
    (21, 13, "Exactly right!", 50, 50),
    (21, 14, "A sharp eye", 50, 38),
    (18, 11, "In the neighborhood", 32, 31),
    (13, 21, "Right numbers, wrong way round", 10, 0),
    (40, 40, "That one fooled you", 0, 0),
  )
  tab = start_game()
  count_flower(tab, left, right)
  expect tab.texts(css("h2")) == [words]
  expect tab.texts(css(".note"))
    == ["You said {left} · +{left_points}", "You said {right} · +{right_points}"]
  expect tab.texts(css(".points")) == ["{left_points + right_points} points"]
}

test "the word changes at 75 points and at 45" {
  (left, right, words, points) = each(
    (32, 19, "A sharp eye", 75),
    (33, 18, "In the neighborhood", 74),
    (27, 15, "In the neighborhood", 45),
    (28, 14, "That one fooled you", 44),
  )
  tab = game_at_round_3()
  count_flower(tab, left, right)
  expect tab.texts(css("h2, .points")) == [words, "{points} points"]
}

test "the cost of a second look is explained" {
  tab = start_game()
  glimpse(tab)
  tab.click(look_again)
  wait(7s)
  estimate(tab, 21, 13)
  wait(10s)
  expect tab.texts(css(".points")) == ["90 points, after 10 off for a second look"]
}

test "a second look that took the only two points isn't said to have taken ten" {
  tab = start_game()
  glimpse(tab)
  tab.click(look_again)
  wait(7s)
  estimate(tab, 11, 40)
  wait(10s)
  expect tab.texts(css(".note, .points"))
    == ["You said 11 · +2", "You said 40 · +0", "0 points, after 2 off for a second look"]
}

// Larger guesses win nothing in field 7's first round.
type Guess = Int where 2 <= it <= 32

fn numbers_in(tab: BrowserTab, selector: Str) -> List<Int> {
  tab.texts(css(selector)).join(" ").words().list().filter_map(word => word.to_int())
}

test "the figures of any verdict add up" (left: Guess, right: Guess, looks_twice: Bool) {
  set_time_limit(120s)
  tab = start_game()
  glimpse(tab)
  if looks_twice {
    tab.click(look_again)
    wait(7s)
  }

  estimate(tab, left, right)
  tab.click("Skip")
  [_, left_points, _, right_points] = numbers_in(tab, ".note") else panic("each note has two")
  kept_and_lost = numbers_in(tab, ".points")
  expect kept_and_lost.size == if looks_twice { 2 } else { 1 }
  expect kept_and_lost.sum() == left_points + right_points
  expect numbers_in(tab, ".score") == [kept_and_lost[0]]
}

test "skipping stops the count, and then either family can be studied" {
  tab = start_game()
  count_flower(tab, 21, 13)
  for (choice, left, right) in [("Right arms", 0, 13), ("Left arms", 21, 0), ("Both", 21, 13)] {
    tab.click(choice)
    wait(1s)
    expect (tab.count(css(".left .arm")), tab.count(css(".right .arm"))) == (left, right)
  }
}

test "the arms are numbered where they cross the ring" {
  marked = flower_in(field_7, 1)
  tab = start_game()
  count_flower(tab, 21, 13)
  for (choice, arms) in [("Left arms", 21), ("Right arms", 13)] {
    tab.click(choice)
    expect_numbers(tab, marked, arms)
  }
}

test "a mirrored head's lesson gives the angle that it grew at" {
  head = Head { turn: 99_502, seeds: 400 }.mirrored()
  marked = puzzles.mark(head, 150) else panic("the ring is clear")
  expect classic_lesson(marked).starts_with("This oddity grew at 99.5°.")
}

test "an arm fills in just the seeds that its line runs through" {
  tab = start_game()
  count_flower(tab, 21, 13)
  tab.click("Left arms")
  line = coordinates(tab.attribute(css(".arm:first-child .arm-line"), "d") else "M")
  filled = tab.attribute(css(".arm:first-child .arm-seeds"), "d") else ""
  outlines = filled.split('Z').list().filter(outline => not outline.is_empty())
  expect outlines.size >= 2 and 2 * outlines.size == line.size
  for at, outline in outlines {
    corner = coordinates(outline)

    // The seeds of this head are at least 118 apart.
    expect F64(corner[0] - line[2 * at]).hypot(F64(corner[1] - line[2 * at + 1])) < 59.0
  }
}

test "the lesson gives the angle and the series of the flower at hand" {
  tab = start_game()
  count_flower(tab, 21, 13)
  expect tab.has_text(css(".lesson"), "Fibonacci numbers: 1, 2, 3, 5, 8, 13, 21, 34…")
  tab.click("Next round")
  count_flower(tab, 21, 13)
  expect tab.texts(css(".count")) == ["19", "11"]
  expect tab.has_text(css(".lesson"), "132.2°")
    and tab.has_text(css(".lesson"), ": 3, 8, 11, 19, 30…")
}

const regrow = "At the golden angle"

fn at_near_miss(number: Int) -> BrowserTab {
  tab = start_game(Field.wild(number))
  play_perfectly(tab, Field.wild(number), 1, 5)
  tab
}

fn expect_on_show(tab: BrowserTab, marked: MarkedHead) {
  expect_seeds(tab, ".flower", marked.head)
  expect_ring(tab, marked.head, marked.ring)
  for side in Side.all { expect_arms(tab, marked, side, marked.answer.toward(side)) }
  expect tab.texts(css(".count")) == ["{marked.answer.left}", "{marked.answer.right}"]
}

test "a wild count's result gives its angle and no series, and nothing shows before its time" {
  set_time_limit(120s)
  tab = start_game(wild_7)
  for at, angle in [
    "78.634°",
    "158.107°",
    "84.307°",
    "76.268°",
    "104.782°",
    "138.044°, just 0.536° off golden",
  ] {
    always(
      () => not tab.has_text(css("main"), "°") and not tab.is_visible(regrow),
      () => {
        glimpse(tab)
        estimate(tab, 20, 20)
        wait(1s)
      },
    )
    wait(10s)
    expect tab.texts(css(".lesson")) == ["This one grew at {angle}."]
    expect tab.is_visible(regrow) == (at == 5)
    expect_on_show(tab, flower_in(wild_7, at + 1))
    tab.click("Next round")
  }
}

test "a classic round 6 can't be regrown" {
  tab = start_game()
  play_perfectly(tab, field_7, 1, 5)
  count_flower(tab, 55, 34)
  expect tab.is_visible("Next round") and not tab.is_visible(regrow)
}

test "a near miss's lesson gives its error on either side of golden, mirrored or not" {
  (turn, words) = each(
    (137_788, "137.788°, just 0.280°"),
    (222_592, "137.408°, just 0.100°"),
    (136_508, "136.508°, just 1.000°"),
  )
  expect wild_lesson(Head { turn, seeds: 590 }) == "This one grew at {words} off golden."
}

test "a head that's over a degree from golden isn't called a near miss" {
  expect wild_lesson(Head { turn: 138_509, seeds: 590 }) == "This one grew at 138.509°."
}

test "a near miss is regrown in place, without the guess or its points, and then comes back" {
  set_time_limit(120s)
  (number, turn, left, right) = each((7, 137_508, 34, 55), (11, 222_492, 55, 34))
  (tab, asked) = (at_near_miss(number), flower_in(Field.wild(number), 6))
  golden = puzzles.mark(Head { ..asked.head, turn }, asked.ring) else panic("the ring is clear")
  count_flower(tab, asked.answer.left, asked.answer.right)
  before = tab.screen()
  tab.click(regrow)
  expect tab.texts(css(".count")) == ["{left}", "{right}"]
  expect_on_show(tab, golden)
  expect tab.attribute(regrow, "aria-pressed") == "true" and tab.is_focused(regrow)
  expect tab.texts(css(".score")) == ["600 points"]
  for words in ["Exactly right", "You said", "+50", "points", "off golden"] {
    expect before.contains(words) and not tab.has_text(css("main"), words)
  }

  // It's still the regrown head after a visit to the greenhouse, and when one family is studied.
  tab.click("Greenhouse")
  tab.click("Field")
  tab.click("Right arms")
  expect_numbers(tab, golden, right)
  expect not tab.has_text(css("main"), "You said")
  wait(1s)
  tab.click(regrow)
  expect_numbers(tab, asked, asked.answer.right)
  tab.click("Both")
  expect_on_show(tab, asked)
  expect tab.screen() == before
}

test "a reload returns to the near miss that was asked" {
  set_time_limit(120s)
  (tab, asked) = (at_near_miss(7), flower_in(wild_7, 6))
  count_flower(tab, 13, 60)
  tab.click(regrow)
  reload_and_carry_on(tab)
  expect_on_show(tab, asked)
  expect tab.texts(css(".score, .count, .points")) == ["600 points", "13", "60", "100 points"]
  expect tab.attribute(regrow, "aria-pressed") == "false"
}

test "a regrown head is left behind with its round" {
  set_time_limit(120s)
  tab = at_near_miss(7)
  count_flower(tab, 13, 60)
  tab.click(regrow)
  tab.click("Next round")
  play_perfectly(tab, wild_7, 7, 10)
  expect tab.texts(css(".bed small"))[5] == "13 & 60"
  tab.click("Play a new field")
  count_flower(tab, 2, 2)
  expect tab.texts(css(".note")) == ["You said 2 · +0", "You said 2 · +0"]
}

test "in a small window, the head is in view when it's regrown" {
  set_time_limit(120s)
  tab = at_near_miss(7)
  count_flower(tab, 13, 60)
  for (width, height) in [(320, 330), (340, 560), (667, 331)] {
    tab.resize(width, height)
    tab.click(regrow)
    wait(600ms)
    expect is_head_in_view(tab, width, height)
  }
}
