import test_tabs { css, wait }
import ../picture { expect_arms, expect_ring, expect_seeds, expect_sketch, runs_clockwise }
import ../player { estimate, glimpse, look_again, start_game }
import ../rules/deal { Field }
import ../rules/dealt { flower_in }
import ../rules/head { Side }
import ../rules/ruler { check_by_ruler }

with test_tabs

test "the seeds show for six seconds, and not before or after" {
  tab = start_game()
  expect not tab.is_visible(css(".seeds"))
  tab.click("Open the flower")
  wait(5900ms)
  expect tab.is_visible(css(".seeds"))
  wait(600ms)
  expect not tab.is_visible(css(".seeds")) and tab.is_focused("Arms curving left")
}

test "the bar shows the time that's left" {
  tab = start_game()
  tab.click("Open the flower")
  wait(2050ms)
  expect tab.attribute(css("progress"), "max") == "6000" and tab.value(css("progress")) == "4000"
}

test "no arm or count shows until the estimate is in, even after a round has been colored in" {
  tab = start_game()
  for round in 1..=3 {
    expect tab.count(css(".family, .count")) == 0
    glimpse(tab)
    expect tab.count(css(".family, .count")) == 0
    estimate(tab, 20, 20)
    tab.click("Skip")
    expect tab.count(css(".family, .count")) == 4
    if round < 3 { tab.click("Next round") }
  }
}

test "with no timer, the flower waits to be closed" {
  tab = start_game(is_timed: false)
  tab.click("Open the flower")
  wait(5m)
  tab.click("I’ve seen enough")
  expect tab.is_visible("How many arms?")
}

test "neither a double press nor a hidden window wastes the glimpse" {
  tab = start_game()
  tab.press("enter")
  tab.press("enter")
  tab.hide()
  wait(20s)
  tab.show()
  wait(4s)
  expect tab.is_visible("Look!")
}

type Milliseconds = Int where 1 <= it <= 1999
type Absence = greenhouse | hidden_window

// The player watches for a while, is away for a while, and comes back.
test "however a glimpse is broken up, the flower is on show for six seconds in all" (
  breaks: [(Milliseconds, Absence, Milliseconds); 3],
) {
  set_time_limit(120s)
  tab = start_game()
  tab.click("Open the flower")
  var watched = 0
  for (watching, absence, away) in breaks {
    wait(Duration.from_ms(watching))
    watched += watching
    if absence == :greenhouse { tab.click("Greenhouse") } else { tab.hide() }
    wait(Duration.from_ms(away))
    if absence == :greenhouse { tab.click("Field") } else { tab.show() }
  }

  wait(Duration.from_ms(5999 - watched))
  expect tab.is_visible(css(".seeds"))
  wait(1ms)
  expect not tab.is_visible(css(".seeds"))
}

test "only the first two flowers have a sample of each arm traced" {
  tab = start_game()
  for samples in [2, 2, 0] {
    tab.click("Open the flower")
    expect tab.count(css(".arm")) == samples
    wait(7s)
    expect tab.texts(css(".guess")) == ["10", "10"]
    estimate(tab, 20, 20)
    tab.click("Skip")
    tab.click("Next round")
  }
}

test "the head and the ring that are glimpsed are the ones that are counted" {
  field = Field.classic(each(7, 4821))
  tab = start_game(field)
  for round in 1..=6 {
    marked = flower_in(field, round)
    expect_ring(tab, marked.head, marked.ring)
    tab.click("Open the flower")
    wait(1s)
    expect_seeds(tab, ".flower", marked.head)
    expect_ring(tab, marked.head, marked.ring)
    for side in Side.all {
      expect_arms(tab, marked, side, if round <= 2 { 1 } else { 0 })
    }

    tab.click("I’ve seen enough")
    expect_ring(tab, marked.head, marked.ring)
    expect_sketch(tab, marked.head, marked.ring)
    estimate(tab, 20, 20)
    expect_ring(tab, marked.head, marked.ring)
    tab.click("Skip")
    expect_seeds(tab, ".flower", marked.head)
    expect_ring(tab, marked.head, marked.ring)
    for side in Side.all { expect_arms(tab, marked, side, marked.answer.toward(side)) }
    expect tab.texts(css(".count")) == ["{marked.answer.left}", "{marked.answer.right}"]
    check_by_ruler(marked.head, marked.ring, marked.answer)
    tab.click("Next round")
  }
}

test "the sketch has the guessed number of arms, curving the way that they're named" {
  tab = start_game()
  glimpse(tab)
  tab.type("Arms curving left", "17")
  tab.click("Arms curving right: decrease")
  expect tab.texts(css(".guess")) == ["17", "9"]
  expect (tab.count(css(".sketch.left path")), tab.count(css(".sketch.right path"))) == (17, 9)
  expect runs_clockwise(tab, css(".sketch.left path:first-child")) == false
  expect runs_clockwise(tab, css(".sketch.right path:first-child")) == true
}

// An arrow starts upward and turns through one arc, whose fifth number is 1 if that's clockwise.
test "each direction's arrow bends its own way, and its slider has its own tint" {
  (side, sweep) = each(("left", "0"), ("right", "1"))
  tab = start_game()
  glimpse(tab)
  expect tab.texts(css(".tint-{side} .direction.{side}")) == ["Curving {side}"]
  expect tab.count(css(".tint-{side} [aria-label='Arms curving {side}']")) == 1
  expect tab.count(css(".direction.{side} path[d*='v-7a4 4 0 0 {sweep}']")) == 1
}

test "the buttons stop at the ends of a slider" {
  tab = start_game()
  glimpse(tab)
  tab.type("Arms curving left", "2")
  tab.click("Arms curving left: decrease")
  tab.type("Arms curving right", "80")
  tab.click("Arms curving right: increase")
  expect tab.texts(css(".guess")) == ["2", "80"]
}

test "a second look is a full one, keeps the guess, and is the last" {
  tab = start_game()
  glimpse(tab)
  tab.type("Arms curving left", "17")
  tab.click(look_again)
  wait(5900ms)
  expect tab.is_visible("Look!")
  wait(200ms)
  expect tab.texts(css(".guess")) == ["17", "10"] and tab.is_disabled(look_again)
}

test "the arms color in one by one, and the tally keeps up" {
  tab = start_game()
  glimpse(tab)
  estimate(tab, 9, 12)
  wait(300ms)
  expect tab.texts(css(".arm-number")) == ["1", "2", "3"]
  expect tab.texts(css(".count")) == ["3", "0"] and tab.count(css(".arm")) == 3
  wait(10s)
  expect tab.texts(css(".count")) == ["21", "13"]
  expect (tab.count(css(".left .arm")), tab.count(css(".right .arm"))) == (21, 13)
  expect runs_clockwise(tab, css(".left .arm:first-child .arm-line")) == false
  expect runs_clockwise(tab, css(".right .arm:first-child .arm-line")) == true
}
