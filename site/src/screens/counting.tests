import test_tabs { css, wait }
import ../picture { expect_arms, expect_ring, expect_seeds, expect_sketch, runs_clockwise }
import ../player { estimate, glimpse, start_game }
import ../rules/deal { Field }
import ../rules/dealt { flower_in }
import ../rules/head { Side }
import ../rules/ruler { check_by_ruler }

with test_tabs

test "no arm or count shows until the estimate is in, even after a round has been colored in" {
  tab = start_game()
  for round in 1..=3 {
    expect tab.count(css(".family, .count")) == 0
    glimpse(tab)
    expect tab.count(css(".family, .count")) == 0
    estimate(tab, 20, 20)
    tab.click("Skip")
    expect tab.count(css(".family, .count")) == 4
    if round < 3 { tab.click("Next round") }
  }
}

test "only the first two flowers have a sample of each arm traced" {
  tab = start_game()
  for samples in [2, 2, 0] {
    tab.click("Open the flower")
    expect tab.count(css(".arm")) == samples
    wait(7s)
    expect tab.texts(css(".guess")) == ["10", "10"]
    estimate(tab, 20, 20)
    tab.click("Skip")
    tab.click("Next round")
  }
}

test "the head and the ring that are glimpsed are the ones that are counted" {
  field = Field.classic(each(7, 4821))
  tab = start_game(field)
  for round in 1..=6 {
    marked = flower_in(field, round)
    expect_ring(tab, marked.head, marked.ring)
    tab.click("Open the flower")
    wait(1s)
    expect_seeds(tab, ".flower", marked.head)
    expect_ring(tab, marked.head, marked.ring)
    for side in Side.all {
      expect_arms(tab, marked, side, if round <= 2 { 1 } else { 0 })
    }

    tab.click("I’ve seen enough")
    expect_ring(tab, marked.head, marked.ring)
    expect_sketch(tab, marked.head, marked.ring)
    estimate(tab, 20, 20)
    expect_ring(tab, marked.head, marked.ring)
    tab.click("Skip")
    expect_seeds(tab, ".flower", marked.head)
    expect_ring(tab, marked.head, marked.ring)
    for side in Side.all { expect_arms(tab, marked, side, marked.answer.toward(side)) }
    expect tab.texts(css(".count")) == ["{marked.answer.left}", "{marked.answer.right}"]
    check_by_ruler(marked.head, marked.ring, marked.answer)
    tab.click("Next round")
  }
}

test "the sketch has the guessed number of arms, curving the way that they're named" {
  tab = start_game()
  glimpse(tab)
  tab.type("Arms curving left", "17")
  tab.click("Arms curving right: decrease")
  expect tab.texts(css(".guess")) == ["17", "9"]
  expect (tab.count(css(".sketch.left path")), tab.count(css(".sketch.right path"))) == (17, 9)
  expect runs_clockwise(tab, css(".sketch.left path:first-child")) == false
  expect runs_clockwise(tab, css(".sketch.right path:first-child")) == true
}

// An arrow starts upward and turns through one arc, whose fifth number is 1 if that's clockwise.
test "each direction's arrow bends its own way, and its slider has its own tint" {
  (side, sweep) = each(("left", "0"), ("right", "1"))
  tab = start_game()
  glimpse(tab)
  expect tab.texts(css(".tint-{side} .direction.{side}")) == ["Curving {side}"]
  expect tab.count(css(".tint-{side} [aria-label='Arms curving {side}']")) == 1
  expect tab.count(css(".direction.{side} path[d*='v-7a4 4 0 0 {sweep}']")) == 1
}

test "the buttons stop at the ends of a slider" {
  tab = start_game()
  glimpse(tab)
  tab.type("Arms curving left", "2")
  tab.click("Arms curving left: decrease")
  tab.type("Arms curving right", "80")
  tab.click("Arms curving right: increase")
  expect tab.texts(css(".guess")) == ["2", "80"]
}

test "the arms color in one by one, and the tally keeps up" {
  tab = start_game()
  glimpse(tab)
  estimate(tab, 9, 12)
  wait(300ms)
  expect tab.texts(css(".arm-number")) == ["1", "2", "3"]
  expect tab.texts(css(".count")) == ["3", "0"] and tab.count(css(".arm")) == 3
  wait(10s)
  expect tab.texts(css(".count")) == ["21", "13"]
  expect (tab.count(css(".left .arm")), tab.count(css(".right .arm"))) == (21, 13)
  expect runs_clockwise(tab, css(".left .arm:first-child .arm-line")) == false
  expect runs_clockwise(tab, css(".right .arm:first-child .arm-line")) == true
}
