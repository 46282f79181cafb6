import test_tabs { css, open_blank_tab, open_tab, wait }
import ./picture { expect_arms, expect_ring, expect_seeds }
import ./player {
  count_all_flowers, count_flower, look_again, pick_flowers, play_perfectly, start_game, start_in,
}
import ./rules/dealt { field_7, lineup_in, wild_7 }
import ./rules/head { Head }
import ./rules/puzzles
import ./windows { is_head_in_view, scene_heights, scene_widths }

with test_tabs

test "the first screen counts out an example" {
  tab = open_tab("/")
  expect tab.texts(css(".count")) == ["1", "0"]
  wait(20s)
  expect tab.texts(css(".count")) == ["34", "21"]
  expect (tab.count(css(".left .arm")), tab.count(css(".right .arm"))) == (34, 21)
  example = puzzles.mark(Head { turn: 137_508, seeds: 280 }, 113) else panic("the ring is clear")
  expect_seeds(tab, ".flower", example.head)
  expect_ring(tab, example.head, example.ring)
  expect_arms(tab, example, :left, 34)
  expect_arms(tab, example, :right, 21)
  expect tab.texts(css(".direction, .note"))
    == ["Curving left", "counterclockwise", "Curving right", "clockwise"]
}

test "the example holds still for someone who asks for less motion" {
  tab = open_blank_tab()
  tab.set_reduced_motion(true)
  tab.visit("/")
  expect tab.texts(css(".count")) == ["34", "21"]
}

test "no run of presses makes the page panic" {
  set_time_limit(120s)
  tab = open_tab("/")
  tab.click(each("Play", "Greenhouse"))
  tab.run_random_steps(150)
}

test "every screen fits the width of a small phone" {
  set_time_limit(120s)
  tab = open_tab("/?field=7")
  tab.resize(340, 560)
  tab.click("Greenhouse")
  expect not tab.overflows_horizontally(css("html"))
  tab.click("Field")
  expect not tab.overflows_horizontally(css("html"))
  tab.click("Play")
  always(
    () => not tab.overflows_horizontally(css("html")),
    () => {
      count_all_flowers(tab)
      pick_flowers(tab, ["A", "A", "A", "A"])
    },
  )
}

test "a wild game's longer header fits any phone, even at its longest" {
  set_time_limit(120s)
  tab = start_game(wild_7)
  play_perfectly(tab, wild_7, 1, 9)
  last = lineup_in(wild_7, 10)
  tab.click(css(".suspect:nth-child({last.answer + 1}) .pick"))
  expect tab.texts(css(".round, .score")) == ["Wild · Round 10 of 10", "1000 points"]
  for width in [320, 360, 390, 420] {
    tab.resize(width, 560)
    expect not tab.overflows_horizontally(css("html"))
      and not tab.overflows_horizontally(css(".progress"))
  }
}

test "on a phone, a new round starts with its whole flower in view" {
  tab = open_tab("/")
  tab.resize(340, 560)
  tab.click("Play")
  count_flower(tab, 10, 10)
  tab.scroll_by(css(".flower"), 0.0, 500.0)
  expect tab.bounding_box(css(".flower")).y < 0.0
  tab.click("Next round")
  tab.click("Open the flower")
  expect tab.bounding_box(css(".flower")).y >= 0.0
}

test "on a phone that's held sideways, the head is in view to be glimpsed and sketched" {
  set_time_limit(120s)
  (width, height) = each((667, 331), (844, 340))
  tab = start_game()
  tab.resize(width, height)
  tab.click("Open the flower")
  expect is_head_in_view(tab, width, height)
  wait(7s)
  tab.click("Arms curving right: increase")
  expect is_head_in_view(tab, width, height)
}

test "in a window of any shape, the head is in view for each look and while it's colored in" {
  set_time_limit(120s)
  width = each(scene_widths + [1280])
  tab = start_game()
  for height in (scene_heights + [430, 800]).sorted() {
    tab.resize(width, height)
    for (button, done) in [
      ("Open the flower", "I’ve seen enough"),
      (look_again, "I’ve seen enough"),
      ("Count the arms", "Skip"),
    ] {
      tab.click(button)
      wait(600ms)
      expect is_head_in_view(tab, width, height)
      tab.click(done)
    }

    expect not tab.overflows_horizontally(css("html"))
    tab.click("Next round")
  }
}

test "on a small phone, Carry on fits, and returns to an open flower that's in view" {
  set_time_limit(120s)
  (width, height) = each((320, 330), (340, 560), (667, 331))
  tab = open_blank_tab()
  tab.resize(width, height)
  start_in(tab, field_7, is_timed: false)
  tab.click("Open the flower")
  tab.reload()
  expect not tab.overflows_horizontally(css("html"))
  tab.click("Carry on")
  wait(600ms)
  expect is_head_in_view(tab, width, height)
}
