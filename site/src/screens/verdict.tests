import test_tabs { BrowserTab, css, wait }
import ../picture { expect_numbers }
import ../rules/deal { Field }
import ../rules/puzzles
import ../player { coordinates, count_flower, estimate, glimpse, start_game }

with test_tabs

test "each estimate is scored, and gets a fitting word" {
  (left, right, words, left_points, right_points) = each(
    (21, 13, "Exactly right!", 50, 50),
    (21, 14, "A sharp eye", 50, 38),
    (18, 11, "In the neighborhood", 32, 31),
    (13, 21, "Right numbers, wrong way round", 10, 0),
    (40, 40, "That one fooled you", 0, 0),
  )
  tab = start_game()
  count_flower(tab, left, right)
  expect tab.texts(css("h2")) == [words]
  expect tab.texts(css(".note"))
    == ["You said {left} · +{left_points}", "You said {right} · +{right_points}"]
  expect tab.texts(css(".points")) == ["{left_points + right_points} points"]
}

test "the cost of a second look is explained" {
  tab = start_game()
  glimpse(tab)
  tab.click("Look again (−10)")
  wait(7s)
  estimate(tab, 21, 13)
  wait(10s)
  expect tab.texts(css(".points")) == ["90 points, after 10 off for a second look"]
}

test "a second look that took the only two points isn't said to have taken ten" {
  tab = start_game()
  glimpse(tab)
  tab.click("Look again (−10)")
  wait(7s)
  estimate(tab, 11, 40)
  wait(10s)
  expect tab.texts(css(".note, .points"))
    == ["You said 11 · +2", "You said 40 · +0", "0 points, after 2 off for a second look"]
}

// Larger guesses win nothing in field 7's first round.
type Guess = Int where 2 <= it <= 32

fn numbers_in(tab: BrowserTab, selector: Str) -> List<Int> {
  tab.texts(css(selector)).join(" ").words().list().filter_map(word => word.to_int())
}

test "the figures of any verdict add up" (left: Guess, right: Guess, looks_twice: Bool) {
  set_time_limit(120s)
  tab = start_game()
  glimpse(tab)
  if looks_twice {
    tab.click("Look again (−10)")
    wait(7s)
  }

  estimate(tab, left, right)
  tab.click("Skip")
  [_, left_points, _, right_points] = numbers_in(tab, ".note") else panic("each note has two")
  kept_and_lost = numbers_in(tab, ".points")
  expect kept_and_lost.size == if looks_twice { 2 } else { 1 }
  expect kept_and_lost.sum() == left_points + right_points
  expect numbers_in(tab, ".score") == [kept_and_lost[0]]
}

test "skipping stops the count, and then either family can be studied" {
  tab = start_game()
  count_flower(tab, 21, 13)
  for (choice, left, right) in [("Right arms", 0, 13), ("Left arms", 21, 0), ("Both", 21, 13)] {
    tab.click(choice)
    wait(1s)
    expect (tab.count(css(".left .arm")), tab.count(css(".right .arm"))) == (left, right)
  }
}

test "the arms are numbered where they cross the ring" {
  :counting(marked) = deal.puzzle(Field.classic(7), 1) else panic("it's a counting round")
  tab = start_game()
  count_flower(tab, 21, 13)
  for (choice, arms) in [("Left arms", 21), ("Right arms", 13)] {
    tab.click(choice)
    expect_numbers(tab, marked, arms)
  }
}

test "a mirrored head's lesson gives the angle that it grew at" {
  head = Head { turn: 99_502, seeds: 400 }.mirrored()
  marked = puzzles.mark(head, 150) else panic("the ring is clear")
  expect lesson(marked).starts_with("This oddity grew at 99.5°.")
}

test "an arm fills in just the seeds that its line runs through" {
  tab = start_game()
  count_flower(tab, 21, 13)
  tab.click("Left arms")
  line = coordinates(tab.attribute(css(".arm:first-child .arm-line"), "d") else "M")
  filled = tab.attribute(css(".arm:first-child .arm-seeds"), "d") else ""
  outlines = filled.split('Z').list().filter(outline => not outline.is_empty())
  expect outlines.size >= 2 and 2 * outlines.size == line.size
  for at, outline in outlines {
    corner = coordinates(outline)

    // The seeds of this head are at least 118 apart.
    expect F64(corner[0] - line[2 * at]).hypot(F64(corner[1] - line[2 * at + 1])) < 59.0
  }
}

test "the lesson gives the angle and the series of the flower at hand" {
  tab = start_game()
  count_flower(tab, 21, 13)
  expect tab.has_text(css(".lesson"), "Fibonacci numbers: 1, 2, 3, 5, 8, 13, 21, 34…")
  tab.click("Next round")
  count_flower(tab, 21, 13)
  expect tab.texts(css(".count")) == ["19", "11"]
  expect tab.has_text(css(".lesson"), "132.2°")
    and tab.has_text(css(".lesson"), ": 3, 8, 11, 19, 30…")
}
