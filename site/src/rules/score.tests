import ./head { Head, golden_angle }
import ./puzzles

// The answer is 13 left and 21 right.
fn points_for(left: Seed, right: Seed, looked_twice: Bool = false) -> Int {
  marked = puzzles.mark(Head { turn: golden_angle, seeds: 200 }, 70) else panic("the ring is clear")
  Outcome.counted(marked, Counts { left, right }, looked_twice).points()
}

test "a miss costs in proportion to the count" {
  expect estimate_points(each(7, 9), 8) == 33
  expect estimate_points(each(54, 56), 55) == 43
  expect estimate_points(each(4, 12, 90), 8) == 0
}

test "each direction is scored against its own count" {
  expect points_for(13, 21) == 100
  expect points_for(13, 20) == 90
  expect points_for(21, 13) == 10
}

test "a second look costs ten points, but never more than was won" {
  expect points_for(13, 21, looked_twice: true) == 90
  expect points_for(80, 80, looked_twice: true) == 0
}
