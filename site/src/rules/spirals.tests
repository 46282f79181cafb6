import ./head { degree, golden_angle }
import ./ruler { check_by_ruler, count_by_the_book }

const golden = Head { turn: golden_angle, seeds: 1000 }

test "a golden head has Fibonacci counts, which grow toward the rim" {
  expect count(golden, 43) == Counts { left: 13, right: 8 }
  expect count(golden, 70) == Counts { left: 13, right: 21 }
  expect count(golden, 110) == Counts { left: 34, right: 21 }
  expect count(golden, 180) == Counts { left: 34, right: 55 }
  expect count(golden, 280) == Counts { left: 89, right: 55 }
}

test "a head grown at 99.5° has Lucas counts" {
  expect count(Head { turn: 99_502, seeds: 400 }, 150) == Counts { left: 47, right: 29 }
}

test "a ring where one family takes over from another has no count" {
  expect count(golden, each(55, 88, 143, 232)) is none
}

test "straight spokes have no count" {
  expect count(Head { turn: each(0, 90, 120, 135, 180) * degree, seeds: 400 }, each(30, 80, 150))
    is none
}

// The leans were worked out separately. The second ring is clear in every other way.
test "arms that lean 12.8° are counted, and those that lean 11.9° aren't" {
  expect count(Head { turn: 137_000, seeds: 200 }, 70) == Counts { left: 21, right: 8 }
  expect count(Head { turn: 137_010, seeds: 200 }, 70) is none
}

test "a ring at the rim or beyond it has no count" {
  expect count(Head { ..golden, seeds: each(1, 100, 168) }, 110) is none
  expect count(Head { ..golden, seeds: 169 }, 110) is not none
}

test "a ring round twelve seeds can't be crossed by thirteen arms" {
  expect count(Head { turn: 139_270, seeds: 31 }, 35) is none
}

test "whatever is counted agrees with a ruler" {
  var counted = 0
  for turn in 30_000..330_000 by 1777 {
    for ring in 40..=200 by 20 {
      head = Head { turn, seeds: 600, rotation: turn / 2 }
      counts = count(head, ring) else continue
      check_by_ruler(head, ring, counts)
      counted += 1
    }
  }

  expect counted > 100
}

test "rings are counted and refused just as the rules say, at angles all round the circle" {
  (ring, seeds) = each((30, 25), (35, 31), (47, 120), (70, 80), (70, 81), (113, 280), (170, 500))
  var counted = 0
  for turn in 0..360_000 by 311 {
    head = Head { turn, seeds, rotation: turn / 3 }
    counts = count(head, ring)
    expect counts == count_by_the_book(head, ring)
    if counts is not none { counted += 1 }
  }

  // Only the head of 80 seeds is too small for its ring.
  expect (counted == 0) == (seeds == 80)
}

test "any ring of any head is counted as the rules say" (head: Head, ring: Ring) {
  expect count(head, ring) == count_by_the_book(head, ring)
}
