import ./head { Side }
import ./ruler { check_by_ruler }
import ./spirals { Counts }

// This covers every head and ring that any field can ask about, apart from its tumbling.
test "each level has enough fair puzzles, and a ruler agrees with every count" {
  match level(each(1..=10)) {
    :counting(turns, inner, outer) => for turn in turns { check_rings(turn, inner, outer) }
    :spotting(heads, seeds, tightest, loosest) => {
      expect near_misses.count(turn => suits(Head { turn, seeds }, tightest, loosest)) >= 2 * heads
    }
  }
}

fn check_rings(turn: Angle, inner: Ring, outer: Ring) {
  var clear_rings = 0
  for ring in inner..=outer {
    marked = puzzles.mark(head_around(ring, turn), ring) else continue
    check_by_ruler(marked.head, ring, marked.answer)
    for side in Side.all {
      expect lowest_guess <= marked.answer.toward(side) <= highest_guess
    }

    clear_rings += 1
  }

  expect clear_rings > 0
}

test "six rounds of counting come before four of spotting" {
  field = each(1, 2, 777, last_field)
  sizes = List.filled_by(rounds, at => match puzzle(field, at + 1) {
    :counting(_) => 1
    :spotting(dealt) => dealt.heads.size
  })

  expect sizes == [1, 1, 1, 1, 1, 1, 3, 3, 4, 4]
}

test "no field asks for the same counts twice" {
  field = each(1..=12)
  var pairs = Set<(Int, Int)>()
  for round in 1..=6 {
    if puzzle(field, round) is :counting(marked) {
      (left, right) = (marked.answer.left, marked.answer.right)
      _ = pairs.add((min(left, right), max(left, right)))
    }
  }

  expect pairs.size == 6
}

test "the answers differ from field to field" {
  var counts = Set<Counts>(), places = Set<Size>()
  for field in 1..=20 {
    if puzzle(field, 1) is :counting(marked) { _ = counts.add(marked.answer) }
    if puzzle(field, 7) is :spotting(dealt) { _ = places.add(dealt.answer) }
  }

  expect counts.has(Counts { left: 21, right: 13 }) and counts.has(Counts { left: 13, right: 21 })
  expect places.size == 3
}

test field_after {
  7, 1              => 8
  7, last_field - 1 => 6
  1, last_field - 1 => last_field
  last_field, 1     => 1
}
