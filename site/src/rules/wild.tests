import ./deal { FieldNumber }
import ./head { Head }
import ./puzzles
import ./ruler { check_by_ruler, count_by_the_book }

// Checks a field against the limits in README.md, and returns its six answers.
fn checked_answers(field: FieldNumber) -> List<Counts> {
  flowers = deal.wild_flowers(field)
  for at, marked in flowers {
    angle = min(marked.head.turn, 360_000 - marked.head.turn)
    (fewer, more) = sorted_pair(marked.answer)
    (inner, outer) = [(55, 80), (55, 80), (85, 125), (85, 125), (135, 170), (165, 195)][at]
    expect inner <= marked.ring <= outer and 2 <= fewer and more <= 80
    if at < 5 {
      expect 60_000 <= angle < 136_508 or 138_508 < angle <= 160_000
      expect 1.3 <= F64(more) / F64(fewer) <= 3.0
    } else {
      expect 136_508 <= angle <= 138_508 and (fewer, more) != (34, 55)
      expect regrown(marked)?.answer.pair() == (34, 55)
    }
  }

  expect Set.of(flowers.map(marked => sorted_pair(marked.answer))).size == 6
  flowers.map(marked => marked.answer)
}

fn sorted_pair(counts: Counts) -> (Int, Int) {
  if counts.left < counts.right { (counts.left, counts.right) } else { (counts.right, counts.left) }
}

// Checks a run of fields, and how often each answer comes in it. slow/wild_fields.sh covers them
// all.
fn survey(first: FieldNumber, fields: Size) {
  games = List.filled_by(fields, at => checked_answers(first + at))
  for at in 0..6 {
    var tally = Map<(Int, Int), Int>()
    for answers in games { tally.get_or_insert(sorted_pair(answers[at]), 0) += 1 }
    expect tally.all((_, times) => times * (if at < 5 { 10 } else { 4 }) <= fields)
    leftward = games.count(answers => answers[at].left > answers[at].right)
    expect 4 * fields <= 10 * leftward <= 6 * fields
  }
}

test "wild fields keep their limits, and no pair or direction is common enough to learn" {
  set_time_limit(120s)
  survey(1, 1000)
  _ = checked_answers(99_999)
}

test "any wild field's counts agree with a ruler" (field: FieldNumber) {
  _ = checked_answers(field)
  for marked in deal.wild_flowers(field) {
    check_by_ruler(marked.head, marked.ring, marked.answer)
    expect count_by_the_book(marked.head, marked.ring) == marked.answer
  }
}

test "wild heads are rotated and mirrored at random" {
  at = each(0..6)
  heads = List.filled_by(20, field => deal.wild_flowers(field + 1)[at].head)
  expect Set.of(heads.map(head => head.rotation)).size == 20
  expect 0 < heads.count(head => head.turn > 180_000) < 20
}

fn near_miss(turn: Angle) -> MarkedHead {
  puzzles.mark(Head { turn, seeds: 590 }, 180) else panic("the ring is clear")
}

test "a near miss is only asked if its counts aren't the golden head's" {
  (turn, left, right, is_asked) = each(
    (137_788, 47, 34, true),
    (222_212, 34, 47, true),
    (137_408, 55, 21, true),
    (138_028, 13, 60, true),
    (137_518, 34, 55, false),
    (222_482, 55, 34, false),
  )
  expect near_miss(turn).answer == Counts { left, right }
  expect suits(6, near_miss(turn)) == is_asked
}

test "a near miss is regrown with its own mirroring" {
  head = near_miss(137_788)
  expect head.head.error() == 280 and regrown(head)?.answer == Counts { left: 34, right: 55 }
  mirrored = puzzles.mark(head.head.mirrored(), 180) else panic("the ring is clear")
  expect mirrored.head.error() == 280 and mirrored.answer == Counts { left: 34, right: 47 }
  expect regrown(mirrored)?.answer == Counts { left: 55, right: 34 }
}
