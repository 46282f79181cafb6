import ./ruler

const cross = Head { turn: 90 * degree, seeds: 30 }

test "the golden angle divides a circle in the golden ratio" {
  ratio = (1.0 + F64(5).sqrt()) / 2.0
  expect degrees(golden_angle).is_near(360.0 / (ratio * ratio), 0.0005)
}

test "each seed is one turn on from the last" {
  expect [cross.bearing(1), cross.bearing(2), cross.bearing(4)] == [90_000, 180_000, 0]
  expect cross.rotated(10 * degree).bearing(1) == 100_000
  expect cross.rotated(10 * degree).mirrored().bearing(1) == 260_000
}

test "distances match triangles worked out by hand" {
  expect cross.distance(9, 16) == 5000
  expect cross.distance(1, 25) == 4000
  expect Head { turn: 60 * degree, seeds: 4 }.distance(1, 4) == 3000
}

test "clockwise is right, and a seed in line with the center is on neither side" {
  expect cross.side(4, 5) == :right
  expect cross.side(4, 7) == :left
  expect cross.side(4, 6) is none and cross.side(4, 8) is none
}

test "distances and sides agree with plain coordinates" (head: Head, from: Seed, to: Seed) {
  expect F64(head.distance(from, to)).is_near(1000.0 * ruler.measure(head, from, to), 0.501)
  if head.side(from, to) is some(side) {
    expect (side == :right) == ruler.is_clockwise(head, from, to)
  }
}

test "the widest distance in the largest head fits" {
  // This is √999 + √1000.
  expect Head { turn: half_turn, seeds: most_seeds }.distance(999, 1000) == 63_230
}

test "spelling out the cosine's range changes no angle's cosine" {
  for angle in 0..full_turn { expect cosine(angle) == radians(angle).cos() }
}
