import ./head { golden_angle, most_seeds }
import ./ruler

test "no seed of a golden head is squeezed, however large it grows" {
  expect squeezed_count(Head { turn: golden_angle, seeds: most_seeds }) == 0
}

test "seeds on the same spoke squeeze each other" {
  // Only seeds 1 and 5 share a spoke, and they're √5 - 1 apart.
  expect squeezed_seeds(Head { turn: 90_000, seeds: 5 }) == [true, false, false, false, true]
  expect tightest_squeeze(Head { turn: 90_000, seeds: 9 }) == 764  // This is 3 - √5.
}

test "stopping early misses no pair" {
  head = Head { turn: each(136_700, 137_400, 137_600, 137_800, 222_000), seeds: 150 }
  seeds = List.filled_by(150, at => at + 1)
  expect squeezed_seeds(head)
    == seeds.map(seed => seeds.any(other => other != seed and head.distance(seed, other) < 1500))
}

test "a ruler finds the same squeezed seeds, within a degree of the golden angle" {
  for turn in golden_angle - 1000..=golden_angle + 1000 by 20 {
    head = Head { turn, seeds: 200, rotation: turn / 2 }
    is_squeezed = squeezed_seeds(head)
    expect List.filled_by(200, at => at + 1).filter(seed => is_squeezed[seed - 1])
      == ruler.squeezed_seeds(head)
  }
}
