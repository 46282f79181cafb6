import ../rules/head { golden_angle }
import ../rules/puzzles
import ./points { unit }

test "arms share no seed, and cross the ring evenly in clockwise order" {
  head = Head { turn: golden_angle, seeds: 200 }
  marked = puzzles.mark(head, 70) else panic("the ring is clear")
  (side, count) = each((Side.left, 13), (Side.right, 21))
  arms = toward(marked, side)
  seeds = arms.flat_map(arm => arm.seeds)
  expect arms.size == count and Set.of(seeds).size == seeds.size
  for seed in 36..=49 { expect seeds.has(seed) }
  for at, arm in arms {
    share_of_turn = arm.crossing.x.atan2(-arm.crossing.y).floor_mod(tau) / tau
    expect (share_of_turn * F64(count)).is_near(F64(at) + 0.5, 0.55)
    expect (arm.crossing.length() / unit(head)).is_near(7.0, 0.1)
  }
}

test "arms can be followed from the smallest rings, and from those nearest the rim" {
  for turn in 1000..180_000 by 330 {
    for ring in [30, 35, 40, 50, 70, 100, 140] {
      head = Head { turn, seeds: ((ring + 20) * (ring + 20)).ceil_div(100) }
      marked = puzzles.mark(head, ring) else continue
      for side in Side.all { expect toward(marked, side).all(arm => arm.seeds.size >= 2) }
    }
  }
}
