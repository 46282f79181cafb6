// A second way to count spirals, as someone would with a printout and a ruler. It shares no
// geometry with the code that it checks.
import ./head { Head }
import ./spirals { Counts }

// The links between seeds of one gap that cross a ring.
type Family { crossings: Int, mean_length: F64, clockwise: Int }

// North is positive y here.
pub fn position(head: Head, seed: Int) -> (F64, F64) {
  angle = (F64(head.rotation + seed * head.turn) / 1000.0).to_radians()
  (F64(seed).sqrt() * angle.sin(), F64(seed).sqrt() * angle.cos())
}

fn family(head: Head, ring: Int, gap: Int) -> Family {
  last_inside = ring * ring / 100
  var crossings = 0, length = 0.0, clockwise = 0
  for seed in max(1, last_inside - gap + 1)..=last_inside {
    ((x, y), (next_x, next_y)) = (position(head, seed), position(head, seed + gap))
    crossings += 1
    length += (next_x - x).hypot(next_y - y)
    if x * next_y - y * next_x < 0.0 { clockwise += 1 }
  }

  Family { crossings, mean_length: length / F64(crossings), clockwise }
}

// The two families with the shortest links must give these counts, and be well ahead of the third.
pub fn check_by_ruler(head: Head, ring: Int, counts: Counts) {
  families = List.filled_by(150, at => family(head, ring, at + 1)).sorted_by(it => it.mean_length)
  (left, right) = if families[0].clockwise == 0 {
    (families[0], families[1])
  } else {
    (families[1], families[0])
  }

  expect (left.crossings, left.clockwise) == (counts.left, 0)
  expect (right.crossings, right.clockwise) == (counts.right, counts.right)
  expect families[2].mean_length > 1.12 * families[1].mean_length
}

pub fn measure(head: Head, from: Int, to: Int) -> F64 {
  ((x, y), (next_x, next_y)) = (position(head, from), position(head, to))
  (next_x - x).hypot(next_y - y)
}

pub fn is_clockwise(head: Head, from: Int, to: Int) -> Bool {
  ((x, y), (next_x, next_y)) = (position(head, from), position(head, to))
  x * next_y - y * next_x < 0.0
}

// README.md's rules for counting, followed to the letter. Unlike the check above, this also says
// which rings have no count.
pub fn count_by_the_book(head: Head, ring: Int) -> Counts? {
  if (ring + 20) * (ring + 20) > 100 * head.seeds { return none }
  on_ring = List
    .filled_by(head.seeds, at => at + 1)
    .filter(seed => (ring - 10) * (ring - 10) <= 100 * seed <= ring * ring)
  counts = try read_by_the_book(head, on_ring[0])
  if 100 * max(counts.left, counts.right) > ring * ring { return none }
  if on_ring.all(seed => read_by_the_book(head, seed) == counts) { counts } else { none }
}

fn read_by_the_book(head: Head, seed: Int) -> Counts? {
  neighbors = List
    .filled_by(head.seeds - seed, at => seed + at + 1)
    .map(other => ((1000.0 * measure(head, seed, other)).round().to_int_clamped(), other))
    .sorted()
  if 100 * neighbors[2].0 <= 115 * neighbors[1].0 { return none }
  var left: Int? = none, right: Int? = none
  for (length, other) in neighbors[..2] {
    if 1000.0 * (F64(other).sqrt() - F64(seed).sqrt()) > 0.978 * F64(length) { return none }
    if is_clockwise(head, seed, other) { right = other - seed } else { left = other - seed }
  }

  Counts { left: try left, right: try right }
}

// The seeds that are under 1.5 units from another, to the nearest thousandth.
pub fn squeezed_seeds(head: Head) -> List<Int> {
  places = List.filled_by(head.seeds, at => position(head, at + 1))
  var squeezed = List<Int>()
  for at, (x, y) in places {
    // A seed is always that close to itself.
    if places.count(other => (other.0 - x).hypot(other.1 - y) < 1.4995) > 1 {
      squeezed.push(at + 1)
    }
  }

  squeezed
}
