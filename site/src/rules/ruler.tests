// A second way to count spirals, as someone would with a printout and a ruler. It shares no
// geometry with the code that it checks.
import ./head { Head }
import ./spirals { Counts }

// The links between seeds of one gap that cross a ring.
type Family { crossings: Int, mean_length: F64, clockwise: Int }

// North is positive y here.
fn position(head: Head, seed: Int) -> (F64, F64) {
  angle = (F64(head.rotation + seed * head.turn) / 1000.0).to_radians()
  (F64(seed).sqrt() * angle.sin(), F64(seed).sqrt() * angle.cos())
}

fn family(head: Head, ring: Int, gap: Int) -> Family {
  last_inside = ring * ring / 100
  var crossings = 0, length = 0.0, clockwise = 0
  for seed in max(1, last_inside - gap + 1)..=last_inside {
    ((x, y), (next_x, next_y)) = (position(head, seed), position(head, seed + gap))
    crossings += 1
    length += (next_x - x).hypot(next_y - y)
    if x * next_y - y * next_x < 0.0 { clockwise += 1 }
  }

  Family { crossings, mean_length: length / F64(crossings), clockwise }
}

// The two families with the shortest links must give these counts, and be well ahead of the third.
pub fn check_by_ruler(head: Head, ring: Int, counts: Counts) {
  families = List.filled_by(150, at => family(head, ring, at + 1)).sorted_by(it => it.mean_length)
  (left, right) = if families[0].clockwise == 0 {
    (families[0], families[1])
  } else {
    (families[1], families[0])
  }

  expect (left.crossings, left.clockwise) == (counts.left, 0)
  expect (right.crossings, right.clockwise) == (counts.right, counts.right)
  expect families[2].mean_length > 1.12 * families[1].mean_length
}
