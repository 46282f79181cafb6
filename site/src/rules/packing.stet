// Measures how evenly a head's seeds are packed.
import ./head { Head, Seed, radius }

// Seeds are squeezed if they're closer than this many thousandths of a unit. The closest two in a
// golden head are 1.6 units apart.
const elbow_room = 1500

// Says for each seed, in order, whether another is squeezed against it.
pub fn squeezed_seeds(head: Head) -> List<Bool> {
  var is_squeezed = List.filled(head.seeds, false)
  for (seed, other) in squeezed_pairs(head) {
    is_squeezed[seed - 1] = true
    is_squeezed[other - 1] = true
  }

  is_squeezed
}

pub fn squeezed_count(head: Head) -> Size { squeezed_seeds(head).count(it => it) }

// The distance between the two seeds that are most squeezed, or none if no seed is.
pub fn tightest_squeeze(head: Head) -> u16? {
  squeezed_pairs(head).map(((seed, other)) => head.distance(seed, other)).min()
}

fn squeezed_pairs(head: Head) -> List<(Seed, Seed)> {
  var pairs = List<(Seed, Seed)>()
  for seed in 1..=head.seeds {
    too_far_out = radius(seed) + F64(elbow_room) / 1000.0
    for other in seed + 1..=head.seeds {
      if radius(other) > too_far_out { break }
      if head.distance(seed, other) < elbow_room { pairs.push((seed, other)) }
    }
  }

  pairs
}
