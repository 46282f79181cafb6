// Measures how evenly a head's seeds are packed.
import ./head { Head, Seed, far_out_is_far_away, radius, radius_grows }

// Seeds are squeezed if they're closer than this many thousandths of a unit. The closest two in a
// golden head are 1.6 units apart.
const elbow_room = 1500

// Says for each seed, in order, whether another is squeezed against it.
pub fn squeezed_seeds(head: Head) -> List<Bool> {
  claim result.size == head.seeds
  claim every at in 0..result.size { result[at] == has_close_neighbor(head, at + 1) }

  var is_squeezed = List.filled(head.seeds, false)
  pairs = squeezed_pairs(head)
  for done, (seed, other) in pairs {
    invariant every at in 0..head.seeds {
      is_squeezed[at] == any pair in pairs[..done] { pair.0 == at + 1 or pair.1 == at + 1 }
    }

    is_squeezed[seed - 1] = true
    is_squeezed[other - 1] = true
  }

  is_squeezed
}

pub fn squeezed_count(head: Head) -> Size {
  claim result == truly_squeezed(head)

  squeezed_seeds(head).count(it => it)
}

// The distance between the two seeds that are most squeezed, or none if no seed is.
pub fn tightest_squeeze(head: Head) -> u16? {
  claim every seed: Seed {
    every other: Seed {
      if is_squeezed_pair(head, seed, other) {
        result is some(tightest) and tightest <= head.distance(seed, other)
      }
    }
  }

  claim if result is some(tightest) {
    any seed: Seed {
      any other: Seed {
        is_squeezed_pair(head, seed, other) and head.distance(seed, other) == tightest
      }
    }
  }

  squeezed_pairs(head).map(((seed, other)) => head.distance(seed, other)).min()
}

fn squeezed_pairs(head: Head) -> List<(Seed, Seed)> {
  claim every seed: Seed {
    every other: Seed {
      result.has((seed, other)) == is_squeezed_pair(head, seed, other)
    }
  }

  var pairs = List<(Seed, Seed)>()
  for seed in 1..=head.seeds {
    // Every pair whose inner seed comes earlier has been found.
    invariant every inner: Seed {
      every outer: Seed {
        pairs.has((inner, outer)) == (inner < seed and is_squeezed_pair(head, inner, outer))
      }
    }

    too_far_out = radius(seed) + F64(elbow_room) / 1000.0
    for other in seed + 1..=head.seeds {
      invariant every inner: Seed {
        every outer: Seed {
          pairs.has((inner, outer))
            == ((inner < seed or (inner == seed and outer < other))
              and is_squeezed_pair(head, inner, outer))
        }
      }

      if radius(other) > too_far_out {
        prove every outer in other..=head.seeds { head.distance(seed, outer) >= 1500 } by {
          radius_grows(other, outer)
          far_out_is_far_away(head, seed, outer)
        }

        break
      }

      if head.distance(seed, other) < elbow_room { pairs.push((seed, other)) }
    }
  }

  pairs
}

// The number of seeds that are under 1.5 units from another.
pub spec fn truly_squeezed(head: Head) -> Int {
  range_list(0, head.seeds).count(at => has_close_neighbor(head, at + 1))
}

spec fn has_close_neighbor(head: Head, seed: Int) -> Bool {
  any other: Seed {
    is_squeezed_pair(head, seed, other) or is_squeezed_pair(head, other, seed)
  }
}

spec fn is_squeezed_pair(head: Head, inner: Int, outer: Int) -> Bool {
  1 <= inner < outer <= head.seeds and head.distance(inner, outer) < 1500
}
