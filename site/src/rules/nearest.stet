// Picks the two nearest of a seed's neighbors, unless a third is almost as near.

// A rival has to be this many percent farther away, and more, to be clearly less prominent.
const margin_percent = 15

// Returns the positions of the two smallest distances, if all the others are clearly larger.
pub fn clear_pair(distances: [u16]) -> (Size, Size)? {
  claim if result is some((first, second)) { stand_out(distances, first, second) }
  claim every first in 0..distances.size {
    every second in 0..distances.size {
      if stand_out(distances, first, second) { result is not none }
    }
  }

  first = try smallest(distances, [])
  second = try smallest(distances, [first])
  third = smallest(distances, [first, second]) else return (first, second)
  if Int(distances[third]) * 100 <= Int(distances[second]) * (100 + margin_percent) { return none }
  (first, second)
}

pub spec fn stand_out(distances: [u16], first: Int, second: Int) -> Bool {
  0 <= first < distances.size
    and 0 <= second < distances.size
    and first != second
    and every other in 0..distances.size {
      other == first
        or other == second
        or distances[other] * 100 > max(distances[first], distances[second]) * 115
    }
}

fn smallest(distances: [u16], skipped: [Size]) -> Size? {
  claim if result is some(found) { found < distances.size and not skipped.has(found) }
  claim every other in 0..distances.size {
    skipped.has(other) or (result is some(found) and distances[found] <= distances[other])
  }

  var best: Size? = none
  for at, distance in distances {
    if skipped.has(at) { continue }
    if best is some(found) and distances[found] <= distance { continue }
    best = at
  }

  best
}

expect clear_pair([300, 100, 116, 90]) == (3, 1)
expect clear_pair([300, 100, 115, 90]) is none
expect clear_pair([100, 100, 200]) == (0, 1)
expect clear_pair([0, 0, 0]) is none
expect clear_pair([100]) is none
expect clear_pair([]) is none
