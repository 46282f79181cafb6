// Counts the spirals that cross a ring.
//
// If the seed next to seed n is always seed n + 21, then joining neighbors makes 21 separate arms.
// So a count is the gap between the numbers of a seed and its neighbor.
import ./head { Angle, Head, Seed, Side, mirroring_flips_pairs, radius, rotating_keeps_pairs }
import ./nearest { clear_pair }
import ./rings { Ring }

// This is the cosine of 12°. An arm that leans less looks like a spoke, and not like a spiral.
const straightest = 0.978

pub data Counts { left: Seed, right: Seed }

pub fn Counts.toward(self, side: Side) -> Seed {
  match side {
    :left => @left
    :right => @right
  }
}

pub fn Counts.swapped(self) -> Counts {
  claim result.left == @right and result.right == @left

  Counts { left: @right, right: @left }
}

// The smaller count and then the larger, which is what a player could learn by heart.
pub fn Counts.pair(self) -> (Seed, Seed) { (min(@left, @right), max(@left, @right)) }

pub fn Counts.is_same_pair(self, other: Counts) -> Bool {
  claim result == (self == other or self == other.swapped())

  @pair() == other.pair()
}

// Returns none unless every seed on the ring clearly gives the same counts.
pub fn count(head: Head, ring: Ring) -> Counts? {
  claim every counts: Counts { (result == counts) == is_answer(head, ring, counts) }

  if not rings.fits(ring, head.seeds) { return none }
  (first, last) = rings.seeds_on(ring)
  counts = try read_seed(head, first)

  // An arm only crosses the ring if it has a seed of its own inside.
  if max(counts.left, counts.right) > last { return none }
  for seed in first..=last {
    if read_seed(head, seed) != counts { return none }
  }

  counts
}

// The counts according to one seed, which come from its two nearest neighbors farther out.
fn read_seed(head: Head, seed: Seed) -> Counts? {
  claim every counts: Counts { (result == counts) == are_clear_at(head, seed, counts) }

  (first, second) = try clear_pair(outward_distances(head, seed))
  (gap, other_gap) = (first + 1, second + 1)
  match (lean(head, seed, seed + gap), lean(head, seed, seed + other_gap)) {
    (some(:left), some(:right)) => Counts { left: gap, right: other_gap }
    (some(:right), some(:left)) => Counts { left: other_gap, right: gap }
    else => none
  }
}

// The distance from a seed to each later one, in order.
fn outward_distances(head: Head, seed: Seed) -> List<u16> {
  claim result.size == max(head.seeds - seed, 0)
  claim every at in 0..result.size { result[at] == head.distance(seed, seed + at + 1) }

  List.filled_by(max(head.seeds - seed, 0), at => head.distance(seed, seed + at + 1))
}

// The way that the step from a seed to a later one leans, or none if it runs almost straight out.
fn lean(head: Head, from: Seed, to: Seed) -> Side? {
  climb = 1000.0 * (radius(to) - radius(from))
  if climb > straightest * F64(head.distance(from, to)) { return none }
  head.side(from, to)
}

// What it means for a ring to have these counts. The numbers here are README.md's, and are written
// out so that a change to one of the code's constants is refused.
spec fn is_answer(head: Head, ring: Ring, counts: Counts) -> Bool {
  is_inside_rim = (ring + 20) * (ring + 20) <= 100 * head.seeds
  all_arms_cross = 100 * max(counts.left, counts.right) <= ring * ring
  is_inside_rim and all_arms_cross and every seed: Seed {
    if (ring - 10) * (ring - 10) <= 100 * seed <= ring * ring { are_clear_at(head, seed, counts) }
  }
}

// The counts lead to the seed's two nearest outer neighbors, each leaning to its own side, and no
// third family is almost as prominent.
spec fn are_clear_at(head: Head, seed: Seed, counts: Counts) -> Bool {
  (left, right) = (seed + counts.left, seed + counts.right)
  left <= head.seeds
    and right <= head.seeds
    and leans(head, seed, left, :left)
    and leans(head, seed, right, :right)
    and every rival in seed + 1..=head.seeds {
      rival == left
        or rival == right
        or 100 * head.distance(seed, rival)
          > 115 * max(head.distance(seed, left), head.distance(seed, right))
    }
}

// A step that gains over 0.978 of its length in radius is within 12° of running straight out.
spec fn leans(head: Head, from: Seed, to: Seed, side: Side) -> Bool {
  head.side(from, to) == side
    and not (1000.0 * (F64(to).sqrt() - F64(from).sqrt()) > 0.978 * F64(head.distance(from, to)))
}

pub proof fn rotating_keeps_counts(head: Head, ring: Ring, angle: Angle) {
  claim count(head.rotated(angle), ring) == count(head, ring)

  if count(head, ring) is some(counts) { rotating_keeps_answer(head, ring, counts, angle) }
  if count(head.rotated(angle), ring) is some(counts) {
    rotating_keeps_answer(head, ring, counts, angle)
  }
}

pub proof fn mirroring_swaps_counts(head: Head, ring: Ring) {
  claim count(head.mirrored(), ring) == count(head, ring)?.swapped()

  if count(head, ring) is some(counts) { mirroring_swaps_answer(head, ring, counts) }
  if count(head.mirrored(), ring) is some(counts) {
    mirroring_swaps_answer(head, ring, counts.swapped())
  }
}

proof fn rotating_keeps_answer(head: Head, ring: Ring, counts: Counts, angle: Angle) {
  claim is_answer(head.rotated(angle), ring, counts) == is_answer(head, ring, counts)

  prove every seed: Seed {
    are_clear_at(head.rotated(angle), seed, counts) == are_clear_at(head, seed, counts)
  } by {
    rotating_keeps_reading(head, seed, counts, angle)
  }
}

proof fn mirroring_swaps_answer(head: Head, ring: Ring, counts: Counts) {
  claim is_answer(head.mirrored(), ring, counts.swapped()) == is_answer(head, ring, counts)

  prove every seed: Seed {
    are_clear_at(head.mirrored(), seed, counts.swapped()) == are_clear_at(head, seed, counts)
  } by {
    mirroring_swaps_reading(head, seed, counts)
  }
}

proof fn rotating_keeps_reading(head: Head, seed: Seed, counts: Counts, angle: Angle) {
  claim are_clear_at(head.rotated(angle), seed, counts) == are_clear_at(head, seed, counts)

  spec rotated = head.rotated(angle)
  prove every other: Seed {
    rotated.distance(seed, other) == head.distance(seed, other)
      and rotated.side(seed, other) == head.side(seed, other)
  } by {
    // Both seeds turn by the same angle, so the angle between them stays the same.
    rotating_keeps_pairs(head, angle, seed, other)
  }
}

proof fn mirroring_swaps_reading(head: Head, seed: Seed, counts: Counts) {
  claim are_clear_at(head.mirrored(), seed, counts.swapped()) == are_clear_at(head, seed, counts)

  spec mirrored = head.mirrored()
  prove every other: Seed {
    mirrored.distance(seed, other) == head.distance(seed, other)
      and (mirrored.side(seed, other) == :left) == (head.side(seed, other) == :right)
      and (mirrored.side(seed, other) == :right) == (head.side(seed, other) == :left)
  } by {
    mirroring_flips_pairs(head, seed, other)
  }
}
