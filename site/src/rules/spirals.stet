// Counts the spirals that cross a ring.
//
// If the seed next to seed n is always seed n + 21, then joining neighbors makes 21 separate arms.
// So a count is the gap between the numbers of a seed and its neighbor.
import ./head { Angle, Head, Seed, Side, mirroring_flips_pairs, radius, rotating_keeps_pairs }
import ./nearest { clear_pair, stand_out }
import ./rings { Ring }

// This is the cosine of 12°. An arm that leans less looks like a spoke, and not like a spiral.
const straightest = 0.978

pub data Counts { left: Seed, right: Seed }

pub fn Counts.toward(self, side: Side) -> Seed {
  match side {
    :left => @left
    :right => @right
  }
}

pub fn Counts.swapped(self) -> Counts {
  claim result.left == @right and result.right == @left

  Counts { left: @right, right: @left }
}

// Returns none unless every seed on the ring clearly gives the same counts.
pub fn count(head: Head, ring: Ring) -> Counts? {
  spec band = rings.seeds_on(ring)
  spec reading = read_seed(head, band.0)
  spec all_agree = every seed in band.0..=band.1 { read_seed(head, seed) == reading }
  spec all_cross = reading is some(found) and max(found.left, found.right) <= band.1
  claim result
    == if rings.fits(ring, head.seeds) and all_agree and all_cross { reading } else { none }

  if not rings.fits(ring, head.seeds) { return none }
  (first, last) = rings.seeds_on(ring)
  counts = try read_seed(head, first)

  // An arm only crosses the ring if it has a seed of its own inside.
  if max(counts.left, counts.right) > last { return none }
  for seed in first..=last {
    if read_seed(head, seed) != counts { return none }
  }

  counts
}

// The counts according to one seed, which come from its two nearest neighbors farther out.
fn read_seed(head: Head, seed: Seed) -> Counts? {
  claim if result is some(counts) { are_clear_at(head, seed, counts) }

  (first, second) = try clear_pair(outward_distances(head, seed))
  (gap, other_gap) = (first + 1, second + 1)
  match (lean(head, seed, seed + gap), lean(head, seed, seed + other_gap)) {
    (some(:left), some(:right)) => Counts { left: gap, right: other_gap }
    (some(:right), some(:left)) => Counts { left: other_gap, right: gap }
    else => none
  }
}

// The distance from a seed to each later one, in order.
fn outward_distances(head: Head, seed: Seed) -> List<u16> {
  claim result.size == max(head.seeds - seed, 0)
  claim every at in 0..result.size { result[at] == head.distance(seed, seed + at + 1) }

  List.filled_by(max(head.seeds - seed, 0), at => head.distance(seed, seed + at + 1))
}

// The way that the step from a seed to a later one leans, or none if it runs almost straight out.
fn lean(head: Head, from: Seed, to: Seed) -> Side? {
  climb = 1000.0 * (radius(to) - radius(from))
  if climb > straightest * F64(head.distance(from, to)) { return none }
  head.side(from, to)
}

// The counts lead to the seed's two nearest outer neighbors, each on its own side, and no third
// family is almost as prominent.
pub spec fn are_clear_at(head: Head, seed: Seed, counts: Counts) -> Bool {
  stand_out(outward_distances(head, seed), counts.left - 1, counts.right - 1)
    and head.side(seed, seed + counts.left) == :left
    and head.side(seed, seed + counts.right) == :right
}

pub proof fn counted_rings_are_clear(head: Head, ring: Ring, seed: Seed) {
  require rings.seeds_on(ring).0 <= seed <= rings.seeds_on(ring).1
  claim if count(head, ring) is some(counts) { are_clear_at(head, seed, counts) }
}

pub proof fn rotating_keeps_counts(head: Head, ring: Ring, angle: Angle) {
  claim count(head.rotated(angle), ring) == count(head, ring)

  prove every seed: Seed {
    read_seed(head.rotated(angle), seed) == read_seed(head, seed)
  } by {
    rotating_keeps_reading(head, seed, angle)
  }
}

pub proof fn mirroring_swaps_counts(head: Head, ring: Ring) {
  claim count(head.mirrored(), ring) == count(head, ring)?.swapped()

  prove every seed: Seed {
    read_seed(head.mirrored(), seed) == read_seed(head, seed)?.swapped()
  } by {
    mirroring_swaps_reading(head, seed)
  }
}

proof fn rotating_keeps_reading(head: Head, seed: Seed, angle: Angle) {
  claim read_seed(head.rotated(angle), seed) == read_seed(head, seed)

  spec rotated = head.rotated(angle)
  prove every other: Seed {
    rotated.distance(seed, other) == head.distance(seed, other)
      and lean(rotated, seed, other) == lean(head, seed, other)
  } by {
    // Both seeds turn by the same angle, so the angle between them stays the same.
    rotating_keeps_pairs(head, angle, seed, other)
  }

  prove outward_distances(rotated, seed) == outward_distances(head, seed)
}

proof fn mirroring_swaps_reading(head: Head, seed: Seed) {
  claim read_seed(head.mirrored(), seed) == read_seed(head, seed)?.swapped()

  spec mirrored = head.mirrored()
  prove every other: Seed {
    mirrored.distance(seed, other) == head.distance(seed, other)
      and (lean(mirrored, seed, other) == :left) == (lean(head, seed, other) == :right)
      and (lean(mirrored, seed, other) == :right) == (lean(head, seed, other) == :left)
  } by {
    mirroring_flips_pairs(head, seed, other)
  }

  prove outward_distances(mirrored, seed) == outward_distances(head, seed)
}
