// The rings that can be marked on a head.
import ./head { Seed }

// A ring is known by its radius, in tenths of a unit.
pub type Ring = Int where innermost <= it <= outermost

pub const innermost = 30
const outermost = 290

// A seed is on a ring if its center is at most this many tenths inside the line. The steps from
// those seeds to their outer neighbors then straddle the line, where the player is looking.
const reach = 10

// A ring stays this many tenths inside the rim, so that its seeds have neighbors farther out.
const rim_margin = 20

// The lowest and the highest number of the seeds that are on a ring.
pub fn seeds_on(ring: Ring) -> (Seed, Seed) {
  claim result.0 <= result.1
  claim every seed: Seed {
    (result.0 <= seed <= result.1) == ((ring - 10) * (ring - 10) <= 100 * seed <= ring * ring)
  }

  (square(ring - reach).ceil_div(100), square(ring) / 100)
}

pub fn fits(ring: Ring, seeds: Seed) -> Bool { square(ring + rim_margin) <= 100 * seeds }

// Every ring that fits a head of this size, from the center outward.
pub fn all(seeds: Seed) -> List<Ring> {
  var fitting = List<Ring>()
  for ring in innermost..=outermost {
    if fits(ring, seeds) { fitting.push(ring) }
  }

  fitting
}

// The outermost ring that fits, or the innermost if none does.
pub fn widest(seeds: Seed) -> Ring {
  claim fits(result, seeds) or result == innermost
  claim every ring: Ring {
    if fits(ring, seeds) { ring <= result }
  }

  all(seeds).last() else innermost
}

// A ring gives way to a head that's too small for it.
pub fn within(wanted: Ring, seeds: Seed) -> Ring {
  claim result == if fits(wanted, seeds) { wanted } else { widest(seeds) }

  min(wanted, widest(seeds))
}

pub fn radius(ring: Ring) -> F64 { F64(ring) / 10.0 }

fn square(number: Int) -> Int { number * number }

expect seeds_on(100) == (81, 100)
expect seeds_on(35) == (7, 12)
expect fits(80, 100) and not fits(81, 100)
