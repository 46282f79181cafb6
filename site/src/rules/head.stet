// A seed head, in which each seed is placed a fixed turn from the last.
//
// Seeds are numbered from 1, and seed n lies √n units from the center, which gives each the same
// area. Angles are whole thousandths of a degree, so rotating and mirroring never round.

pub const degree = 1000
pub const half_turn = 180 * degree
pub const full_turn = 360 * degree
pub const golden_angle = 137_508
pub const most_seeds = 1000

pub type Angle = Int where 0 <= it < full_turn
pub type Seed = Int where 1 <= it <= most_seeds

// The way that something bends, to someone who walks out from the center. Right is clockwise.
pub type Side = left | right

pub data Head { turn: Angle, seeds: Seed, rotation: Angle = 0 }

// The distance of a seed from the center.
pub fn radius(seed: Seed) -> F64 { F64(seed).sqrt() }

// The direction of a seed from the center, clockwise from straight up.
pub fn Head.bearing(self, seed: Seed) -> Angle { (@rotation + seed * @turn) % full_turn }

pub fn Head.rotated(self, angle: Angle) -> Head {
  claim result.seeds == @seeds
  claim every seed: Seed { result.bearing(seed) == (@bearing(seed) + angle) % full_turn }

  Head { ..self, rotation: (@rotation + angle) % full_turn }
}

// The head with its left and right exchanged.
pub fn Head.mirrored(self) -> Head {
  claim result.seeds == @seeds
  claim every seed: Seed { (result.bearing(seed) + @bearing(seed)) % full_turn == 0 }

  Head { ..self, turn: reversed(@turn), rotation: reversed(@rotation) }
}

// The size of the turn between seeds, whichever way the head grew.
pub fn Head.growth_angle(self) -> Angle { shorter_way(@turn) }

// How far the head grew from the golden angle, on either side.
pub fn Head.error(self) -> Angle { (@growth_angle() - golden_angle).abs() }

pub fn Head.is_golden(self) -> Bool {
  claim result == (@turn == 137_508 or @turn == 222_492)

  @growth_angle() == golden_angle
}

// The side of `from` on which `to` lies, or none if they're in line with the center.
pub fn Head.side(self, from: Seed, to: Seed) -> Side? {
  spec clockwise = ((to - from) * @turn).floor_mod(360_000)
  claim (result == :right) == (0 < clockwise < 180_000)
  claim (result == :left) == (180_000 < clockwise)

  sweep = @sweep(from, to)
  if sweep == 0 or sweep == half_turn { return none }
  if sweep < half_turn { :right } else { :left }
}

// The distance between two seeds' centers, in thousandths of a unit.
pub fn Head.distance(self, from: Seed, to: Seed) -> u16 {
  third_side(from, to, shorter_way(@sweep(from, to)))
}

// How far clockwise one seed is from another.
fn Head.sweep(self, from: Seed, to: Seed) -> Angle {
  (@bearing(to) - @bearing(from) + full_turn) % full_turn
}

// This is the law of cosines, for a triangle with sides of √a and √b.
fn third_side(a: Seed, b: Seed, between: Angle) -> u16 {
  squared = F64(a + b) - 2.0 * F64(a * b).sqrt() * cosine(between)
  u16((1000.0 * squared.sqrt()).round().to_int_clamped(0, 65_535))
}

// The prover can't follow `cos`, so this spells out its range. A test shows that no angle leaves
// it.
fn cosine(angle: Angle) -> F64 {
  claim -1.0 <= result <= 1.0

  value = radians(angle).cos()
  if -1.0 <= value <= 1.0 { value } else { 1.0 }
}

fn reversed(angle: Angle) -> Angle { (full_turn - angle) % full_turn }

fn shorter_way(angle: Angle) -> Angle { min(angle, full_turn - angle) }

pub fn radians(angle: Angle) -> F64 { degrees(angle).to_radians() }

pub fn degrees(angle: Int) -> F64 { F64(angle) / F64(degree) }

pub proof fn rotating_keeps_pairs(head: Head, angle: Angle, from: Seed, to: Seed) {
  claim head.rotated(angle).distance(from, to) == head.distance(from, to)
  claim head.rotated(angle).side(from, to) == head.side(from, to)
}

pub proof fn mirroring_flips_pairs(head: Head, from: Seed, to: Seed) {
  claim head.mirrored().distance(from, to) == head.distance(from, to)
  claim (head.mirrored().side(from, to) == :left) == (head.side(from, to) == :right)
  claim (head.mirrored().side(from, to) == :right) == (head.side(from, to) == :left)
}

// This lets a search for close neighbors stop early.
pub proof fn far_out_is_far_away(head: Head, from: Seed, to: Seed) {
  require radius(to) > radius(from) + 1.5
  claim head.distance(from, to) >= 1500

  // The two are nearest when they're in line with the center.
  spec root = F64(from * to).sqrt()
  prove (root - radius(from) * radius(to)).abs() <= 1e-6
  prove F64(from + to) - 2.0 * root >= 2.2499
  turning_only_adds(F64(from + to), root, cosine(shorter_way(head.sweep(from, to))))
}

proof fn turning_only_adds(sum: F64, root: F64, cos: F64) {
  require 0.0 <= sum <= 2000.0, 0.0 <= root <= 1001.0, -1.0 <= cos <= 1.0
  require sum - 2.0 * root >= 2.2499
  claim 1499.9 <= 1000.0 * (sum - 2.0 * root * cos).sqrt() <= 65_000.0
}

pub proof fn radius_grows(inner: Seed, outer: Seed) {
  require inner <= outer
  claim radius(inner) <= radius(outer)
}

// This is why a pair of seeds only has to be measured from the inner one.
pub proof fn distance_is_mutual(head: Head, from: Seed, to: Seed) {
  claim head.distance(from, to) == head.distance(to, from)
}
