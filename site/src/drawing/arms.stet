// Follows the arms of one family of spirals through a head.
import math { tau }
import ../rules/head { Head, Seed, Side, radius }
import ../rules/puzzles { MarkedHead }
import ../rules/rings { Ring }
import ./points { Point, place }

// An arm ends where its seeds are this many thousandths of a unit apart, and no longer read as a
// row. That comes sooner toward the center, where the arms close in on each other.
const longest_inner_step = 2600
const longest_outer_step = 3200

// The seeds are in order from the center outward.
pub data Arm { seeds: List<Seed>, crossing: Point }

// The arms that curve to one side, in the order that they cross the ring, clockwise from the top.
pub fn toward(marked: MarkedHead, side: Side) -> List<Arm> {
  claim result.size == marked.answer.toward(side)

  gap = marked.answer.toward(side)
  first_outside = rings.seeds_on(marked.ring).1 + 1
  var arms = List.filled_by(gap, at => follow(marked.head, marked.ring, gap, first_outside + at))
  arms.sort_by(arm => arm.crossing.x.atan2(-arm.crossing.y).floor_mod(tau))
  arms
}

// Follows an arm both ways from its first seed outside the ring.
fn follow(head: Head, ring: Ring, gap: Seed, outside: Seed) -> Arm {
  inside = outside - gap
  var first = inside, last = outside
  while first > gap and head.distance(first - gap, first) <= longest_inner_step { first -= gap }
  while last + gap <= head.seeds and head.distance(last, last + gap) <= longest_outer_step {
    last += gap
  }

  Arm {
    seeds: List.filled_by((last - first) / gap + 1, at => first + at * gap),
    crossing: crossing(head, ring, inside, outside),
  }
}

fn crossing(head: Head, ring: Ring, inside: Seed, outside: Seed) -> Point {
  share = (rings.radius(ring) - radius(inside)) / (radius(outside) - radius(inside))
  place(head, inside).times(1.0 - share).plus(place(head, outside).times(share))
}
