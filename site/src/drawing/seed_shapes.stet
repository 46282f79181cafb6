// The outlines of seeds. Each swells until it meets its neighbors, as in a real head.
import math { tau }
import ../rules/head { Head }
import ./points { Point, path_through, place, polar, unit }

// These are in the head's units. An outline is drawn with a thick, round stroke, which softens its
// corners, so it's cut that much smaller.
const rounding = 0.42
const largest_radius = 1.06
const half_gap = 0.085

const corners = 14

pub fn stroke_width(head: Head) -> F64 { 2.0 * rounding * unit(head) }

// The data of a closed SVG path for each seed, in order.
pub fn outlines(head: Head) -> List<Text> {
  scale = unit(head)
  centers = List.filled_by(head.seeds, at => place(head, at + 1).times(1.0 / scale))
  plump =
    List.filled_by(corners, at => polar(largest_radius - rounding, tau * F64(at) / F64(corners)))
  var shapes = List.filled(head.seeds, plump)
  for at, center in centers {
    too_far_out = center.length() + 2.0 * (largest_radius + half_gap)
    for other in at + 1..centers.size {
      if centers[other].length() > too_far_out { break }
      step = centers[other].minus(center)
      if step.length() > 2.0 * (largest_radius + half_gap) { continue }
      shapes[at] = make_room(shapes[at], step)
      shapes[other] = make_room(shapes[other], step.times(-1.0))
    }
  }

  List.filled_by(
    head.seeds,
    at => path_through(shapes[at].map(corner => corner.plus(centers[at]).times(scale))) + "Z",
  )
}

// Cuts off the part of a shape round (0, 0) that's too near a neighbor.
fn make_room(shape: [Point], neighbor: Point) -> List<Point> {
  direction = neighbor.times(1.0 / neighbor.length())
  limit = max(neighbor.length() / 2.0 - rounding - half_gap, 0.02)
  var kept = List<Point>()
  for at, corner in shape {
    next = shape[(at + 1) % shape.size]
    (room, next_room) = (limit - corner.dot(direction), limit - next.dot(direction))
    if room >= 0.0 { kept.push(corner) }
    if (room >= 0.0) != (next_room >= 0.0) {
      kept.push(corner.plus(next.minus(corner).times(room / (room - next_room))))
    }
  }

  kept
}

test "a shape is cut short of halfway to its neighbor" {
  triangle = [Point { x: 0.0, y: -100.0 }, Point { x: 100.0, y: 0.0 }, Point { x: 0.0, y: 100.0 }]
  expect path_through(make_room(triangle, Point { x: 81.0, y: 0.0 }))
    == "M0,-100 40,-60 40,60 0,100"
}

test "every seed has an outline, even when all are on one spoke" {
  drawn = outlines(Head { turn: each(0, 137_508), seeds: 60 })
  expect drawn.size == 60 and drawn.all(outline => outline.split(' ').list().size >= 3)
}
