// Points in a flower's picture, whose center is at (0, 0) and whose y runs down.
import ../rules/head { Head, Seed, radians, radius }

// Every head is scaled to fill a disk of this radius, which is large enough for whole coordinates.
pub const disk_radius = 1000.0

pub data Point { x: F64, y: F64 }

// The bearing is in radians, clockwise from straight up.
pub fn polar(distance: F64, bearing: F64) -> Point {
  Point { x: distance * bearing.sin(), y: -distance * bearing.cos() }
}

pub fn Point.plus(self, other: Point) -> Point { Point { x: @x + other.x, y: @y + other.y } }

pub fn Point.minus(self, other: Point) -> Point { Point { x: @x - other.x, y: @y - other.y } }

pub fn Point.times(self, factor: F64) -> Point { Point { x: @x * factor, y: @y * factor } }

pub fn Point.dot(self, other: Point) -> F64 { @x * other.x + @y * other.y }

pub fn Point.length(self) -> F64 { @dot(self).sqrt() }

// The length in the picture of one of the head's units.
pub fn unit(head: Head) -> F64 { disk_radius / (radius(head.seeds) + 1.0) }

pub fn place(head: Head, seed: Seed) -> Point {
  polar(radius(seed) * unit(head), radians(head.bearing(seed)))
}

// The data of an SVG path that joins these points with straight lines.
pub fn path_through(points: [Point]) -> Text {
  "M" + points.map(point => "{whole(point.x)},{whole(point.y)}").join(" ")
}

fn whole(coordinate: F64) -> Int { coordinate.round().to_int_clamped() }

test "seeds are laid out clockwise from the top" {
  head = Head { turn: 45_000, seeds: 16, rotation: 45_000 }
  expect path_through([place(head, 1), place(head, 4)]) == "M200,0 -283,283"
}
