// Measures a drawn flower against the head that it should show. Positions come from the ruler, so
// this shares no geometry with the code that draws.
import test_tabs { BrowserTab, css }
import ./rules/head { Head, Side }
import ./rules/puzzles { MarkedHead }
import ./rules/ruler

type Spot = (F64, F64)

// The disk has a radius of 1000, and reaches one unit past the last seed.
fn scale(head: Head) -> F64 { 1000.0 / (F64(head.seeds).sqrt() + 1.0) }

// Where each seed belongs in the picture, whose y runs down.
fn centers(head: Head) -> List<Spot> {
  List
    .filled_by(head.seeds, at => ruler.position(head, at + 1))
    .map(((x, y)) => (x * scale(head), -y * scale(head)))
}

fn apart(a: Spot, b: Spot) -> F64 { (a.0 - b.0).hypot(a.1 - b.1) }

fn attribute_of(tab: BrowserTab, selector: Str, name: Str) -> Text {
  tab.attribute(css(selector), name) else panic("{selector} has no {name}")
}

pub fn coordinates(path: Str) -> List<Int> {
  path[1..].replace(",", " ").split(' ').list().filter_map(word => word.to_int())
}

// The corners of each shape in a path.
fn shapes(tab: BrowserTab, selector: Str) -> List<List<Spot>> {
  attribute_of(tab, selector, "d")
    .split('Z')
    .list()
    .filter(shape => not shape.is_empty())
    .map(shape => coordinates(shape).chunks(2).map(pair => (F64(pair[0]), F64(pair[1]))))
}

// The number of separate shapes in a drawn path.
pub fn shapes_in(tab: BrowserTab, target: Str) -> Int {
  path = tab.attribute(target, "d") else panic("it's a path")
  path.bytes.count(byte => byte == 'M')
}

// The seeds whose outlines are in a path. No part of an outline is over 0.64 units from its seed.
pub fn outlined_seeds(tab: BrowserTab, selector: Str, head: Head) -> List<Int> {
  (seeds, reach) = (centers(head), 0.64 * scale(head) + 1.0)
  shapes(tab, selector).map(corners => {
    at = seeds.find_where(center => corners.all(corner => apart(corner, center) < reach))
    1 + (at else panic("an outline in {selector} isn't round any of the head's seeds"))
  })
}

// Each seed has one outline and one glint, and there are no others.
pub fn expect_seeds(tab: BrowserTab, within: Str, head: Head) {
  var outlined = List<Int>()
  for shade in 1..=tab.count(css("{within} .seeds path[fill]")) {
    outlined.append(outlined_seeds(tab, "{within} .seeds path:nth-child({shade})", head))
  }

  expect outlined.sorted() == List.filled_by(head.seeds, at => at + 1)
  glints = shapes(tab, "{within} .glints")
  expect glints.size == head.seeds
  for at, center in centers(head) { expect apart(glints[at][0], center) < 0.3 * scale(head) }
}

pub fn expect_ring(tab: BrowserTab, head: Head, ring: Int) {
  expect tab.is_visible(css(".ring"))
  for circle in [".ring", ".ring-shadow"] {
    radius = attribute_of(tab, circle, "r").to_float() else panic("it's a number")
    expect (10.0 * radius / scale(head)).is_near(F64(ring), 0.01)
  }
}

// The sketch is a spiral that starts at 64% of the ring's radius, and crosses it straight up.
pub fn expect_sketch(tab: BrowserTab, head: Head, ring: Int) {
  radius = F64(ring) / 10.0 * scale(head)
  for side in Side.all {
    stroke = shapes(tab, ".sketch.{side.name} path:first-child")[0]
    expect (apart(stroke[0], (0.0, 0.0)) / radius).is_near(0.64, 0.01)
    expect stroke.any(spot => apart(spot, (0.0, -radius)) < 0.1 * radius)
  }
}

// The arms of the family in focus are numbered from 1, clockwise along the ring from the top.
pub fn expect_numbers(tab: BrowserTab, marked: MarkedHead, arms: Int) {
  expect tab.texts(css(".arm-number")) == List.filled_by(arms, at => "{at + 1}")
  var last_bearing = -1.0
  for number in 1..=arms {
    moved = attribute_of(tab, ".arm-number:nth-child({arms + number})", "transform")
    [x, y] = moved["translate(".size..moved.size - 1].split(' ')
        .list()
        .filter_map(it => it.to_float()) else {
      panic("it's moved to a point")
    }

    expect (10.0 * x.hypot(y) / scale(marked.head)).is_near(F64(marked.ring), 1.0)
    bearing = x.atan2(-y).to_degrees().floor_mod(360.0)
    expect bearing > last_bearing
    last_bearing = bearing
  }
}

// Each arm joins seeds of its own family, and crosses the ring on its own side by a link that no
// other arm has.
pub fn expect_arms(tab: BrowserTab, marked: MarkedHead, side: Side, arms: Int) {
  expect tab.count(css(".family.{side.name} .arm")) == arms
  (head, gap) = (marked.head, marked.answer.toward(side))
  (places, last_inside) = (centers(head), marked.ring * marked.ring / 100)
  var crossings = Set<Int>()
  for arm in 1..=arms {
    line = shapes(tab, ".family.{side.name} .arm:nth-child({arm}) .arm-line")[0]
    seeds = line.map(spot => {
      1 + (places.find_where(it => apart(it, spot) < 1.0) else panic("an arm misses its seed"))
    })

    for at in 1..seeds.size { expect seeds[at] - seeds[at - 1] == gap }
    outside = seeds.first_where(seed => seed > last_inside) else panic("an arm stops short")
    expect seeds[0] <= last_inside and crossings.add(outside)
    expect ruler.is_clockwise(head, outside - gap, outside) == (side == :right)
  }
}

// Whether every step of a drawn path goes clockwise on the screen, where y runs down, or none if
// they differ. The path has to run outward.
pub fn runs_clockwise(tab: BrowserTab, target: Str) -> Bool? {
  path = tab.attribute(target, "d") else panic("it's a path")
  numbers = coordinates(path)
  var turns = Set<Bool>()
  for at in 0..numbers.size - 2 by 2 {
    (x, y, next_x, next_y) = (numbers[at], numbers[at + 1], numbers[at + 2], numbers[at + 3])
    expect next_x * next_x + next_y * next_y > x * x + y * y
    _ = turns.add(x * next_y - y * next_x > 0)
  }

  if turns.size == 1 { turns.has(true) } else { none }
}
