// A sunflower, in SVG.
import random
import ../rules/head { Head, degrees }
import ./points { disk_radius, path_through, place, unit, Point }
import ./seed_shapes

const petals_in_a_row = 24

// From the young seeds in the middle to the ripe ones at the rim.
const shades: List<Literal> = [
  "#9aa346", "#99933d", "#987f35", "#9a6f2f", "#a26c2c", "#ad722b", "#ba7c2b", "#c9892c",
]

// The paints that all flowers share. The page draws this once.
pub view Paints() {
  <svg class="paints" aria-hidden="true">
    <defs>
      <linearGradient id="front-petal" x1="0" y1="1" x2="0" y2="0">
        <stop offset="0.1" stop-color="#d9770b"/>
        <stop offset="0.45" stop-color="#fbbf24"/>
        <stop offset="1" stop-color="#ffe273"/>
      </linearGradient>
      <linearGradient id="back-petal" x1="0" y1="1" x2="0" y2="0">
        <stop offset="0.25" stop-color="#8f4a08"/>
        <stop offset="1" stop-color="#f0a818"/>
      </linearGradient>
      <linearGradient id="bract" x1="0" y1="1" x2="0.3" y2="0">
        <stop offset="0" stop-color="#14291b"/>
        <stop offset="0.7" stop-color="#24482a"/>
        <stop offset="1" stop-color="#467436"/>
      </linearGradient>
    </defs>
  </svg>
}

// The petals and the bare disk. The children are drawn on the disk.
pub view Flower(head: Head, label: Str, children: view(), ...svg) {
  <svg class="flower" viewBox="-1420 -1420 2840 2840" role="img" aria-label={label} ...>
    <g transform="rotate({degrees(head.rotation)})"><Petals/></g>
    <circle class="disk" r={disk_radius + 15.0}/>
    children()
  </svg>
}

pub view Petals() {
  <g class="back-petals">
    for at in 0..petals_in_a_row { <Petal position={F64(at) + 0.5}/> }
  </g>
  <g class="front-petals">
    for at in 0..petals_in_a_row { <Petal position={F64(at)}/> }
  </g>
}

view Petal(position: F64) {
  // The sines stand in for chance, so that no two petals are quite alike.
  bearing = position * 360.0 / F64(petals_in_a_row)
  tilt = 5.0 * (position * 12.9).sin()
  length = 0.94 + 0.06 * (position * 7.7).sin()

  <g transform="rotate({bearing}) translate(0 -950) rotate({tilt}) scale(1 {length})">
    <path d="M-75,0C-165,-150 -105,-340 0,-460C115,-330 160,-150 75,0Z"/>
    <path class="veins" d="M-30,-40Q-52,-200 -14,-350M30,-40Q52,-190 18,-320"/>
  </g>
}

// Seeds of one shade share a path, so that a large head is still only a few elements.
pub view Seeds(head: Head, outlines: List<Text>) {
  <g class="seeds" stroke-width={seed_shapes.stroke_width(head)}>
    for at, path in by_shade(outlines) key at {
      <path d={path} fill={shades[at]} stroke={shades[at]}/>
    }
    <path class="glints" d={glints(head)} stroke-width={0.55 * unit(head)}/>
  </g>
}

// The shades blend at random, since any pattern in them would suggest spirals that aren't there.
fn by_shade(outlines: [Text]) -> List<Text> {
  var paths = List.filled(shades.size, Text()), rng = random.new(1)
  for at, outline in outlines {
    ripeness = (F64(at) / F64(outlines.size)).sqrt()
    shade = ripeness * F64(shades.size) + 1.6 * (rng.float() - 0.7)
    paths[shade.to_int_clamped(0, shades.size - 1)].add(outline)
  }

  paths
}

// A dot of light on the upper left of each seed.
fn glints(head: Head) -> Text {
  offset = Point { x: -0.16, y: -0.2 }.times(unit(head))
  List.filled_by(head.seeds, at => path_through([place(head, at + 1).plus(offset)]) + "Z").join("")
}
