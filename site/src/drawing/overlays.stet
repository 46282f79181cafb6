// What's drawn over a flower's seeds.
import ../rules/head { Head, Side }
import ../rules/packing
import ../rules/puzzles { MarkedHead }
import ../rules/rings { Ring }
import ./arms { Arm }
import ./lighting { Lighting }
import ./points { disk_radius, path_through, place, unit }
import ./seed_shapes

pub view MarkedRing(head: Head, ring: Ring) {
  radius = rings.radius(ring) * unit(head)

  <circle class="ring-shadow" r={radius}/>
  <circle class="ring" r={radius}/>
}

pub view Spirals(marked: MarkedHead, outlines: List<Text>, lit: Lighting) {
  <circle class="shade" r={disk_radius}/>
  if lit.focus is not none { <MarkedRing head={marked.head} ring={marked.ring}/> }
  for side in Side.all if lit.focus is none or lit.focus == side {
    <Family
      marked={marked}
      outlines={outlines}
      side={side}
      shown={lit.toward(side)}
      is_filled={lit.focus == side}
    />
  }

  // The ring goes under the arms' numbers, but would be lost under a net of lines.
  if lit.focus is none { <MarkedRing head={marked.head} ring={marked.ring}/> }
}

// One arm of each family, to show a beginner what to look for.
pub view SampleArms(marked: MarkedHead) {
  for side in Side.all {
    <Family marked={marked} outlines={[]} side={side} shown={1} is_filled={false}/>
  }
}

view Family(marked: MarkedHead, outlines: List<Text>, side: Side, shown: Size, is_filled: Bool) {
  live family = arms.toward(marked, side)

  <g class="family {side.name}" class.filled={is_filled}>
    for at, arm in @family if at < shown key at {
      // Shades alternate, and the last has its own so that an odd count doesn't put two alike
      // together.
      <g class="arm" class.pale={at % 2 == 1} class.last={at == @family.size - 1 and at % 2 == 0}>
        if is_filled {
          <path
            class="arm-seeds"
            d={arm.seeds.map(seed => outlines[seed - 1]).join("")}
            stroke-width={seed_shapes.stroke_width(marked.head)}
          />
        }
        <path
          class="arm-line"
          pathLength="1"
          d={path_through(arm.seeds.map(seed => place(marked.head, seed)))}
          stroke-width={(if is_filled { 0.16 } else { 0.3 }) * unit(marked.head)}
        />
      </g>
    }
    for at, arm in @family if is_filled and at < shown key at {
      <ArmNumber arm={arm} number={at + 1} size={min(0.85 * unit(marked.head), 58.0)}/>
    }
  </g>
}

view ArmNumber(arm: Arm, number: Size, size: F64) {
  <g class="arm-number" transform="translate({arm.crossing.x} {arm.crossing.y})">
    <circle r={size}/>
    <text font-size={1.2 * size} dy="0.35em">"{number}"</text>
  </g>
}

pub view SqueezedSeeds(head: Head, outlines: List<Text>) {
  <path
    class="squeezed"
    d={squeezed_outlines(head, outlines)}
    stroke-width={seed_shapes.stroke_width(head)}
  />
}

fn squeezed_outlines(head: Head, outlines: [Text]) -> Text {
  var path = ""
  for at, is_squeezed in packing.squeezed_seeds(head) {
    if is_squeezed { path.add(outlines[at]) }
  }

  path
}
