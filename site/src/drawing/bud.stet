// The green cover that folds over a flower's seeds, and the player's sketch on top of it.
import math { tau }
import ../rules/head { Head, Side }
import ../rules/rings { Ring }
import ../rules/spirals { Counts }
import ./points { disk_radius, path_through, polar, unit }

const bracts = 16

// The children are hidden for as long as the bud is shut.
pub view Bud(is_shut: Bool, children: view()) {
  <g class="bud" class.shut={is_shut}>
    <g class="contents">children()</g>
    <circle class="lining" r={disk_radius + 10.0}/>
    for at in 0..bracts {
      <g transform="rotate({F64(at) * 360.0 / F64(bracts)}) translate(0 -985)">
        <path
          class="bract"
          d="M-215,0A1008,1008 0 0 1 215,0C290,330 130,720 0,990C-70,720 -215,330 -215,0Z"
        />
      </g>
    }
  </g>
}

// Shows how a guess would look, to be compared with the memory of the flower.
pub view Sketch(head: Head, ring: Ring, guess: Counts) {
  radius = rings.radius(ring) * unit(head)

  for side in Side.all {
    arms = guess.toward(side)
    <g class="sketch {side.name}">
      for at in 0..arms {
        <path d={stroke(radius, tau * F64(at) / F64(arms), twist(guess, side))}/>
      }
    </g>
  }
}

// The two families cross at right angles, which makes the one with fewer arms wind more tightly.
fn twist(guess: Counts, side: Side) -> F64 {
  ratio = (F64(guess.left) / F64(guess.right)).clamp(0.5, 2.0)
  match side {
    :left => -1.0 / ratio
    :right => ratio
  }
}

// A piece of a logarithmic spiral, which crosses the ring at a bearing and ends near the rim.
fn stroke(radius: F64, bearing: F64, slope: F64) -> Text {
  (start, end) = (-0.45, (0.94 * disk_radius / radius).ln())
  growths = List.filled_by(17, at => start + (end - start) * F64(at) / 16.0)
  path_through(growths.map(growth => polar(radius * growth.exp(), bearing + slope * growth)))
}
