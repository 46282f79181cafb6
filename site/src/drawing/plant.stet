// A whole sunflower, whose height shows a round's points.
import ../rules/head { Head, golden_angle }
import ../rules/score { Points }
import ./flower { Petals }
import ./points { path_through, place }

const miniature = Head { turn: golden_angle, seeds: 70 }

const seed_dots: Text =
  List.filled_by(miniature.seeds, at => path_through([place(miniature, at + 1)]) + "Z").join("")

pub view Plant(won: Points) {
  height = 30 + 2 * won

  <svg class="plant" viewBox="-50 -285 100 285" aria-hidden="true">
    <path class="stem" d="M0,0Q8,{-height / 2} 0,{-height}"/>
    for at in 0..max((height - 30) / 36, 2) {
      <path
        class="leaf"
        d="M0,0Q8,-24 38,-16Q24,8 0,0Z"
        transform="translate(2 {-20 - at * min(height / 6, 34)}) scale({if at % 2 == 0 { 1 } else { -1 }} 1)"
      />
    }
    if won > 0 {
      <g class="bloom" transform="translate(0 {-height}) scale({0.018 + 0.00018 * F64(won)})">
        <Petals/>
        <circle r="980"/>
        <path d={seed_dots}/>
      </g>
    }
  </svg>
}
