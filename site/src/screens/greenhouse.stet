// A place to grow a head at any angle, and see what its spirals do.
import widgets/toasts
import ../drawing/flower { Flower, Seeds }
import ../drawing/lighting
import ../drawing/overlays { MarkedRing, Spirals, SqueezedSeeds }
import ../drawing/seed_shapes
import ../rules/cuttings { Cutting }
import ../rules/game { Game }
import ../rules/head { Angle, Side, degree, golden_angle, most_seeds }
import ../rules/rings
import ../specimen
import ./dial { Dial }
import ./from_the_field { FromTheField }
import ./tally { Tally }
import ./wording { in_degrees }

table Variety | label: Str  | angle: Angle {
  golden      | "Golden"    | golden_angle
  near_miss   | "Near miss" | 137_300
  lucas       | "Lucas"     | 99_502
  spokes      | "Spokes"    | 135_000
}

table Lens | label: Str | focus: Side? {
  seeds    | "Seeds"    | none
  left     | "Left"     | :left
  both     | "Both"     | none
  right    | "Right"    | :right
  squeezed | "Squeezed" | none
}

var lens = Lens.both

pub view Greenhouse(playing: Game?) {
  <div class="scene">
    <div class="specimen"><Specimen/></div>
    <div class="panel">
      <div class="row heading">
        <h2>"Grow your own"</h2>
        if playing is some(game) { <FromTheField playing={game} on.choose={grow(value)}/> }
      </div>
      <Varieties/>
      <Dials/>
      <Reading/>
      <div class="segmented" role="group" aria-label="What to show">
        for choice in Lens.all {
          <button aria-pressed={@lens == choice} on.click={@lens = choice}>{choice.label}</button>
        }
      </div>
      <div class="buttons">
        <button on.click={specimen.rotate()}>"Rotate"</button>
        <button aria-pressed={specimen.is_mirrored} on.click={specimen.mirror()}>"Mirror"</button>
        <button on.click={find_ring()}>"Next clear ring"</button>
      </div>
    </div>
  </div>
}

fn grow(cutting: Cutting) {
  specimen.grow(cutting)
  @lens = match cutting {
    :counted(_, _) => :both
    :lined_up(_, _, _) => :squeezed
  }
}

fn find_ring() {
  if not specimen.next_clear_ring() {
    toasts.show("This head has no clear ring. Try another angle.")
  }
}

view Specimen() {
  live outlines = seed_shapes.outlines(specimen.grown)

  <Flower head={specimen.grown} label="Your sunflower">
    <Seeds head={specimen.grown} outlines={@outlines}/>
    if @lens == :squeezed {
      <SqueezedSeeds head={specimen.grown} outlines={@outlines}/>
    }
    if @lens is :left | :both | :right and specimen.marked is some(marked) {
      <Spirals
        marked={marked}
        outlines={@outlines}
        lit={lighting.complete(marked.answer, @lens.focus)}
      />
    } else {
      <MarkedRing head={specimen.grown} ring={specimen.ring}/>
    }
  </Flower>
}

view Varieties() {
  <div class="segmented" role="group" aria-label="Varieties">
    for variety in Variety.all {
      <button
        aria-pressed={specimen.grown.growth_angle() == variety.angle}
        on.click={specimen.set_growth_angle(variety.angle)}
      >
        {variety.label}
      </button>
    }
  </div>
}

view Dials() {
  angle = specimen.grown.growth_angle()
  (whole, fraction) = (angle / degree, angle % degree)

  <Dial
    label="Whole degrees"
    number={whole}
    low={20}
    high={179}
    on.set={specimen.set_growth_angle(value * degree + fraction)}
  >
    "Turn between seeds" <strong class="angle">{in_degrees(angle)}</strong>
  </Dial>
  <Dial
    label="Thousandths of a degree"
    number={fraction}
    low={0}
    high={degree - 1}
    nudge={10}
    on.set={specimen.set_growth_angle(whole * degree + value)}
  >
    "Fine tuning" <span class="muted">"{whole}° to {whole + 1}°"</span>
  </Dial>
  <Dial
    label="Number of seeds"
    number={specimen.grown.seeds}
    low={50}
    high={most_seeds}
    nudge={25}
    on.set={specimen.set_seeds(value)}
  >
    "Number of seeds" <strong>"{specimen.grown.seeds}"</strong>
  </Dial>
  <Dial
    label="Size of the ring"
    number={specimen.ring}
    low={rings.innermost}
    high={specimen.widest_ring}
    nudge={5}
    on.set={specimen.set_ring(value)}
  >
    "Size of the ring"
    <strong class="ring-size">"{rings.radius(specimen.ring).to_fixed(1)} units"</strong>
  </Dial>
}

view Reading() {
  <div class="reading" role="status">
    if specimen.marked is some(marked) {
      <Tally lit={lighting.complete(marked.answer, none)}/>
    } else {
      <p>
        <strong>"No clear count here."</strong>
        " At this ring, no two families of spirals stand out from the rest, one each way."
      </p>
    }
  </div>
}
