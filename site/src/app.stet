import site
import ./drawing/flower { Flower, Paints, Seeds }
import ./drawing/seed_shapes
import ./rules/head { Head, golden_angle }

const config = site.Config { base: "./" }

view Page() {
  head = Head { turn: golden_angle, seeds: 300 }

  <Paints/>
  <main class="scene">
    <Flower head={head} label="A sunflower">
      <Seeds head={head} outlines={seed_shapes.outlines(head)}/>
    </Flower>
    <h1>"Spirals in the Sunflower"</h1>
  </main>
}
