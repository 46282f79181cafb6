import site
import ./drawing/flower { Paints }
import ./screens/welcome { Welcome }

const config = site.Config { base: "./" }

view Page() {
  <div class="page dark">
    <Paints/>
    <header class="masthead">
      <h1>"Spirals in the Sunflower"</h1>
    </header>
    <main><Welcome/></main>
  </div>
}
