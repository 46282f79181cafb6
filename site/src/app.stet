import site
import ./drawing/flower { Paints }
import ./play
import ./screens/counting { Counting }
import ./screens/welcome { Welcome }

const config = site.Config { base: "./" }

view Page() {
  <div class="page dark">
    <Paints/>
    <header class="masthead">
      <h1>"Spirals in the Sunflower"</h1>
    </header>
    <main><GameScreen/></main>
  </div>
}

view GameScreen() {
  match play.current {
    none => <Welcome/>
    some(playing) => if playing.puzzle is :counting(marked) {
      <Counting key={playing.round} playing={playing} marked={marked}/>
    }
  }
}
