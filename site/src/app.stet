import site
import widgets/toasts
import ./drawing/flower { Paints }
import ./play
import ./screens/counting { Counting }
import ./screens/garden { Garden }
import ./screens/progress { Progress }
import ./screens/spotting { Spotting }
import ./screens/welcome { Welcome }
import ./rules/game { Game }

const config = site.Config { base: "./" }

view Page() {
  <div class="page dark">
    <Paints/>
    <header class="masthead">
      <h1>"Spirals in the Sunflower"</h1>
      if play.current is some(playing) and playing.phase != :finished {
        <Progress playing={playing}/>
      }
    </header>
    <main>
      if play.current is some(playing) { <GameScreen playing={playing}/> } else { <Welcome/> }
    </main>
    <toasts.ToastList/>
  </div>
}

view GameScreen(playing: Game) {
  match playing.puzzle {
    _ if playing.phase == :finished => <Garden played={playing}/>
    :counting(marked) => <Counting key={playing.round} playing={playing} marked={marked}/>
    :spotting(lineup) => <Spotting key={playing.round} playing={playing} lineup={lineup}/>
  }
}
