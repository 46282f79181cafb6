import site
import widgets/tabs
import widgets/toasts
import ./drawing/flower { Paints }
import ./play
import ./screens/counting { Counting }
import ./screens/garden { Garden }
import ./screens/greenhouse { Greenhouse }
import ./screens/progress { Progress }
import ./screens/spotting { Spotting }
import ./screens/welcome { Welcome }
import ./rules/game { Game }
import ./sharing { BrowserClipboard, Sharing }

with Sharing = BrowserClipboard {}

const config = site.Config { base: "./" }

table Place  | label: Str {
  field      | "Field"
  greenhouse | "Greenhouse"
}

view Page() {
  var place = Place.field

  <div class="page dark">
    <Paints/>
    <header id="masthead" class="masthead">
      <h1>"Spirals in the Sunflower"</h1>
      if @place == :field and play.current is some(playing) and playing.phase != :finished {
        <Progress playing={playing}/>
      }
      <tabs.Tabs
        id="places"
        aria-label="Places"
        items={Place.all}
        selected={@place}
        on.select={@place = value}
      >
        view label(tab) { {tab.label} }
      </tabs.Tabs>
    </header>
    <main>
      <tabs.Panel id="places">
        match (@place, play.current) {
          (:greenhouse, _) => <Greenhouse playing={play.current}/>
          (:field, none) => <Welcome/>
          (:field, some(playing)) => <GameScreen playing={playing}/>
        }
      </tabs.Panel>
    </main>
    <toasts.ToastList/>
  </div>
}

view GameScreen(playing: Game) {
  live round = playing.round

  // On a small screen, the button that starts a round is a long way below its flower.
  task show_flower {
    restart on @round

    Window.scroll_into_view("masthead")
  }

  match playing.puzzle {
    _ if playing.phase == :finished => <Garden played={playing}/>
    :counting(marked) => <Counting key={playing.round} playing={playing} marked={marked}/>
    :spotting(lineup) => <Spotting key={playing.round} playing={playing} lineup={lineup}/>
  }
}
