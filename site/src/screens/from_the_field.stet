// The greenhouse's menu of the game's flowers.
import icons { Icon }
import widgets/floating
import widgets/menus
import ../rules/cuttings { Cutting }
import ../rules/game { Game }
import ./wording { letters }

pub view FromTheField(playing: Game, on.choose: Cutting) {
  live offered = cuttings.offered(playing)

  <menus.Menu
    id="from-the-field"
    disabled={@offered.is_empty()}
    placement={floating.Placement { align: :end }}
  >
    view label() { "From the field" <Icon name={icons.chevron_down}/> }
    <div class="cuttings" role="none" on.mount={scroll_back()}>
      for cutting in @offered key name(cutting) {
        <menus.MenuItem style.grid-column="{column(cutting)}" on.click={on.choose(cutting)}>
          {name(cutting)}
        </menus.MenuItem>
      }
    </div>
  </menus.Menu>
}

// The menu follows its button, which may have been scrolled under the flower. In a very short
// window, the button isn't on the page's first screenful.
fn scroll_back() {
  Window.scroll("html", 0, 0)
  Window.scroll_into_view("from-the-field")
}

// The flowers to count fill two columns, and each lineup has its own. One list of twenty wouldn't
// fit below its button on a phone, and would open over the flower.
fn column(cutting: Cutting) -> Int {
  match cutting {
    :counted(round, _) => if round <= 3 { 1 } else { 2 }
    :lined_up(round, _, _) => round - 4
  }
}

fn name(cutting: Cutting) -> Text {
  match cutting {
    :counted(round, _) => "Round {round}"
    :lined_up(round, place, _) => "{round}{letters[place]}"
  }
}
