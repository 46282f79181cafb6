// The greenhouse's menu of the game's flowers.
import icons { Icon }
import widgets/floating
import widgets/menus
import ../rules/cuttings { Cutting }
import ../rules/game { Game }
import ./wording { letters }

pub view FromTheField(playing: Game, on.choose: Cutting) {
  live offered = cuttings.offered(playing)

  <menus.Menu disabled={@offered.is_empty()} placement={floating.Placement { align: :end }}>
    view label() { "From the field" <Icon name={icons.chevron_down}/> }
    <div class="cuttings" role="none">
      for cutting in @offered key name(cutting) {
        <menus.MenuItem style.grid-column="{column(cutting)}" on.click={on.choose(cutting)}>
          {name(cutting)}
        </menus.MenuItem>
      }
    </div>
  </menus.Menu>
}

// The flowers to count fill two columns, and each lineup has its own. One list of twenty wouldn't
// fit below its button on a phone, and would open over the flower.
fn column(cutting: Cutting) -> Int {
  match cutting {
    :counted(round, _) => if round <= 3 { 1 } else { 2 }
    :lined_up(round, _, _) => round - 4
  }
}

fn name(cutting: Cutting) -> Text {
  match cutting {
    :counted(round, _) => "Round {round}"
    :lined_up(round, place, _) => "{round}{letters[place]}"
  }
}
