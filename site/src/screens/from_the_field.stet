// The greenhouse's menu of the game's flowers.
import icons { Icon }
import widgets/menus
import ../rules/cuttings { Cutting }
import ../rules/game { Game }
import ./wording { letters }

pub view FromTheField(playing: Game, on.choose: Cutting) {
  live offered = cuttings.offered(playing)

  <menus.Menu disabled={@offered.is_empty()}>
    view label() { "From the field" <Icon name={icons.chevron_down}/> }
    for cutting in @offered key name(cutting) {
      <menus.MenuItem on.click={on.choose(cutting)}>{name(cutting)}</menus.MenuItem>
    }
  </menus.Menu>
}

fn name(cutting: Cutting) -> Text {
  match cutting {
    :counted(round, _) => "Round {round}"
    :lined_up(round, place, _) => "{round}{letters[place]}"
  }
}
