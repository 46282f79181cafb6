// A round in which the player picks out the head that grew at the golden angle.
import icons { Icon }
import widgets/dialog
import ../drawing/flower { Flower, Seeds }
import ../drawing/overlays { SqueezedSeeds }
import ../drawing/seed_shapes
import ../play
import ../rules/deal { rounds }
import ../rules/game { Game }
import ../rules/head { Head }
import ../rules/packing
import ../rules/puzzles { Lineup }
import ./wording { in_degrees, in_points, letters }

pub view Spotting(playing: Game, lineup: Lineup) {
  var enlarged: Size? = none
  choice: Size? = if playing.outcome() is some(:spotted(_, chosen)) { chosen } else { none }

  <div class="spotting">
    <div class="panel">
      if choice is some(chosen) {
        <Explanation chosen={lineup.heads[chosen]}/>
      } else {
        <Question/>
      }
    </div>
    <div class="lineup" style.--heads="{lineup.heads.size}">
      for at, head in lineup.heads key at {
        <Suspect
          head={head}
          letter={letters[at]}
          is_revealed={choice is not none}
          is_chosen={choice == at}
          on.choose={play.choose(at)}
          on.enlarge={@enlarged = at}
        />
      }
    </div>
    if @enlarged is some(at) {
      <Enlarged
        head={lineup.heads[at]}
        letter={letters[at]}
        is_revealed={choice is not none}
        on.close={@enlarged = none}
      />
    }
    if playing.outcome() is some(outcome) {
      <div class="panel onward">
        <p class="points"><strong>{in_points(outcome.points())}</strong></p>
        <button class="primary" autofocus on.click={play.advance()}>
          if playing.round == rounds { "See your garden" } else { "Next round" }
        </button>
      </div>
    }
  </div>
}

view Question() {
  <h2 tabindex="-1" autofocus>"Which one grew at the golden angle?"</h2>
  <p>
    "A turn of about 137.5° packs the seeds evenly from center to rim. A slightly wrong one crowds them into rows, with gaps between."
  </p>
}

view Explanation(chosen: Head) {
  <h2 role="alert">
    if chosen.is_golden() {
      "That’s the golden one!"
    } else {
      "That one was {in_degrees(chosen.error(), places: 2)} off"
    }
  </h2>
  <p>"The red seeds are squeezed against a neighbor. At the golden angle, none ever is."</p>
}

view Suspect(head: Head, letter: Str, is_revealed: Bool, is_chosen: Bool, on.choose, on.enlarge) {
  <div class="suspect" class.golden={is_revealed and head.is_golden()} class.chosen={is_chosen}>
    <button
      class="plain pick"
      aria-label="Flower {letter}"
      disabled={is_revealed}
      on.click={on.choose()}
    >
      <Portrait head={head} is_revealed={is_revealed}/>
    </button>
    <div class="tag">
      <p class="name">
        {letter} if is_chosen { " · your pick" }
      </p>
      <button class="icon ghost" aria-label="Enlarge {letter}" on.click={on.enlarge()}>
        <Icon name={icons.zoom_in}/>
      </button>
    </div>
    if is_revealed { <Findings head={head}/> }
  </div>
}

view Enlarged(head: Head, letter: Str, is_revealed: Bool, on.close) {
  <dialog.Dialog class="enlarged" aria-label="Flower {letter}, enlarged" on.close={on.close()}>
    <div class="close-up" class.golden={is_revealed and head.is_golden()}>
      // In a small window, a focus on the button would scroll the flower away.
      <div class="portrait" tabindex="-1" autofocus>
        <Portrait head={head} is_revealed={is_revealed}/>
      </div>
      <div class="panel">
        <h2>"Flower {letter}"</h2>
        if is_revealed { <Findings head={head}/> }
        <button on.click={on.close()}>"Put it back"</button>
      </div>
    </div>
  </dialog.Dialog>
}

view Portrait(head: Head, is_revealed: Bool) {
  live outlines = seed_shapes.outlines(head)

  <Flower head={head} label="A sunflower">
    <Seeds head={head} outlines={@outlines}/>
    if is_revealed { <SqueezedSeeds head={head} outlines={@outlines}/> }
  </Flower>
}

view Findings(head: Head) {
  <p class="angle">
    {in_degrees(head.growth_angle(), places: 2)} if head.is_golden() { " golden" }
  </p>
  <p class="crowding">"{packing.squeezed_count(head)} of {head.seeds} squeezed"</p>
}
