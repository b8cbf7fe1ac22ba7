// The last screen, where a folded drawing opens on the summit market.
import ../art/mural { Finisher, Mural }
import ../people { Person, person_of }
import ../ride
import ../rules/game { Game, Side }
import ../story
import ./logbook { Logbook }

const time_to_unfold = 2200ms

// After a draw, both riders wave.
fn finisher(game: Game, side: Side, person: Person) -> Finisher {
  Finisher {
    person,
    load: game.rider(side).load(),
    kilos: game.market_kilos(side),
    is_winner: game.winner() != side.other(),
  }
}

pub view Summit(game: Game) {
  live verdict = story.verdict(game, ride.rival_name)
  var is_open = false

  task unfold {
    await sleep(time_to_unfold)
    @is_open = true
  }

  <div class="poster drawing">
    <Mural
      you={finisher(game, :you, :esperance)}
      rival={finisher(game, :rival, person_of(ride.rival))}
    />
    <div class="verdict" style.animation-delay="{time_to_unfold.ms()}ms">
      <h2 tabindex="-1" autofocus>{@verdict.headline}</h2>
      <p>{@verdict.detail}</p>
      // A button behind the folded paper would be pressed unseen.
      if @is_open {
        <button class="big primary" on.click={ride.start(ride.rival)}>"Ride again"</button>
        <button class="big" on.click={Window.scroll_to("logbook")}>"See the takings"</button>
      }
    </div>
    <div class="flap left" aria-hidden="true">"Above the"</div>
    <div class="flap right" aria-hidden="true">"clouds…"</div>
  </div>
  <Logbook game={game} rival={ride.rival_name}/>
}
