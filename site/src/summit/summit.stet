// The last screen: the summit market.
import ../ride
import ../rules/game { Game }
import ../story

pub view Summit(game: Game) {
  live verdict = story.verdict(game, ride.rival_name)

  <h2>{@verdict.headline}</h2>
  <p>{@verdict.detail}</p>
  <button class="big primary" on.click={ride.start(ride.rival)}>"Ride again"</button>
}
