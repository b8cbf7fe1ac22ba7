// The screen that a ride is played on.
import ../ride
import ../story
import ./forecast { Forecast }
import ./hand { Hand, Wraps }
import ./road_cards { RoadCards }
import ./scene { Scene }

pub view Table() {
  live caption =
    story.caption(ride.phase, ride.sight, ride.falter, ride.rival_name, ride.is_rival_wary)

  <div class="spread">
    <div class="hill">
      <Scene/>
      <RoadCards/>
    </div>
    <div class="play" tabindex="-1">
      <div class="caption" role="status">
        <h2>{@caption.headline}</h2>
        <p>{@caption.detail}</p>
      </div>
      if ride.sight.has_wagers {
        // On an upright phone, table.css lays this on the picture.
        <div class="calling">
          if ride.can_call {
            <button class="big call" on.click={ride.call()}>"Call the bluff"</button>
          }
        </div>
      }
      <Hand/>
      <Forecast/>
      if ride.phase == :pushing {
        <button class="big primary" autofocus on.click={ride.ride_on()}>"Ride on"</button>
      } else {
        <Wraps/>
      }
    </div>
  </div>
}
