// The clock that moves a ride along. It waits behind a dialog, and while the tab is out of sight.
import tab
import ./ride
import ./tabs

// The tab that made the last move makes the next, so that two don't both choose for the rival.
// Another takes over only if the move is this late.
const head_start = 500ms

pub var is_paused = false

pub fn set_paused(is_paused: Bool) { @is_paused = is_paused }

// Gives the moment on the screen its whole length again.
pub fn start_over() { keep_moving.restart() }

task keep_moving {
  run while not @is_paused and tab.visible
  restart on ride.phase

  length = ride.phase.length else return
  await sleep(if ride.is_from_storage { length + head_start } else { length })
  ride.move_on()
}
