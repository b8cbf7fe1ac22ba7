// Settles what this tab has with what others have saved, since the browser keeps just one ride.
// Every move begins with `catch_up`, and ends with `save`.
import storage
import tab
import ./clock
import ./memories
import ./record
import ./ride
import ./saved_ride { Ride, Stored }

// How this tab stands to what's in storage.
type Standing =
  // Nothing has been saved since this tab last read or wrote.
  | in_step
  // Full storage refused this tab's ride, and no other tab has saved or ended that ride since.
  | alone
  // A browser has no lock on its storage, so a slow tab's save has landed on top of a later one.
  | ahead
  // There's a ride to go on with, or the end of the one that this tab is showing.
  | behind(Ride)
  // What's there is missing, can't be read, has been counted, or is another ride's end.
  | no_ride

fn standing(stored: Stored) -> Standing {
  if ride.phase.is_under_way() and saved_ride.is_unsaved {
    if unfinished_id(stored) != ride.id and not record.has_counted(ride.id) { return :alone }
  }

  if not saved_ride.is_news(stored) { return :in_step }
  saved = stored.ride() else return :no_ride
  is_on_screen = ride.phase != :title and saved.id == ride.id
  if is_on_screen and not saved.phase.is_under_way() { return :behind(saved) }
  if is_on_screen and saved.diary.moves.size < ride.moves_made { return :ahead }
  if is_unfinished(saved) { :behind(saved) } else { :no_ride }
}

// An older copy of a ride can be back in storage after it has been counted.
fn is_unfinished(saved: Ride) -> Bool {
  saved.phase.is_under_way() and not record.has_counted(saved.id)
}

fn unfinished_id(stored: Stored) -> Text? {
  saved = try stored.ride()
  if is_unfinished(saved) { saved.id } else { none }
}

// Brings this tab and storage into agreement. It returns true if the screen had to give way, and
// then a move that was chosen there mustn't be made. A frozen tab hears of no saves, which is why
// every move does this first.
pub fn catch_up() -> Bool {
  stored = saved_ride.look()
  match standing(stored) {
    :in_step | :alone => return false
    :ahead => {
      take_in(stored)
      ride.save_again()
      return false
    }
    :behind(saved) => {
      take_in(stored)
      ride.take_up(saved)
    }
    :no_ride => {
      take_in(stored)
      ride.put_away()
    }
  }

  clock.start_over()
  true
}

// A memory changes only with a ride, and can change the rival's next move, so it's read along with
// the ride. The record isn't, since that means reading every result.
fn take_in(stored: Stored) {
  saved_ride.mark_seen(stored)
  if ride.phase.is_under_way() { memories.drop_unsaved(ride.rival, ride.id) }
  memories.read_again()
}

// This replaces only what this tab has read, unless its ride is unsaved and no other is unfinished.
pub fn save(own: Ride) {
  stored = saved_ride.look()
  if not saved_ride.is_news(stored) or (saved_ride.is_unsaved and unfinished_id(stored) is none) {
    saved_ride.save(own, stored)
  }
}

live other_tabs =
  storage.watch(saved_ride.key, on.outside_change: if not clock.is_paused { _ = catch_up() })

// This runs as the page opens, as it comes back into view, and as a dialog closes.
task catch_up_on_return {
  run while not clock.is_paused
  restart on tab.visible

  _ = catch_up()
}

// This runs as the page opens too, and a dialog needn't hold it up, since it changes no ride.
task read_record_on_return {
  restart on tab.visible

  record.read_again()
}
