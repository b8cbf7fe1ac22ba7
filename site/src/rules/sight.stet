// All that one rider knows. The computer decides from this, and is never given the game itself.
import ./game { Side }
import ./rider { Outline, Rider }
import ./road { Slope }
import ./wager { Wager }

pub data Sight {
  side: Side,
  road: List<Slope>,
  // How many slopes are behind the riders, and so which one is next.
  stop: Size,
  me: Rider,
  them: Outline,
  have_they_loaded: Bool,
  // Whether the engine faltered, for each slope so far.
  falters: List<Bool>,
  has_wagers: Bool,
  can_call: Bool,
  // Each village's wager, which is none until a call or a falter uncovers its bundle.
  wagers: List<Wager?>,
}

// The wager at this village, if it has been called.
pub fn Sight.called_wager(self) -> Wager? { try @wagers.get(@stop) }

pub fn Sight.settled_wagers(self) -> List<Wager> { @wagers.filter_map(wager => wager) }

// The bluffs that nobody called, among the bundles that the last slope's falter uncovered.
pub fn Sight.bluffs_brought_to_light(self) -> List<Wager> {
  require @falters.last() == true

  if not @has_wagers { return [] }
  first = if @falters[..@stop - 1].find_last_where(faltered => faltered) is some(earlier) {
    earlier + 1
  } else {
    0
  }

  @wagers[first..@stop]
    .filter_map(wager => wager)
    .filter(wager => wager.bundle.is_bluff() and not wager.is_called)
}

pub fn Sight.limit(self) -> Int { @road[@stop].limit }

// The same sight, without any bundle that the other rider has loaded at this village.
pub fn Sight.before_they_loaded(self) -> Sight {
  var earlier = copy self
  if @have_they_loaded { _ = earlier.them.covers.pop() }
  earlier.have_they_loaded = false
  earlier
}
