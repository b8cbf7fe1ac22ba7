// What a rival remembers of the bundles that you load first, from ride to ride.
import json { Json }

pub type Sighting = honest | bluff

// Each ride is kept apart, by its id, and not added to a total. So no reload or tab can have a
// bundle counted again, even after other rides.
pub type Memory { rides: Map<Text, List<Sighting>> = Map() }
pub Memory is Json { is_saved = true }

pub fn Memory.new() -> Memory { Memory {} }

pub fn Memory.bundles(self) -> Int { @rides.values().sum(seen => seen.size) }

pub fn Memory.bluffs(self) -> Int { @rides.values().sum(seen => seen.count(it => it == :bluff)) }

pub fn Memory.is_wary(self) -> Bool { @bluffs() >= 3 and 3 * @bluffs() > @bundles() }

pub spec fn Memory.of_ride(self, ride_id: Str) -> [Sighting] { @rides.get(ride_id) else [] }

// `seen` is all that the ride has shown so far, and replaces what it had shown before. That may
// have been more, if two tabs chose differently for the rival and one's call was undone.
pub fn Memory.note(edit self, ride_id: Str, seen: [Sighting]) {
  claim @of_ride(ride_id) == seen
  claim every other: Text {
    if other != ride_id { @of_ride(other) == (old self).of_ride(other) }
  }

  // However often a ride is offered, it counts for just the bundles that it has shown.
  spec known = (old self).of_ride(ride_id)
  claim @bundles() == (old self).bundles() - known.size + seen.size

  if seen.is_empty() { _ = @rides.swap_remove(ride_id) } else { @rides[ride_id] = seen }
}
