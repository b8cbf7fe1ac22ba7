// What a rival remembers of the bundles that you load first, from ride to ride.
import json { Json }

pub type Sighting = honest | bluff

// Each ride is kept apart, by its id, and not added to a total. So no reload or tab can have a
// bundle counted again, even after other rides.
pub type Memory { rides: Map<Text, List<Sighting>> = Map() }
pub Memory is Json { is_saved = true }

pub fn Memory.new() -> Memory { Memory {} }

pub fn Memory.bundles(self) -> Int { @rides.values().sum(seen => seen.size) }

pub fn Memory.bluffs(self) -> Int { @rides.values().sum(seen => seen.count(it => it == :bluff)) }

pub fn Memory.is_wary(self) -> Bool { @bluffs() >= 3 and 3 * @bluffs() > @bundles() }

pub spec fn Memory.of_ride(self, ride_id: Str) -> [Sighting] { @rides.get(ride_id) else [] }

// `seen` is all that the ride has shown so far, and replaces what it had shown before.
pub fn Memory.note(edit self, ride_id: Str, seen: [Sighting]) {
  spec known = (old self).of_ride(ride_id)
  claim @of_ride(ride_id) == if seen.size > known.size { seen } else { known }
  claim every other: Text {
    if other != ride_id { @of_ride(other) == (old self).of_ride(other) }
  }

  // However often a ride is offered, it counts for no more bundles than it has shown.
  claim @bundles() == (old self).bundles() + max(0, seen.size - known.size)
  claim if seen.size <= known.size { identical(self, old self) }

  if seen.size > (@rides.get(ride_id)?.size else 0) { @rides[ride_id] = seen }
}

pub fn Memory.merge(edit self, other: Memory) {
  // Two copies of a ride are never added together.
  claim every ride_id: Text {
    @of_ride(ride_id) == (old self).of_ride(ride_id) or @of_ride(ride_id) == other.of_ride(ride_id)
  }

  for ride_id, seen in other.rides { @note(ride_id, seen) }
}
