// What a rival remembers of the bundles that you load first, from ride to ride.
import json { Json }

pub type Sighting = honest | bluff

// Each ride is kept apart, by its id, and not added to a total. So no reload or tab can have a
// bundle counted again, even after other rides.
pub type Memory { rides: Map<Text, List<Sighting>> = Map() }
pub Memory is Json { is_saved = true }

pub fn Memory.new() -> Memory { Memory {} }

pub fn Memory.bundles(self) -> Int { @rides.values().sum(seen => seen.size) }

pub fn Memory.bluffs(self) -> Int { @rides.values().sum(seen => seen.count(it => it == :bluff)) }

pub fn Memory.is_wary(self) -> Bool { @bluffs() >= 3 and 3 * @bluffs() > @bundles() }

// `seen` is all that the ride has shown so far, and replaces what it had shown before.
pub fn Memory.note(edit self, ride_id: Str, seen: [Sighting]) {
  if seen.size > (@rides.get(ride_id)?.size else 0) { @rides[ride_id] = seen }
}

pub fn Memory.merge(edit self, other: Memory) {
  for ride_id, seen in other.rides { @note(ride_id, seen) }
}
