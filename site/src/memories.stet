// Each rival's memory of you, which the browser keeps. These aren't slots, since a slot that has
// failed to save stops hearing other tabs, and doesn't try again until its value changes.
import json
import storage
import ./rules/memory { Memory, Sighting }
import ./rules/rival { Rival }

const prefix = "memory/"

// As in record.stet, `unsaved` is this tab's alone until there's room, and `known` is what storage
// has with that laid over it. Here `unsaved` is by rival, and then by ride.
var unsaved = Map<Rival, Map<Text, List<Sighting>>>()
var known = Map.of(Rival.all, rival => (rival, read(rival)))

live other_tabs = storage.watch(prefix, on.outside_change: read_again())

pub fn of(rival: Rival) -> Memory { @known[rival] }

pub fn is_wary(rival: Rival) -> Bool { @known[rival].is_wary() }

pub fn note(rival: Rival, ride_id: Str, seen: [Sighting]) {
  // Whatever any tab has saved before, a rival remembers of a ride just what it has uncovered.
  claim @known.get(rival) is some(memory) and memory.of_ride(ride_id) == seen

  // A ride with one rival changes no other's memory, in storage or in this tab.
  claim before Storage.set(_, written, _) { written == "memory/{rival.name}" }
  claim differ_only_for(rival, @known, old @known)
  claim differ_only_for(rival, @unsaved, old @unsaved)

  @unsaved.get_or_insert(rival, Map())[ride_id] = seen
  save_unsaved(rival)
}

// Unlike the record's, this is for one rival, so that a ride never writes to another's memory. And
// a memory is one text where a result has its own, so nothing new can be saved without the rest.
pub fn save_unsaved(rival: Rival) {
  claim if (old @unsaved).get(rival) is some(rides) {
    @known.get(rival) is some(memory) and has_accounts(memory, rides)
  }

  claim before Storage.set(_, written, _) { written == "memory/{rival.name}" }
  claim differ_only_for(rival, @known, old @known)
  claim differ_only_for(rival, @unsaved, old @unsaved)

  if not @unsaved.has(rival) { return }
  stored = read(rival)
  memory = with_unsaved(rival, stored)
  if memory == stored or Storage.set(:local, key(rival), json.encode(memory)) {
    _ = @unsaved.swap_remove(rival)
  }

  @known[rival] = memory
}

// Another tab has taken that ride on, so what this one couldn't save of it is out of date. The
// record needs nothing like this, since a result never changes.
pub fn drop_unsaved(rival: Rival, ride_id: Str) {
  if edit @unsaved.get(rival) is some(rides) { _ = rides.swap_remove(ride_id) }
}

pub fn read_again() {
  for rival in Rival.all { @known[rival] = with_unsaved(rival, read(rival)) }
}

// Each has a key of its own, so that a ride or a damaged text touches just one.
fn key(rival: Rival) -> Text { "{prefix}{rival.name}" }

fn read(rival: Rival) -> Memory {
  text = Storage.get(:local, key(rival)) else return Memory()
  json.try_decode<Memory>(text) else Memory()
}

fn with_unsaved(rival: Rival, take memory: Memory) -> Memory {
  claim if @unsaved.get(rival) is some(rides) { has_accounts(result, rides) }

  rides = @unsaved.get(rival) else return memory
  for ride_id, seen in rides {
    invariant every done, account in rides { _rest.has(done) or memory.of_ride(done) == account }

    memory.note(ride_id, seen)
  }

  memory
}

spec fn has_accounts(memory: Memory, rides: Map<Text, List<Sighting>>) -> Bool {
  every ride_id, seen in rides { memory.of_ride(ride_id) == seen }
}

spec fn differ_only_for<T: Equal>(rival: Rival, now: Map<Rival, T>, before: Map<Rival, T>) -> Bool {
  every other: Rival {
    if other != rival { now.get(other) == before.get(other) }
  }
}
