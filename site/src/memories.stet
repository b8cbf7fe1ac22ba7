// Each rival's memory of you, which the browser keeps. These aren't slots, since a slot that has
// failed to save stops hearing other tabs, and doesn't try again until its value changes.
import json
import storage
import ./rules/memory { Memory, Sighting }
import ./rules/rival { Rival }

const prefix = "memory/"

// What full storage has refused, by rival and then by ride. It's this tab's alone until there's
// room.
var unsaved = Map<Rival, Map<Text, List<Sighting>>>()
var known = Map.of(Rival.all, rival => (rival, read(rival)))

live other_tabs = storage.watch(prefix, on.outside_change: read_again())

pub fn of(rival: Rival) -> Memory { @known[rival] }

pub fn is_wary(rival: Rival) -> Bool { @known[rival].is_wary() }

pub fn read_again() {
  for rival in Rival.all { @known[rival] = with_unsaved(rival, read(rival)) }
}

pub fn note(rival: Rival, ride_id: Str, seen: [Sighting]) {
  // Whatever any tab has saved before, a rival remembers of a ride just what it has uncovered.
  claim @known.get(rival) is some(memory) and memory.of_ride(ride_id) == seen

  // A ride with one rival changes no other's memory, in storage or in this tab.
  claim before Storage.set(_, written, _) { written == "memory/{rival.name}" }
  claim every other: Rival {
    if other != rival {
      @known.get(other) == (old @known).get(other)
        and @unsaved.get(other) == (old @unsaved).get(other)
    }
  }

  stored = read(rival)
  var memory = with_unsaved(rival, stored)
  memory.note(ride_id, seen)
  if memory == stored or Storage.set(:local, key(rival), json.encode(memory)) {
    _ = @unsaved.swap_remove(rival)
  } else {
    @unsaved.get_or_insert(rival, Map())[ride_id] = seen
  }

  @known[rival] = memory
}

// Another tab has taken that ride on, so what this one couldn't save of it is out of date.
pub fn drop_unsaved(rival: Rival, ride_id: Str) {
  if edit @unsaved.get(rival) is some(refused) { _ = refused.swap_remove(ride_id) }
}

// Each has a key of its own, so that a ride or a damaged text touches just one.
fn key(rival: Rival) -> Text { "{prefix}{rival.name}" }

fn read(rival: Rival) -> Memory {
  text = Storage.get(:local, key(rival)) else return Memory()
  json.try_decode<Memory>(text) else Memory()
}

fn with_unsaved(rival: Rival, take memory: Memory) -> Memory {
  refused = @unsaved.get(rival) else return memory
  for ride_id, seen in refused { memory.note(ride_id, seen) }
  memory
}
