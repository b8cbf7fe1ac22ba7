// The player's wins against each rival, which the browser keeps.
import json { Json }
import storage
import ./rules/rival { Rival }

pub data Tally { won: u32 = 0, ridden: u32 = 0 }
pub Tally is Json

// The browser keeps one ride, so the last one counted is the only one that could be offered again.
data Record { by_rival: Map<Text, Tally> = Map(), last_ride_id: Text? = none }
Record is Json

live saved = storage.slot("record", Record {})

pub fn against(rival: Rival) -> Tally? { @saved.value.by_rival.get(rival.name) }

pub fn has_counted(ride_id: Str) -> Bool { @saved.value.last_ride_id == ride_id }

pub fn add_ride(ride_id: Str, rival: Rival, is_won: Bool) {
  @saved.change(record => record.add_ride(ride_id, rival, is_won))
}

fn Record.add_ride(edit self, ride_id: Str, rival: Rival, is_won: Bool) {
  // Anything may have been saved, and a panic here would keep the ride from its summit.
  claim never panics

  // Two tabs may both offer the same ride, and the second changes nothing.
  claim @last_ride_id == ride_id
  claim if old @last_ride_id == ride_id { identical(self, old self) }

  if @last_ride_id == ride_id { return }
  @last_ride_id = ride_id
  edit tally = @by_rival.get_or_insert(rival.name, Tally {})
  if max(tally.won, tally.ridden) == u32.max_value() { return }
  tally.ridden += 1
  if is_won { tally.won += 1 }
}
