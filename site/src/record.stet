// The player's wins against each rival, which the browser keeps.
import json { Json }
import storage
import ./rules/rival { Rival }

pub data Tally { won: u32 = 0, ridden: u32 = 0 }
pub Tally is Json

data Record { by_rival: Map<Text, Tally> = Map() }
Record is Json

live saved = storage.slot("record", Record {})

pub fn against(rival: Rival) -> Tally? { @saved.value.by_rival.get(rival.name) }

pub fn add_ride(rival: Rival, is_won: Bool) {
  @saved.change(record => record.add_ride(rival, is_won))
}

fn Record.add_ride(edit self, rival: Rival, is_won: Bool) {
  // Anything may have been saved, and a panic here would keep the ride from its summit.
  claim never panics

  edit tally = @by_rival.get_or_insert(rival.name, Tally {})
  if max(tally.won, tally.ridden) == u32.max_value() { return }
  tally.ridden += 1
  if is_won { tally.won += 1 }
}
