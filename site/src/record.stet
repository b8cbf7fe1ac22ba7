// The player's wins against each rival, which the browser keeps. Each ride's result has a key of
// its own, so no tab's can replace another's, and none can be there twice.
import json { Json }
import storage
import widgets/toasts
import ./rules/rival { Rival }

const prefix = "result/"

data Result { rival: Rival, is_won: Bool }
Result is Json { is_saved = true }

pub data Tally { won: u32 = 0, ridden: u32 = 0 }
pub Tally is Json

// The totals from before each result had a key. They're only read now.
data OldTotals { by_rival: Map<Text, Tally> = Map(), last_ride_id: Text? = none }
OldTotals is Json

live old_totals = storage.slot("record", OldTotals {})

// As in memories.stet, `unsaved` is this tab's alone until there's room, and `known` is what
// storage has with that laid over it. Here both are by ride.
var unsaved = Map<Text, Result>()
var known = Map<Text, Result>()

live other_tabs = storage.watch(prefix, on.outside_change: read_again())

pub fn against(rival: Rival) -> Tally? {
  var tally = @old_totals.value.by_rival.get(rival.name)
  for _, ended in @known {
    if ended.rival == rival { tally = (tally else Tally {}).with_ride(ended.is_won) }
  }

  tally
}

fn Tally.with_ride(self, is_won: Bool) -> Tally {
  // Anything may have been saved, and a panic here would blank the first screen.
  claim never panics

  if max(@won, @ridden) == u32.max_value() { return self }
  Tally { won: if is_won { @won + 1 } else { @won }, ridden: @ridden + 1 }
}

pub fn has_counted(ride_id: Str) -> Bool {
  is_stored(ride_id) or @unsaved.has(ride_id) or @old_totals.value.last_ride_id == ride_id
}

pub fn add_ride(ride_id: Str, rival: Rival, is_won: Bool) {
  if has_counted(ride_id) { return }
  ended = Result { rival, is_won }
  @known[ride_id] = ended
  if not save(ride_id, ended) {
    @unsaved[ride_id] = ended
    warn()
  }
}

action warn() {
  restart if running

  words = "Your changes couldn't be saved on this device."
  _ = await toasts.show_with_button(words, "OK", kind: :error, duration: 0s)
}

pub fn save_unsaved() {
  for ride_id, ended in copy @unsaved {
    if save(ride_id, ended) { _ = @unsaved.swap_remove(ride_id) }
  }

  if @unsaved.is_empty() { warn.stop() }
}

// Returns false if there's no room.
fn save(ride_id: Str, ended: Result) -> Bool {
  // A result goes under its own ride's key, and never on top of another.
  claim before Storage.set(_, written, text) {
    written == "result/{ride_id}"
      and text is not none
      and last Storage.get(:local, written) returned none
  }

  is_stored(ride_id) or Storage.set(:local, "{prefix}{ride_id}", json.encode(ended))
}

fn is_stored(ride_id: Str) -> Bool { Storage.get(:local, "{prefix}{ride_id}") is not none }

pub fn read_again() {
  var results = copy @unsaved
  for key in Storage.keys(:local) {
    ride_id = key.strip_prefix(prefix) else continue
    text = Storage.get(:local, key) else continue
    if json.try_decode<Result>(text) is some(ended) { results[ride_id] = ended }
  }

  @known = results
}
