// The one ride that the browser keeps.
import json { Json }
import ./phase { Phase }
import ./record
import ./rules/diary { Diary, Move, replay }
import ./rules/rival { Rival }

pub const key = "ride"

pub data Ride { id: Text, rival: Rival, phase: Phase, diary: Diary }

// No hand or load is saved. They're worked out again by the rules, so they can't break them.
data Saved {
  id: Text,
  rival: Rival,
  phase: Phase,
  seed: Int,
  // A ride that was saved before the game had calls doesn't have this field.
  has_wagers: Bool = false,
  moves: List<Move>,
}

Saved is Json { is_saved = true }

// The saved text, as this tab last read or wrote it.
var seen: Text? = none

pub live is_kept = @seen is not none

pub fn has_changed() -> Bool { Storage.get(:local, key) != @seen }

pub fn read() -> Ride? {
  @seen = Storage.get(:local, key)
  decode(try @seen)
}

// The id of the saved ride, unless it has ended. This tab still hasn't read it afterwards.
pub fn id_under_way() -> Text? {
  ride = try decode(try Storage.get(:local, key))
  if ride.phase.is_under_way() and not record.has_counted(ride.id) { ride.id } else { none }
}

// This never replaces what another tab has saved, unless this one has read it, or this one's ride
// wasn't kept and there's no other under way.
pub fn save(ride: Ride) {
  found = Storage.get(:local, key)
  if found != @seen and (@is_kept or id_under_way() is not none) { return }
  text = encode(ride)
  if Storage.set_if_unchanged(:local, key, found, text) {
    @seen = text
  } else if not has_changed() {
    // Storage is full, so the older copy has to go, or a reload would take moves back.
    _ = Storage.set(:local, key, none)
    @seen = none
  }
}

fn encode(ride: Ride) -> Text {
  json.encode(Saved {
    id: ride.id,
    rival: ride.rival,
    phase: ride.phase,
    seed: ride.diary.seed,
    has_wagers: ride.diary.has_wagers,
    moves: ride.diary.moves,
  })
}

fn decode(text: Str) -> Ride? {
  saved = try json.try_decode<Saved>(text)
  diary = try replay(saved.seed, saved.has_wagers, saved.moves)
  if can_show(saved.phase, diary) {
    Ride { id: saved.id, rival: saved.rival, phase: saved.phase, diary }
  } else {
    none
  }
}

// What's saved reads back as the same ride, with every card where it was.
pub proof fn reads_back(ride: Ride) {
  require can_show(ride.phase, ride.diary)
  claim if decode(encode(ride)) returns again { identical(again, some(ride)) }
}

// Whether the screen can be at that moment, after those moves.
fn can_show(phase: Phase, diary: Diary) -> Bool {
  turn = diary.game.turn
  match phase {
    :title => true
    :choosing => turn == :load(:you)
    :rival_loading => turn == :load(:rival) and diary.moves.last() is some(:load(:you, _))
    :rival_calling => diary.moves.last() is some(:call(:rival))
    :setting_off | :climbing => turn == :climb
    :groaning | :pushing => diary.moves.last() is some(:climb(outcome)) and outcome != :pulled
    :arriving => diary.moves.last() is some(:climb(_))
    :summit => turn == :finished
  }
}
