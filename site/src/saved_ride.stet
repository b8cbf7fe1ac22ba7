// The one ride that the browser keeps. tabs.stet decides when it's taken up or replaced.
import json { Json }
import ./phase { Phase }
import ./rules/diary { Diary, Move, replay }
import ./rules/rival { Rival }

pub const key = "ride"

pub data Ride { id: Text, rival: Rival, phase: Phase, diary: Diary }

// No hand or load is saved. They're worked out again by the rules, so they can't break them.
data Saved {
  id: Text,
  rival: Rival,
  phase: Phase,
  seed: Int,
  // A ride that was saved before the game had calls doesn't have this field.
  has_wagers: Bool = false,
  moves: List<Move>,
}

Saved is Json { is_saved = true }

// What storage held when it was looked at.
pub type Stored { text: Text? }

pub fn look() -> Stored { Stored { text: Storage.get(:local, key) } }

pub fn Stored.ride(self) -> Ride? { decode(try @text) }

// What storage held when this tab last read or wrote it.
var seen = Stored { text: none }

// Whether full storage refused this tab's ride, and nothing has been read or saved since. A flag is
// enough, unlike for the record and the memories, since each move saves the whole ride afresh.
pub var is_unsaved = false

pub fn is_news(stored: Stored) -> Bool { stored != @seen }

pub fn mark_seen(stored: Stored) {
  @seen = stored
  @is_unsaved = false
}

pub fn save(ride: Ride, replaced: Stored) {
  text = encode(ride)
  if Storage.set_if_unchanged(:local, key, replaced.text, text) {
    mark_seen(Stored { text })
  } else if not is_news(look()) {
    // Storage is full, so the older copy has to go, or a reload would take moves back.
    _ = Storage.set(:local, key, none)
    @seen = Stored { text: none }
    @is_unsaved = true
  }
}

fn encode(ride: Ride) -> Text {
  json.encode(Saved {
    id: ride.id,
    rival: ride.rival,
    phase: ride.phase,
    seed: ride.diary.seed,
    has_wagers: ride.diary.has_wagers,
    moves: ride.diary.moves,
  })
}

fn decode(text: Str) -> Ride? {
  saved = try json.try_decode<Saved>(text)
  diary = try replay(saved.seed, saved.has_wagers, saved.moves)
  if can_show(saved.phase, diary) {
    Ride { id: saved.id, rival: saved.rival, phase: saved.phase, diary }
  } else {
    none
  }
}

// What's saved reads back as the same ride, with every card where it was.
pub proof fn reads_back(ride: Ride) {
  require can_show(ride.phase, ride.diary)
  claim if decode(encode(ride)) returns again { identical(again, some(ride)) }
}

// Whether the screen can be at that moment, after those moves.
fn can_show(phase: Phase, diary: Diary) -> Bool {
  turn = diary.game.turn
  match phase {
    :title => true
    :choosing => turn == :load(:you)
    :rival_loading => turn == :load(:rival) and diary.moves.last() is some(:load(:you, _))
    :rival_calling => diary.moves.last() is some(:call(:rival))
    :setting_off | :climbing => turn == :climb
    :groaning | :pushing => diary.moves.last() is some(:climb(outcome)) and outcome != :pulled
    :arriving => diary.moves.last() is some(:climb(_))
    :summit => turn == :finished
  }
}
