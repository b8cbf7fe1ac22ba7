// Asks the rules for the rival's moves, and makes them. The ride lends its diary for that, since it
// keeps the hidden cards from every other file.
import ./memories
import ./ride
import ./rules/diary { Diary }
import ./rules/game { Game }
import ./seeds { Seeds }

// Returns whether the rival has called.
pub fn call_or_pass(edit diary: Diary) -> Bool {
  claim Seeds.draw.calls.size <= 1
  claim before Game.rival_calls(_, rival, seed, wariness) {
    rival == old ride.rival
      and Seeds.draw returned seed
      and memories.is_wary(rival) returned wariness
  }

  is_wary = memories.is_wary(ride.rival)
  diary.game.can_call(:rival)
    and diary.game.rival_calls(ride.rival, Seeds.draw(), is_wary)
    and diary.call(:rival)
}

pub fn load(edit diary: Diary) {
  // The seed is one fresh draw, so it can't be picked to suit your hidden cards.
  claim Seeds.draw.calls.size <= 1
  claim before Game.rival_choice(_, rival, seed) {
    rival == old ride.rival and Seeds.draw returned seed
  }

  bundle = diary.game.rival_choice(ride.rival, Seeds.draw())
  if not diary.load(:rival, bundle) { panic("the rival plays in turn, from its own hand") }
}
