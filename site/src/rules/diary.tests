import ./helpers { random_ride }

fn whole_ride(seed: Int) -> List<Move> {
  all = random_ride(seed, call_rate: 0.5)
  all[all.size - 1].moves
}

test "a replay gives back the game at every moment of a ride" (seed: u32) {
  for diary in random_ride(seed, call_rate: 0.5) { expect replay(seed, true, diary.moves) == diary }
}

test "a card or a call that's refused isn't written down" {
  var diary = Diary(7)
  expect not diary.load(:rival, Bundle.honest(diary.game.rival.hand()[0]))
  expect not diary.load(:you, Bundle.honest(diary.game.you.undrawn()[0]))
  expect not diary.call(:you) and not diary.call(:rival)
  expect diary == Diary(7)
}

test "a slope with any other outcome is refused" (seed: u32) {
  moves = whole_ride(seed)
  for place, move in moves {
    :climb(truth) = move else continue
    for outcome in Outcome.all {
      expect (replay(seed, true, moves[..place] + [:climb(outcome)]) is none) == (outcome != truth)
    }
  }
}

test "a card that's played twice, or before it's drawn, is refused" (seed: u32) {
  for diary in random_ride(seed, call_rate: 0.5) {
    :load(side) = diary.game.turn else continue
    rider = diary.game.rider(side)
    for bunch in rider.load() + rider.sold + rider.undrawn() {
      expect replay(seed, true, diary.moves + [:load(side, Bundle.honest(bunch))]) is none
    }
  }
}

test "a call is accepted only straight after the other rider has loaded first" (seed: u32) {
  for diary in random_ride(seed, call_rate: 0.5) {
    for side in Side.all {
      is_legal =
        diary.moves.last() is some(:load(owner, _)) and owner != side and diary.game.turn != :climb
      expect (replay(seed, true, diary.moves + [:call(side)]) is not none) == is_legal
      expect replay(seed, false, diary.moves + [:call(side)]) is none
    }
  }
}

test "a move that's made twice is refused, and so is a ride that skips a load or a slope" (
  seed: u32,
) {
  moves = whole_ride(seed)
  for place in 0..moves.size {
    expect replay(seed, true, moves[..place + 1] + moves[place..]) is none
    is_optional = moves[place] is :call(_) or place == moves.size - 1
    expect (replay(seed, true, moves[..place] + moves[place + 1..]) is not none) == is_optional
  }
}
