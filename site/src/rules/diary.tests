import random

// The diary after each move of a random ride, from the deal to the summit.
fn diaries(seed: Int) -> List<Diary> {
  var diary = Diary(seed), rng = random.new(seed)
  var all: List<Diary> = [diary]
  while diary.game.turn != :finished {
    if diary.game.turn is :load(side) {
      expect diary.load(side, Bundle.disguised(diary.game.rider(side).hand()[rng.below(4)]))
    } else {
      _ = diary.climb()
    }

    all.push(diary)
  }

  all
}

fn whole_ride(seed: Int) -> List<Move> { diaries(seed)[21].moves }

test "a replay gives back the game at every moment of a ride" (seed: u32) {
  for diary in diaries(seed) { expect replay(seed, diary.moves) == diary }
}

test "a card that's refused isn't written down" {
  var diary = Diary(7)
  expect not diary.load(:rival, Bundle.honest(diary.game.rival.hand()[0]))
  expect not diary.load(:you, Bundle.honest(diary.game.you.undrawn()[0]))
  expect diary == Diary(7)
}

test "a slope with any other outcome is refused" (seed: u32) {
  moves = whole_ride(seed)
  for place, move in moves {
    :climb(truth) = move else continue
    for outcome in Outcome.all {
      expect (replay(seed, moves[..place] + [:climb(outcome)]) is none) == (outcome != truth)
    }
  }
}

test "a card that's played twice, or before it's drawn, is refused" (seed: u32) {
  for diary in diaries(seed) {
    :load(side) = diary.game.turn else continue
    rider = diary.game.rider(side)
    for bunch in rider.load() + rider.sold + rider.undrawn() {
      expect replay(seed, diary.moves + [:load(side, Bundle.honest(bunch))]) is none
    }
  }
}

test "a move that's left out or made twice is refused" (seed: u32) {
  moves = whole_ride(seed)
  for place in 0..moves.size {
    expect replay(seed, moves[..place + 1] + moves[place..]) is none
    expect replay(seed, moves[..place] + moves[place + 1..]) is none or place == moves.size - 1
  }
}
