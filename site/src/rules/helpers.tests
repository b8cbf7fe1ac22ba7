import random { Rng }
import ./cards { Bunch, Bundle, deck }
import ./diary { Diary }
import ./game { Game, Side }
import ./memory { Memory }
import ./rider { Rider }
import ./road { Slope }

// A game in which each deck begins with the given cards.
pub fn stacked_game(limits: [Int], yours: [Bunch], theirs: [Bunch], leader: Side = :you) -> Game {
  Game(
    limits.map(limit => Slope { grade: :steady, limit }),
    stacked(yours),
    stacked(theirs),
    leader,
  )
}

fn stacked(top: [Bunch]) -> Rider {
  var cards: List<Bunch> = copy top
  cards.append(deck.filter(bunch => not top.has(bunch)))
  Rider(cards)
}

pub fn load_both(edit game: Game, yours: Bundle, theirs: Bundle) {
  while game.turn is :load(side) {
    expect game.load(side, if side == :you { yours } else { theirs })
  }
}

// Plays the given cards in order, honestly wrapped, and climbs a slope after each pair.
pub fn played(limits: [Int], yours: [Bunch], theirs: [Bunch]) -> Game {
  var game = stacked_game(limits, yours, theirs)
  for stop, bunch in yours {
    load_both(edit game, Bundle.honest(bunch), Bundle.honest(theirs[stop]))
    _ = game.climb()
  }

  game
}

// Makes the next move of a random ride. Both riders choose among their lightest few cards, so the
// fewer those are, the longer the loads stay hidden.
pub fn move_at_random(edit diary: Diary, edit rng: Rng, call_rate: F64, choices: Int = 4) {
  :load(side) = diary.game.turn else {
    _ = diary.climb()
    return
  }

  if diary.game.can_call(side) and rng.chance(call_rate) {
    expect diary.call(side)
  } else {
    bunch = diary.game.rider(side).hand()[rng.below(choices)]
    bundle = if rng.chance(0.5) { Bundle.honest(bunch) } else { Bundle.disguised(bunch) }
    expect diary.load(side, bundle)
  }
}

// The diary after each move of a random ride, from the deal to the summit.
pub fn random_ride(seed: Int, choices: Int = 4, call_rate: F64 = 0.3) -> List<Diary> {
  var diary = Diary(seed), rng = random.new(seed)
  var diaries: List<Diary> = [diary]
  while diary.game.turn != :finished {
    move_at_random(edit diary, edit rng, call_rate, choices)
    diaries.push(diary)
  }

  diaries
}

// The same, for a test that needs only the games.
pub fn moments(seed: Int, choices: Int = 4, call_rate: F64 = 0.3) -> List<Game> {
  random_ride(seed, choices, call_rate).map(diary => diary.game)
}

// A memory of earlier rides, with one bundle from each.
pub fn remembering(bluffs: Int, bundles: Int) -> Memory {
  var memory = Memory()
  for ride in 0..bundles {
    memory.note("earlier {ride}", [if ride < bluffs { :bluff } else { :honest }])
  }

  memory
}
