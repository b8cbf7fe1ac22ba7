import random
import ./cards { Bunch, Bundle, deck }
import ./game { Game, Side, deal }
import ./memory { Memory }
import ./rider { Rider }
import ./road { Slope }

// A game in which each deck begins with the given cards.
pub fn stacked_game(limits: [Int], yours: [Bunch], theirs: [Bunch], leader: Side = :you) -> Game {
  Game(
    limits.map(limit => Slope { grade: :steady, limit }),
    stacked(yours),
    stacked(theirs),
    leader,
  )
}

fn stacked(top: [Bunch]) -> Rider {
  var cards: List<Bunch> = copy top
  cards.append(deck.filter(bunch => not top.has(bunch)))
  Rider(cards)
}

pub fn load_both(edit game: Game, yours: Bundle, theirs: Bundle) {
  while game.turn is :load(side) {
    expect game.load(side, if side == :you { yours } else { theirs })
  }
}

// Plays the given cards in order, honestly wrapped, and climbs a slope after each pair.
pub fn played(limits: [Int], yours: [Bunch], theirs: [Bunch]) -> Game {
  var game = stacked_game(limits, yours, theirs)
  for stop, bunch in yours {
    load_both(edit game, Bundle.honest(bunch), Bundle.honest(theirs[stop]))
    _ = game.climb()
  }

  game
}

// The game after each move of a random ride, from the deal to the summit. Both riders choose among
// their lightest few cards, so the fewer those are, the longer the loads stay hidden.
pub fn moments(seed: Int, choices: Int = 4, call_rate: F64 = 0.3) -> List<Game> {
  var game = deal(seed), rng = random.new(seed)
  var games: List<Game> = [game]
  while game.turn != :finished {
    if game.can_call(game.leader.other()) and rng.chance(call_rate) {
      expect game.call(game.leader.other())
    } else if game.turn is :load(side) {
      bunch = game.rider(side).hand()[rng.below(choices)]
      bundle = if rng.chance(0.5) { Bundle.honest(bunch) } else { Bundle.disguised(bunch) }
      expect game.load(side, bundle)
    } else {
      _ = game.climb()
    }

    games.push(game)
  }

  games
}

// A memory of earlier rides, with one bundle from each.
pub fn remembering(bluffs: Int, bundles: Int) -> Memory {
  var memory = Memory()
  for ride in 0..bundles {
    memory.note("earlier {ride}", [if ride < bluffs { :bluff } else { :honest }])
  }

  memory
}
