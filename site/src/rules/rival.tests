import ./game { deal }
import ./helpers { moments, played, stacked_game }

type Player = heaviest | lightest | careless | like(Rival)

fn Player.choose(self, sight: Sight, edit rng: Rng) -> Bundle {
  hand = sight.me.hand()
  match self {
    :heaviest => Bundle.honest(hand[3])
    :lightest => Bundle.honest(hand[0])
    :careless => Bundle.disguised(hand[rng.below(4)])
    :like(rival) => rival.choose(sight, rng.below(1_000_000))
  }
}

// Counts the rival's wins. It fails if either side makes a move that isn't allowed.
fn wins(rival: Rival, player: Player, games: Int) -> Int {
  var won = 0, rng = random.new(1)
  for seed in 100..100 + games {
    var game = deal(seed)
    while game.turn is :load(side) {
      mover = if side == :you { player } else { Player.like(rival) }
      expect game.load(side, mover.choose(game.sight(side), edit rng))
      if game.turn == :climb { _ = game.climb() }
    }

    if game.winner() == :rival { won += 1 }
  }

  won
}

test "no thoughtless way of playing does well against Gérard" {
  set_time_limit(120s)
  expect wins(:gerard, each(Player.heaviest, Player.lightest, Player.careless), 30) >= 22
}

test "the rivals get harder in the order that they're offered" {
  set_time_limit(120s)
  expect wins(:claudine, :like(:deo), 100) > 50
  expect wins(:gerard, :like(:claudine), 100) > 50
}

// Counts the bluffs in a hundred moves from a hand whose every card can be disguised.
fn bluffs(rival: Rival) -> Int {
  game = stacked_game([70], [], [20, 25, 30, 35])
  List.filled_by(100, seed => game.rival_choice(rival, seed)).count(bundle => bundle.is_bluff())
}

test "Déo seldom bluffs, Claudine mostly does, and Gérard keeps you guessing" {
  expect 0 < bluffs(:deo) < 25 and 60 < bluffs(:claudine) < 100 and 35 < bluffs(:gerard) < 65
}

test "a rival plays alike whatever is under your leaves" (rival: Rival, seed: u16) {
  light = played([90, 120, 130], [30], [20])
  heavy = played([90, 120, 130], [50], [20])
  expect light.rival_choice(rival, seed) == heavy.rival_choice(rival, seed)
}

test "a rival always finds a move, however long the loads stay hidden" (rival: Rival, seed: u32) {
  set_time_limit(120s)
  for game in moments(seed, choices: 1 + seed % 4) {
    if game.turn != :load(:rival) { continue }
    expect game.rival.hand().has(game.rival_choice(rival, seed).bunch)
  }
}
