import ./deduce { forecast }
import ./game { Game, Side, deal }
import ./helpers { load_both, moments, played, remembering, stacked_game }

type Calling = not_at_all | by_odds | half_the_time | always

// A careful player loads the heaviest card that can't make them push.
type Player =
  | heaviest
  | lightest
  | careless
  | careful(bluff_rate: F64, calling: Calling)
  | like(Rival)

fn Player.choose(self, sight: Sight, edit rng: Rng) -> Bundle {
  hand = sight.me.hand()
  match self {
    :heaviest => Bundle.honest(hand[3])
    :lightest => Bundle.honest(hand[0])
    :careless => Bundle.disguised(hand[rng.below(4)])
    :careful(bluff_rate, _) => {
      bunch = hand.last_where(card => is_safe(sight, card)) else hand[0]
      if rng.chance(bluff_rate) { Bundle.disguised(bunch) } else { Bundle.honest(bunch) }
    }
    :like(rival) => rival.choose(sight, rng.below(1_000_000))
  }
}

fn is_safe(sight: Sight, bunch: Bunch) -> Bool {
  not forecast(sight, bunch).any(band => band.outcome.costs_me())
}

fn Player.calls(self, sight: Sight, edit rng: Rng) -> Bool {
  match self {
    :careful(_, :always) => true
    :careful(_, :half_the_time) => rng.chance(0.5)
    :careful(_, :by_odds) => chance_of_bluff(sight) > 1.0 / 3.0
    :like(rival) => rival.calls(sight, rng.below(1_000_000))
    :heaviest | :lightest | :careless | :careful(_, :not_at_all) => false
  }
}

// Counts that side's wins. It fails if either side makes a move that isn't allowed.
fn wins(rival: Rival, player: Player, games: Int, winner: Side = :rival) -> Int {
  var won = 0, rng = random.new(1)
  for seed in 100..100 + games {
    var game = deal(seed)
    while game.turn is :load(side) {
      mover = if side == :you { player } else { Player.like(rival) }
      if game.can_call(side) and mover.calls(game.sight(side), edit rng) { expect game.call(side) }
      expect game.load(side, mover.choose(game.sight(side), edit rng))
      if game.turn == :climb { _ = game.climb() }
    }

    if game.winner() == winner { won += 1 }
  }

  won
}

test "no thoughtless way of playing does well against Gérard" {
  set_time_limit(120s)
  expect wins(:gerard, each(Player.heaviest, Player.lightest, Player.careless), 30) >= 22
}

test "the rivals get harder in the order that they're offered" {
  set_time_limit(120s)
  expect wins(:claudine, :like(:deo), 100) > 50
  expect wins(:gerard, :like(:claudine), 100) > 50
}

test "a careful player also finds each rival harder than the last" {
  set_time_limit(180s)
  player = Player.careful(each(0.0, 1.0), :by_odds)
  won = Rival.all.map(rival => wins(rival, player, 150, winner: :you))
  expect won[0] > won[1] > won[2]
}

// How many more rides a careful player wins by always bluffing than by never bluffing.
fn gain_by_bluffing(rival: Rival) -> Int {
  wins(rival, :careful(1.0, :not_at_all), 150, winner: :you)
    - wins(rival, :careful(0.0, :not_at_all), 150, winner: :you)
}

test "bluffing pays against Déo, and costs against Claudine" {
  set_time_limit(180s)
  expect gain_by_bluffing(:deo) > 10 and gain_by_bluffing(:claudine) < -10
}

// Counts the calls in 400 chances, once you've loaded that bundle first.
fn calls_of(rival: Rival, take game: Game, bundle: Bundle, is_wary: Bool = false) -> Int {
  expect game.load(:you, bundle)
  List
    .filled_by(400, seed => game.rival_calls(rival, seed, is_wary))
    .count(is_calling => is_calling)
}

// You load these bundles, which come to light by a call or by a falter, and it's your turn to lead.
fn after_showing(first: Bundle, second: Bundle, is_called: Bool) -> Game {
  limit = if is_called { 200 } else { 5 }
  var game = stacked_game([limit, limit, 300], [first.bunch, second.bunch, 10], [5, 10])
  expect game.load(:you, first) and (not is_called or game.call(:rival))
  expect game.load(:rival, Bundle.honest(5))
  _ = game.climb()
  load_both(edit game, second, Bundle.honest(10))
  _ = game.climb()
  game
}

fn first_calls(rival: Rival) -> Int {
  calls_of(rival, stacked_game([70], [10], []), Bundle.honest(10))
}

test "Déo seldom calls, and Claudine often does" {
  expect 20 < first_calls(:deo) < 60 and 170 < first_calls(:claudine) < 230
}

test "each rival calls more readily after seeing you bluff" {
  (rival, is_called) = (each(Rival.all), each(false, true))
  bluffed = after_showing(Bundle.disguised(35), Bundle.honest(50), is_called)
  honest = after_showing(Bundle.honest(35), Bundle.honest(50), is_called)
  calls = calls_of(rival, bluffed, Bundle.honest(10))
  expect calls > calls_of(rival, honest, Bundle.honest(10)) and calls > first_calls(rival)
}

test "Gérard calls more when the honest cards for that wrap have gone" {
  game = after_showing(Bundle.honest(45), Bundle.honest(50), false)
  expect calls_of(:gerard, game, Bundle.disguised(15)) > first_calls(:gerard) + 40
  expect calls_of(:gerard, game, Bundle.honest(10)) == first_calls(:gerard)
}

test "nobody calls a bundle that can't be a bluff" {
  game = played([5, 5, 5, 5, 300], [30, 35, 40, 50], [5, 10, 15, 20])
  expect calls_of(each(Rival.all), game, Bundle.honest(10)) == 0
}

test "nor does a rival who is wary" {
  game = played([5, 5, 5, 5, 300], [30, 35, 40, 50], [5, 10, 15, 20])
  expect calls_of(each(Rival.all), game, Bundle.honest(10), remembering(20, 30).is_wary()) == 0
}

test "at the first village, a wary rival calls three more times in ten" {
  (rival, usual, wary) = each((Rival.deo, 1, 4), (Rival.claudine, 5, 8), (Rival.gerard, 3, 6))
  bundle = each(Bundle.honest(10), Bundle.disguised(20))
  game = stacked_game([70], [bundle.bunch], [])
  for (bluffs, in_ten) in [(1, usual), (6, wary)] {
    calls = calls_of(rival, game, bundle, remembering(bluffs, 10).is_wary())
    expect (calls - 40 * in_ten).abs() < 20
  }
}

test "wariness adds to what the ride has shown, up to certainty" {
  var game = after_showing(Bundle.disguised(35), Bundle.disguised(20), true)
  expect game.load(:you, Bundle.honest(10))
  for (rival, chance) in [(Rival.deo, 0.45), (Rival.claudine, 0.9), (Rival.gerard, 1.0)] {
    expect (rival.chance_of_calling(game.sight(:rival), true) - chance).abs() < 0.001
  }
}

test "a rival loads by what a call has shown" {
  // On a limit of 60, his 45 is safe beside your 15, and would be sold beside your 40.
  choices = [Bundle.honest(15), Bundle.disguised(40)].map(bundle => {
    var game = stacked_game([60], [bundle.bunch], [5, 10, 20, 45])
    expect game.load(:you, bundle) and game.call(:rival)
    game.rival_choice(:gerard, 1).bunch
  })

  expect choices[0] == 45 and choices[1] != 45
}

// Counts the bluffs in a hundred moves from a hand whose every card can be disguised.
fn bluffs(rival: Rival) -> Int {
  game = stacked_game([70], [], [20, 25, 30, 35])
  List.filled_by(100, seed => game.rival_choice(rival, seed)).count(bundle => bundle.is_bluff())
}

test "Déo seldom bluffs, Claudine mostly does, and Gérard keeps you guessing" {
  expect 0 < bluffs(:deo) < 25 and 60 < bluffs(:claudine) < 100 and 35 < bluffs(:gerard) < 65
}

test "a rival plays alike whatever is under your leaves" (rival: Rival, seed: u16) {
  light = played([90, 120, 130], [30], [20])
  heavy = played([90, 120, 130], [50], [20])
  expect light.rival_choice(rival, seed) == heavy.rival_choice(rival, seed)
}

test "a rival always finds a move, however long the loads stay hidden" (rival: Rival, seed: u32) {
  set_time_limit(120s)
  for game in moments(seed, choices: 1 + seed % 4) {
    if game.turn != :load(:rival) { continue }
    if game.can_call(:rival) { expect 0.0 <= chance_of_bluff(game.sight(:rival)) <= 1.0 }
    expect game.rival.hand().has(game.rival_choice(rival, seed).bunch)
  }
}
