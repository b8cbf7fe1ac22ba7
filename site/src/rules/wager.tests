import ./game { Game, deal }
import ./helpers { load_both, moments, stacked_game }
import ./road { Outcome }

fn winner_of(bundle: Bundle, is_called: Bool) -> Side? {
  Wager { owner: :you, bundle, is_called }.winner()
}

expect winner_of(Bundle { bunch: 35, wrap: :tucked }, true) == :rival
expect winner_of(Bundle { bunch: 10, wrap: :tucked }, true) == :you
expect winner_of(Bundle { bunch: 25, wrap: :heaped }, false) == :you
expect winner_of(Bundle { bunch: 30, wrap: :heaped }, false) is none

test "only the second loader may call, once, and only before loading" {
  var game = stacked_game([70, 100], [10, 20], [15, 25])
  expect not game.call(:you) and not game.call(:rival)
  expect game.load(:you, Bundle.honest(10)) and not game.call(:you)
  expect game.call(:rival) and not game.call(:rival)
  expect game.load(:rival, Bundle.honest(15))
  _ = game.climb()
  load_both(edit game, Bundle.honest(20), Bundle.disguised(25))
  expect not game.call(:you) and not game.call(:rival)
}

test "a wager doesn't weigh on the lorry, and is won once whatever the slope does" {
  (limit, outcome, carried) = each((70, Outcome.pulled, 50), (65, Outcome.i_push, 0))
  var game = stacked_game([limit], [50], [20], leader: :rival)
  expect game.load(:rival, Bundle.disguised(20)) and game.call(:you)
  expect game.load(:you, Bundle.honest(50)) and game.climb().outcome == outcome
  expect winnings(game.sight(:you).settled_wagers(), :you) == 5
  expect (game.market_kilos(:you), game.market_kilos(:rival)) == (carried + 5, 15)
}

test "a bluff that passes wins even if it's sold, but not if it was loaded second" {
  var game = stacked_game([50], [35], [20])
  load_both(edit game, Bundle.disguised(35), Bundle.disguised(20))
  expect game.sight(:you).settled_wagers().is_empty()
  expect game.climb().outcome == :i_push and game.sight(:you).settled_wagers().size == 1
  expect (game.market_kilos(:you), game.market_kilos(:rival)) == (5, 15)
}

test "a wager can turn a ride" {
  var game = stacked_game([200], [20], [25])
  load_both(edit game, Bundle.disguised(20), Bundle.honest(25))
  _ = game.climb()
  expect game.winner() == :you
}

test "a ride without wagers has no calls" {
  var game = deal(7, has_wagers: false)
  expect game.load(:you, Bundle.disguised(game.you.hand()[1]))
  expect not game.call(:rival) and game.wagers.is_empty()
}

// A slow model of README.md's table of wagers, which reads the bicycles and not the game's wagers.
// It gives what you gain by that village's wager.
fn your_gain(games: [Game], stop: Int) -> Int {
  game = games.last_where(moment => moment.climbs.size == stop) else panic("no such village")
  owner = game.rider(game.leader)
  bundle = owner.bundles[owner.bundles.size - 1]
  is_called = owner.lifted.has(owner.bundles.size - 1)
  is_bluff = if bundle.wrap == :heaped { bundle.bunch <= 25 } else { bundle.bunch >= 30 }
  owners_gain = if is_called and is_bluff { -5 } else if is_called or is_bluff { 5 } else { 0 }
  if game.leader == :you { owners_gain } else { -owners_gain }
}

test "each wager is paid once, from a load that can pay it" (seed: u32) {
  games = moments(seed, choices: 1 + seed % 4, call_rate: 0.5)
  game = games[games.size - 1]
  gain = List.filled_by(7, stop => your_gain(games, stop)).sum()
  expect game.market_kilos(:you) == game.you.kilos() + gain
  expect game.market_kilos(:rival) == game.rival.kilos() - gain
  expect min(game.you.kilos(), game.rival.kilos()) >= 7 * stake
}

test "a rider sees the wagers on just the bundles that have been uncovered" (seed: u32) {
  for game in moments(seed, choices: 1 + seed % 4) {
    shown = game.wagers.filter(
      wager => game.rider(wager.owner).outline().seen_bundles().has(wager.bundle)
    )
    for side in Side.all { expect game.sight(side).settled_wagers() == shown }
  }
}
