import ./cards { Bunch }
import ./helpers { moments, played, stacked_game }

test "the riders load once each, and take turns to go first" {
  var game = stacked_game([70, 100], [10, 20], [15, 25])
  expect not game.load(:rival, Bundle.honest(15))
  expect game.load(:you, Bundle.honest(10))
  expect not game.load(:you, Bundle.honest(20))
  expect game.sight(:rival).have_they_loaded and not game.sight(:you).have_they_loaded
  expect game.load(:rival, Bundle.honest(15))
  _ = game.climb()
  expect game.turn == :load(:rival)
  expect not game.sight(:rival).have_they_loaded
}

test "the bigger load wins, however much the other rider sold" {
  game = played([60, 200], [50, 45], [20, 30])
  expect game.turn == :finished
  expect (game.you.kilos(), game.rival.kilos()) == (45, 50)
  expect game.winner() == :rival
}

test "roadside sales break a tie, and otherwise it's a draw" {
  expect played([50, 200], [50, 45], [20, 25]).winner() == :you
  expect played([200, 200], [10, 35], [20, 25]).winner() is none
}

test "both riders are dealt a whole deck" (seed: u32) {
  game = deal(seed)
  expect game.you.unplayed.sorted() == deck and game.rival.unplayed.sorted() == deck
}

test "each deck is shuffled by itself, and either rider may load first" {
  games = List.filled_by(200, seed => deal(seed))
  expect games.all(game => game.you.unplayed != game.rival.unplayed)
  expect 75 < games.count(game => game.leader == :you) < 125
  for side in Side.all {
    expect Set.of(games.map(game => game.rider(side).unplayed[0])) == Set.of(deck)
  }
}

test "no bunch is made or lost on the way up" (seed: u32) {
  for game in moments(seed) {
    for rider in [game.you, game.rival] {
      expect (rider.unplayed + rider.load() + rider.sold).sorted() == deck
    }
  }
}

// The same game to look at, with all that the rival can't see changed.
fn rearranged(game: Game) -> Game {
  bundles = game.you.outline().covers.map(cover => match cover {
    :leaves(wrap) => Bundle { bunch: wrap.lightest, wrap }
    :lifted(bundle) => bundle
  })

  var wagers = copy game.wagers
  for layer, bundle in bundles {
    edit wager = wagers[game.you.revealed.size + layer]
    if wager.owner == :you { wager.bundle = bundle }
  }

  their_cards = game.rival.unplayed[..4] + game.rival.unplayed[4..].reversed()
  Game {
    ..game,
    wagers,
    you: Rider.imagined(game.you.outline(), bundles, deck[..game.you.unplayed.size]),
    rival: Rider.imagined(game.rival.outline(), game.rival.bundles, their_cards),
  }
}

test "at every village, a rival plays alike however the unseen cards lie" (
  rival: Rival,
  seed: u32,
) {
  set_time_limit(120s)
  for game in moments(seed).filter(moment => moment.turn == :load(:rival)) {
    expect rearranged(game).rival_choice(rival, seed) == game.rival_choice(rival, seed)
    if game.can_call(:rival) {
      for is_wary in [false, true] {
        expect rearranged(game).rival_calls(rival, seed, is_wary)
          == game.rival_calls(rival, seed, is_wary)
      }
    }
  }
}

test "two real rides with other bunches under the same leaves differ only in secrets" {
  limits = [70, 120, 170]
  game = played(limits, [30, 5], [20, 35])
  claim differ_only_in_secrets(game, played(limits, [45, 10], [20, 35]), :you)
  claim differ_only_in_secrets(game, played(limits, [30, 5], [10, 50]), :rival)
}

// You tuck that bunch first, and the rival lets it pass, or calls it.
fn after_tucking(bunch: Bunch, is_called: Bool) -> Game {
  var game = stacked_game([70, 120], [bunch], [20])
  expect game.load(:you, Bundle { bunch, wrap: :tucked })
  if is_called { expect game.call(:rival) }
  game
}

test "whether a bundle is a bluff is among the secrets, until it's called" {
  claim differ_only_in_secrets(after_tucking(10, false), after_tucking(35, false), :you)
  claim not differ_only_in_secrets(after_tucking(10, true), after_tucking(35, true), :you)
}
