import ./helpers { played, stacked_game }

test "the riders load once each, and take turns to go first" {
  var game = stacked_game([70, 100], [10, 20], [15, 25])
  expect not game.load(:rival, Bundle.honest(15))
  expect game.load(:you, Bundle.honest(10))
  expect not game.load(:you, Bundle.honest(20))
  expect game.sight(:rival).have_they_loaded and not game.sight(:you).have_they_loaded
  expect game.load(:rival, Bundle.honest(15))
  _ = game.climb()
  expect game.turn == :load(:rival)
  expect not game.sight(:rival).have_they_loaded
}

test "the bigger load wins, however much the other rider sold" {
  game = played([60, 200], [50, 45], [20, 30])
  expect game.turn == :finished
  expect (game.you.kilos(), game.rival.kilos()) == (45, 50)
  expect game.winner() == :rival
}

test "roadside sales break a tie, and otherwise it's a draw" {
  expect played([50, 200], [50, 45], [20, 25]).winner() == :you
  expect played([200, 200], [10, 35], [20, 25]).winner() is none
}

test "both riders are dealt a whole deck" (seed: u32) {
  game = deal(seed)
  expect game.you.unplayed.sorted() == deck and game.rival.unplayed.sorted() == deck
}

test "no bunch is made or lost on the way up" (seed: u32) {
  var game = deal(seed), rng = random.new(seed)
  while game.turn != :finished {
    while game.turn is :load(side) {
      expect game.load(side, Bundle.disguised(game.rider(side).hand()[rng.below(4)]))
    }

    _ = game.climb()
    for rider in [game.you, game.rival] {
      expect (rider.unplayed + rider.load() + rider.sold).sorted() == deck
    }
  }
}
