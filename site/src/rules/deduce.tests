import ./game { Game, Side }
import ./helpers { load_both, moments, played, stacked_game }

test "a slope survived rules out the loads that would have stopped the lorry" {
  // A heap hides 15 to 50 kg, and beside your 30 kg there was only room for 40.
  game = played([70, 200], [30], [35])
  expect loads_now(game.sight(:you)) == [15, 20, 25, 30, 35, 40]
}

test "a reveal gives the load exactly, and a card that was seen can't come again" {
  game = played([60, 200], [50], [20])
  expect loads_now(game.sight(:you)) == [20]
  expect loads_ahead(game.sight(:you)) == [25, 30, 35, 45, 50, 55, 60, 65, 70]
}

test "a bunch that must be under the leaves can't be the next one too" {
  // Beside your 30 kg there was only room for 5, so the rival can't come to 5 + 5.
  game = played([35, 200], [30], [5])
  expect loads_ahead(game.sight(:you)) == [15, 20, 25, 30, 35, 40, 45, 50, 55]
}

test "the forecast sorts the possible loads by who would push" {
  var game = stacked_game([65], [45], [35])
  expect game.load(:you, Bundle.honest(45))
  expect forecast(game.sight(:rival), 35) == [
    Band { outcome: :pulled, loads: [15, 20, 25, 30] },
    Band { outcome: :both_push, loads: [35] },
    Band { outcome: :they_push, loads: [40, 45, 50] },
  ]
}

test "a lifted bunch is known, and so can't be the one below it or the next" {
  var game = played([70, 80, 200], [35], [5, 30])
  expect game.load(:rival, Bundle.honest(30)) and game.call(:you)
  expect loads_now(game.sight(:you)) == [35, 40, 45, 50, 55, 65]
  expect unseen(game.sight(:you).them) == [5, 10, 15, 20, 25, 35, 40, 45, 50]

  // The slope leaves room for only the 5 below it.
  expect game.load(:you, Bundle.honest(10)) and game.climb().outcome == :pulled
  expect loads_ahead(game.sight(:you)) == [45, 50, 55, 60, 70, 75, 80, 85]
}

fn suspicion_after(first: Bundle) -> F64 {
  var game = stacked_game([10, 200], [15, 50], [25, 5])
  load_both(edit game, first, Bundle.honest(25))
  _ = game.climb()
  load_both(edit game, Bundle.honest(50), Bundle.honest(5))
  small: List<Bunch> = [20]
  guess_stacks(game.sight(:rival)).get(small) else panic("a heap may hide 20 kg")
}

test "a rider who is caught bluffing is believed less" {
  expect suspicion_after(Bundle.disguised(15)) == 0.5
  expect suspicion_after(Bundle.honest(15)) == 0.25
}

test "a bluff that a call has shown counts against a rider too, and the odds allow for it" {
  var game = stacked_game([200, 200, 200], [15, 50, 10], [25, 5])
  expect game.load(:you, Bundle.disguised(15))

  // A stranger heaps 15, 20 or 25 one time in three, 30, 35 or 40 two in three, and 45 or 50
  // always.
  expect (chance_of_bluff(game.sight(:rival)) - 1.0 / 5.0).abs() < 1e-9
  expect game.call(:rival) and game.load(:rival, Bundle.honest(25))
  _ = game.climb()
  expect chance_of_wrap(Bundle.disguised(20), game.you.outline()) == 0.5
}

// A slow model, which reads the game's own records and not a Sight. It asks whether some order of
// these bunches, under that rider's lowest leaves, agrees with each wrap, call and slope.
fn can_stack(game: Game, side: Side, bunches: [Int]) -> Bool {
  if bunches.is_empty() { return true }
  rider = game.rider(side)
  if game.climbs.get(rider.revealed.size + bunches.size - 1) is some(climb) {
    beside = weigh(if side == :rival { climb.mine } else { climb.theirs })
    if beside + weigh(rider.open) + bunches.sum() > climb.limit { return false }
  }

  is_tucked = rider.bundles[bunches.size - 1].wrap == :tucked
  wager = game.wagers.get(rider.revealed.size + bunches.size - 1)
  for top in bunches {
    if wager is some(made) and made.owner == side and made.is_called and top != made.bundle.bunch {
      continue
    }

    is_covered = if is_tucked { top <= 40 } else { top >= 15 }
    if is_covered and can_stack(game, side, bunches.filter(bunch => bunch != top)) { return true }
  }

  false
}

// Tries every set of the rider's cards that haven't come to light. It returns what they may carry
// now, and what they may carry with one more card.
fn search(game: Game, side: Side) -> (List<Int>, List<Int>) {
  rider = game.rider(side)
  cards = deck.filter(card => not rider.revealed.any(seen => seen.bunch == card))
  var sets: List<List<Int>> = [[]]
  for card in cards { sets.append(sets.map(set => set + [Int(card)])) }

  var now = Set<Int>(), later = Set<Int>()
  for set in sets {
    if set.size != rider.bundles.size or not can_stack(game, side, set) { continue }
    load = weigh(rider.open) + set.sum()
    now.add(load)
    for card in cards {
      if not set.has(card) { later.add(load + card) }
    }
  }

  weights = List.filled_by(276, kilos => kilos)
  (weights.filter(kilos => now.has(kilos)), weights.filter(kilos => later.has(kilos)))
}

fn expect_exact_loads(game: Game) {
  for side in Side.all {
    rider = game.rider(side)
    sight = game.sight(side.other())
    (now, later) = search(game, side)
    has_loaded = rider.revealed.size + rider.bundles.size > game.climbs.size
    expect loads_now(sight) == now and now.has(rider.kilos())
    expect loads_ahead(sight) == if has_loaded { now } else { later }
  }
}

test "the possible loads are those that a search finds, and include the truth" (seed: u32) {
  set_time_limit(120s)
  games = moments(seed)
  climbs = games[games.size - 1].climbs
  for game in games {
    expect_exact_loads(game)
    if climbs.get(game.climbs.size) is some(next) {
      expect loads_ahead(game.sight(:you)).has(weigh(next.theirs))
    }
  }
}

test "the search agrees too on a ride so light that all seven bundles stay hidden" {
  games = moments(3, choices: 1, call_rate: each(0.0, 0.5, 1.0))
  expect games[games.size - 1].rival.bundles.size == 7
  for game in games { expect_exact_loads(game) }
}
