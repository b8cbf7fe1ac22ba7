import random
import ./game { Game, deal }
import ./helpers { load_both, played, stacked_game }

test "a slope survived rules out the loads that would have stopped the lorry" {
  // A heap hides 15 to 50 kg, and beside your 30 kg there was only room for 40.
  game = played([70, 200], [30], [35])
  expect loads_now(game.sight(:you)) == [15, 20, 25, 30, 35, 40]
}

test "a reveal gives the load exactly, and a card that was seen can't come again" {
  game = played([60, 200], [50], [20])
  expect loads_now(game.sight(:you)) == [20]
  expect loads_ahead(game.sight(:you)) == [25, 30, 35, 45, 50, 55, 60, 65, 70]
}

test "the forecast sorts the possible loads by who would push" {
  var game = stacked_game([65], [45], [35])
  expect game.load(:you, Bundle.honest(45))
  expect forecast(game.sight(:rival), 35) == [
    Band { outcome: :pulled, loads: [15, 20, 25, 30] },
    Band { outcome: :both_push, loads: [35] },
    Band { outcome: :they_push, loads: [40, 45, 50] },
  ]
}

fn suspicion_after(first: Bundle) -> F64 {
  var game = stacked_game([10, 200], [15, 50], [25, 5])
  load_both(edit game, first, Bundle.honest(25))
  _ = game.climb()
  load_both(edit game, Bundle.honest(50), Bundle.honest(5))
  small: List<Bunch> = [20]
  guess_hidden(game.sight(:rival)).get(small) else panic("a heap may hide 20 kg")
}

test "a rider who is caught bluffing is believed less" {
  expect suspicion_after(Bundle.disguised(15)) == 0.5
  expect suspicion_after(Bundle.honest(15)) == 0.25
}

// A slow model. It tries every order of cards under the rival's leaves, and keeps those that agree
// with the record of each slope.
fn search(game: Game, hidden: [Bunch], edit found: Set<Int>) {
  load = weigh(game.rival.open) + weigh(hidden)
  if not hidden.is_empty() {
    climb = game.climbs[game.rival.uncovered.size + hidden.size - 1]
    if weigh(climb.mine) + load > climb.limit { return }
  }

  if hidden.size == game.rival.hidden.size {
    found.add(load)
    return
  }

  for bunch in deck {
    if hidden.has(bunch) or game.rival.uncovered.any(seen => seen.bunch == bunch) { continue }
    if game.rival.hidden[hidden.size].wrap.can_hide(bunch) {
      search(game, hidden + [bunch], edit found)
    }
  }
}

test "the possible loads are those that a search finds, and include the truth" (seed: u32) {
  var game = deal(seed), rng = random.new(seed)
  while game.turn != :finished {
    var forecasts = List<List<Int>>()
    while game.turn is :load(side) {
      forecasts.push(loads_ahead(game.sight(:you)))
      bunch = game.rider(side).hand()[rng.below(4)]
      expect game.load(
        side,
        if rng.chance(0.5) { Bundle.honest(bunch) } else { Bundle.disguised(bunch) },
      )
    }

    for loads in forecasts { expect loads.has(game.rival.kilos()) }
    _ = game.climb()
    loads = loads_now(game.sight(:you))
    expect loads.has(game.rival.kilos())

    // The search takes too long under more bundles than this.
    if game.rival.hidden.size > 4 { continue }
    var found = Set<Int>()
    search(game, [], edit found)
    expect Set.of(loads) == found
  }
}
