// Whole rides on the page, held to a game that the test plays by the rules, and to each other.
import test_tabs { BrowserTab, becomes_true, css, wait }
import ./page_helpers {
  SameSeed, caption, hand, headline, leave, load, loads_in, numbers, passing_seed, ride_on,
  start_ride, wait_for_both, winnings,
}
import ./people { person_of }
import ./rules/cards { Bundle, Wrap, deck, weigh }
import ./rules/deduce { loads_ahead, loads_now }
import ./rules/game { Game, Side, deal }
import ./rules/rival { Rival }
import ./seeds { Seeds }

// Both the words and the pips give just these loads.
fn expect_forecast(tab: BrowserTab, loads: [Int]) {
  expect tab.texts(css(".bands b")).flat_map(words => loads_in(words)) == loads
  expect tab.count(css(".pips i")) == loads.size
  expect tab.count(css(loads.map(kilos => ".pips i[title='{kilos} kg']").join(", "))) == loads.size
}

// The page shows what's open, lifted and sold of the rival's, and of the rest only the wraps.
fn expect_rival_shown(tab: BrowserTab, game: Game, name: Str) {
  rider = game.rival
  called = game.wagers
    .filter(wager => wager.owner == :rival and wager.is_called)
    .map(wager => wager.bundle)
  expect tab.texts(css(".rival .tag"))
    == rider.open.map(bunch => "{bunch}")
      + rider.bundles.map(bundle => if called.has(bundle) { "{bundle.bunch}" } else { "?" })
  for wrap in Wrap.all {
    expect tab.count(css(".rival .{wrap.name}"))
      == rider.bundles.count(bundle => bundle.wrap == wrap and not called.has(bundle))
  }

  layers = rider.open.map(bunch => "{bunch} kg uncovered")
    + rider.bundles.map(bundle => if called.has(bundle) {
      "{bundle.bunch} kg uncovered"
    } else {
      "a {bundle.wrap.name} bundle"
    })

  spoken = if layers.is_empty() { "nothing" } else { layers.join(", ") }
  expect tab.name_of(css(".drawing [role=img]")).ends_with("{name} carries {spoken}.")

  left = deck.filter(card => not (rider.revealed + called).any(seen => seen.bunch == card))
  expect numbers(tab, ".mini:not(.seen)") == left.map(card => Int(card))
  settled = game.sight(:you).settled_wagers()
  expect winnings(tab) == Side.all.map(side => 5 * settled.count(wager => wager.winner() == side))
  loads = loads_now(game.sight(:you))
  (least, most) = (loads[0], loads[loads.size - 1])
  expect tab.texts(css(".theirs dd"))
    == [if least == most { "{least} kg" } else { "{least}–{most} kg" }]
}

fn play_rival(edit game: Game, rival: Rival, seed: Int) {
  if game.turn != :load(:rival) { return }
  if game.can_call(:rival) and rival.calls(game.sight(:rival), seed) { expect game.call(:rival) }
  bundle = rival.choose(game.sight(:rival), seed)
  expect game.load(:rival, bundle)
}

// Plays the second heaviest card at each village, both on the page and in a game of the test's own,
// where the rival's cards can be seen. It calls any bundle of the rival's that's in that wrap.
fn ride_beside_rules(tab: BrowserTab, rival: Rival, seed: Int, doubted: Wrap? = none) -> Game {
  name = person_of(rival).called
  var game = deal(seed)
  expect numbers(tab, ".limit") == game.road.map(slope => slope.limit)
  while game.turn != :finished {
    play_rival(edit game, rival, seed)
    news = if game.leader == :rival and game.rival.bundles.last() is some(bundle) {
      "{name} has loaded a {bundle.wrap.name} bundle."
    } else {
      "You load first"
    }

    expect tab.has_text(css(".caption p"), news)
    expect tab.is_visible("Call the bluff") == (game.leader == :rival)
    if game.leader == :rival and game.rival.bundles.last()?.wrap == doubted {
      tab.click("Call the bluff")
      expect game.call(:you)
    }

    limit = game.road[game.climbs.size].limit
    expect tab.has_text(css(".forecast"), "limit is {limit} kg.")
    expect hand(tab) == game.you.hand().map(card => Int(card))
    expect_rival_shown(tab, game, name)
    expect_forecast(tab, loads_ahead(game.sight(:you)))

    bunch = game.you.hand()[2]
    tab.click("{bunch} kg bunch")
    carried = game.you.kilos() + bunch
    expect tab.has_text(css(".forecast"), "You'd carry {carried} kg of the {limit}.")
    expect_forecast(tab, loads_ahead(game.sight(:you)))
    load(tab, bunch)
    expect game.load(:you, Bundle.honest(bunch))
    play_rival(edit game, rival, seed)
    wait_for_both(tab)
    sums = "You carry {carried} kg, and the lorry can pull {limit} kg in all."
    if game.wagers[game.climbs.size].is_called {
      expect caption(tab).contains(" called, and ") and caption(tab).ends_with(" 5 kg. {sums}")
    } else {
      expect caption(tab) == sums
    }

    expect_rival_shown(tab, game, name)
    expect_forecast(tab, loads_now(game.sight(:you)))

    expect becomes_true(5s, () => headline(tab) != "Hold tight…")
    expect (headline(tab) == "The engine groans!") == (game.climb().outcome != :pulled)
    ride_on(tab)
  }

  game
}

test "each rival plays the cards that the rules choose, and the page keeps them hidden"
    with test_tabs, Seeds = SameSeed { seed: 7 } {
  set_time_limit(120s)
  rival = each(Rival.deo, Rival.claudine, Rival.gerard)
  tab = start_ride(rival: person_of(rival).called)
  game = ride_beside_rules(tab, rival, 7, doubted: :heaped)
  expect numbers(tab, ".slopes tbody td:nth-child(3)")
    == game.climbs.map(climb => weigh(climb.theirs))
  tab.click("Ride again")
  expect tab.texts(css(".theirs dt")) == [person_of(rival).called]
}

// All that the page shows on the first slope, where you load your lightest card and Déo answers.
fn screens_on_first_slope(his_seed: Int) -> List<Text> {
  tab = start_ride()
  for seed in [passing_seed, his_seed] { Seeds.draw.answer_next(seed) }
  load(tab, hand(tab)[0])
  var screens = List<Text>()
  for _ in 0..4 {
    wait(1s)
    screens.push(tab.screen())
  }

  expect headline(tab) == "The lorry pulls you both"
  leave(tab)
  tab.close()
  screens
}

test "the screen is the same whichever bunch the rival has hidden"
    with test_tabs, Seeds = SameSeed { seed: 7 } {
  var game = deal(7)
  expect game.load(:you, Bundle.honest(game.you.hand()[0]))
  answers = List.filled_by(50, seed => game.rival_choice(:deo, seed))
  other = answers.find_where(bundle => bundle.wrap == answers[0].wrap and bundle != answers[0])
    else panic("Déo has only one bunch for that wrap")
  expect screens_on_first_slope(0) == screens_on_first_slope(other)
}

// Plays a village, where you load your lightest card and Déo chooses by that seed.
fn ride_lightly(edit game: Game, his_seed: Int) {
  while game.turn is :load(side) {
    lightest = Bundle.honest(game.you.hand()[0])
    expect game.load(side, if side == :you { lightest } else { game.rival_choice(:deo, his_seed) })
  }

  _ = game.climb()
}

// Finds a seed for each village, by which Déo shows the same wraps as by seed 0 over another load.
fn seeds_for_twin_ride() -> List<Int> {
  var game = deal(7), twin = deal(7), seeds = List<Int>()
  for _ in 0..7 {
    ride_lightly(edit game, 0)
    for seed in 1..200 {
      var tried = copy twin
      ride_lightly(edit tried, seed)
      if tried.rival.outline() == game.rival.outline()
          and tried.rival.kilos() != game.rival.kilos() {
        twin = tried
        seeds.push(seed)
        break
      }
    }
  }

  expect twin.rival.bundles.size == 7
  seeds
}

fn screens_on_light_ride(his_seeds: [Int]) -> List<Text> {
  tab = start_ride()
  for stop, seed in his_seeds {
    // You load first at every other village, where he draws once before he chooses his card.
    if stop % 2 == 0 { Seeds.draw.answer_next(passing_seed) }
    Seeds.draw.answer_next(seed)
  }

  var screens = List<Text>()
  for _ in 0..7 {
    for key in ["4", "3", "2", "1"] {
      screens.push(tab.screen())
      tab.press(key)
    }

    load(tab, hand(tab)[0])
    for _ in 0..4 {
      screens.push(tab.screen())
      wait(1200ms)
    }

    ride_on(tab)
  }

  screens.push(tab.screen())
  tab.close()
  screens
}

test "two rides with other loads under the rival's leaves look the same until the summit"
    with test_tabs, Seeds = SameSeed { seed: 7 } {
  set_time_limit(120s)
  var screens = screens_on_light_ride([0; 7]), twin = screens_on_light_ride(seeds_for_twin_ride())
  expect screens.pop() != twin.pop()
  expect screens == twin
}

// Rides with Déo to level loads at the summit.
fn expect_ending(seed: Int, verdict: Str, waving: [Str], wins: Int) {
  tab = start_ride()
  game = ride_beside_rules(tab, :deo, seed)
  expect game.market_kilos(:you) == game.market_kilos(:rival) and headline(tab) == verdict
  expect tab.count(css(".waving")) == waving.size
  for person in waving { expect tab.count(css(".waving[data-person={person}]")) == 1 }
  tab.click("Change rival")
  expect tab.texts(css(".tally")) == ["You've won {wins} of 1."]
}

test "a tie that your sales break is a win" with test_tabs, Seeds = SameSeed { seed: 285 } {
  set_time_limit(120s)
  expect_ending(285, "The market is yours!", ["esperance"], 1)
}

test "a tie that the rival's sales break is a loss" with test_tabs, Seeds = SameSeed { seed: 257 } {
  set_time_limit(120s)
  expect_ending(257, "Déo takes the market", ["deo"], 0)
}

test "after a draw both wave, and it isn't a win" with test_tabs, Seeds = SameSeed { seed: 299 } {
  set_time_limit(120s)
  expect_ending(299, "Honours even", ["esperance", "deo"], 0)
}
