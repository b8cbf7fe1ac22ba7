// What a rider can work out about the other's load, from the wraps, the calls and the slopes
// survived.
import ./cards { Bunch, Bundle, Cover, deck, weigh }
import ./possible {
  adds_up, agrees, could_bring, could_carry, could_hide, fits_slope, is_left, is_unrevealed,
  is_unseen, weight,
}
import ./rider { Outline }
import ./road { Outcome, outcome_of }
import ./sight { Sight }

part proofs/deduce

// Each set of bunches that may have been loaded since the last falter, lightest first, and how
// likely it is beside the others.
pub type Guesses = Map<List<Bunch>, F64>

// The cards that no falter has revealed. A lifted bunch is among them, as its own layer's only fit.
pub fn unrevealed(them: Outline) -> List<Bunch> {
  claim every bunch: Bunch { result.has(bunch) == is_unrevealed(them, bunch) }

  deck.filter(bunch => not them.open.has(bunch) and not them.sold.has(bunch))
}

pub fn unseen(them: Outline) -> List<Bunch> {
  claim every bunch: Bunch { result.has(bunch) == is_unseen(them, bunch) }

  unrevealed(them)
    .filter(bunch => not them.covers.any(cover => cover is :lifted(seen) and seen.bunch == bunch))
}

pub fn guess_stacks(sight: Sight) -> Guesses {
  claim misses_none(sight, result, sight.them.covers.size)
  claim invents_none(sight, result, sight.them.covers.size)

  survived = sight.them.covers.size - (if sight.have_they_loaded { 1 } else { 0 })
  var guesses: Guesses = Map()
  guesses[List<Bunch>()] = 1.0
  proof stack_is_possible(sight, [], [])
  for layer, cover in sight.them.covers {
    invariant misses_none(sight, guesses, layer)
    invariant invents_none(sight, guesses, layer)

    spec shorter = guesses
    guesses = add_bundle(guesses, cover, sight.them)
    spec longer = guesses
    if layer < survived {
      limit = sight.road[sight.stop - survived + layer].limit
      mine = weigh(sight.me.load()[..sight.me.open.size + layer + 1])
      prove mine
        == weight(sight.me.open) + weight(sight.me.bundles.map(bundle => bundle.bunch)[..layer + 1])
      guesses.retain((bunches, _) => mine + weigh(sight.them.open) + weigh(bunches) <= limit)
    }

    prove every bunches, _ in longer {
      if fits_slope(sight, layer, weight(bunches)) { guesses.has(bunches) }
    }

    prove every bunches, _ in guesses {
      longer.has(bunches) and fits_slope(sight, layer, weight(bunches))
    }

    prove every stack: List<Bunch> {
      if stack.size == layer + 1 and agrees(sight, stack) { is_guessed(guesses, stack) }
    } by {
      stack_is_kept(sight, shorter, longer, guesses, layer, stack)
    }

    prove every bunches, _ in guesses {
      bunches.size == layer + 1 and is_possible(sight, bunches)
    } by {
      guess_is_possible(sight, shorter, layer, bunches)
    }
  }

  guesses
}

fn add_bundle(guesses: Guesses, cover: Cover, them: Outline) -> Guesses {
  claim extends_all(guesses, cover, them, result)
  claim every guess, _ in result { is_extension(guesses, cover, them, guess) }

  var longer: Guesses = Map()
  cards = unrevealed(them)
  for done, bunch in cards {
    invariant every card in cards[..done] {
      every below, _ in guesses {
        if cover.could_be(card) and not below.has(card) { is_guessed(longer, below + [card]) }
      }
    }

    if not cover.could_be(bunch) { continue }
    chance = chance_of_wrap(Bundle { bunch, wrap: cover.wrap() }, them)
    spec earlier = longer
    for bunches, likelihood in guesses {
      invariant every guess, _ in longer { is_extension(guesses, cover, them, guess) }
      invariant every guess, _ in earlier { longer.has(guess) }
      invariant every below, _ in guesses {
        if not _rest.has(below) and not below.has(bunch) { is_guessed(longer, below + [bunch]) }
      }

      if bunches.has(bunch) { continue }
      longer.get_or_insert((bunches + [bunch]).sorted(), 0.0) += likelihood * chance
    }
  }

  longer
}

// How likely this rider is to wrap that bunch in that way, going by their bluffs that have come to
// light. A stranger is taken to bluff one time in three.
fn chance_of_wrap(bundle: Bundle, them: Outline) -> F64 {
  if not can_disguise(bundle.bunch) { return 1.0 }
  history = them.seen_bundles()
  chances = history.count(seen => can_disguise(seen.bunch))
  bluffs = history.count(seen => seen.is_bluff())
  rate = F64(bluffs + 1) / F64(chances + 3)
  if bundle.is_bluff() { rate } else { 1.0 - rate }
}

// How likely it is that the bundle which the other rider has just loaded is a bluff.
pub fn chance_of_bluff(sight: Sight) -> F64 {
  cover = sight.them.covers.last() else panic("they have just loaded")
  var bluffs = 0.0, all = 0.0
  for below, likelihood in guess_stacks(sight.before_they_loaded()) {
    for bunch in unrevealed(sight.them) {
      if below.has(bunch) or not cover.could_be(bunch) { continue }
      bundle = Bundle { bunch, wrap: cover.wrap() }
      chance = likelihood * chance_of_wrap(bundle, sight.them)
      all += chance
      if bundle.is_bluff() { bluffs += chance }
    }
  }

  bluffs / all
}

fn can_disguise(bunch: Bunch) -> Bool { Bundle.disguised(bunch).is_bluff() }

// Every weight that the other rider's load may have now, lightest first.
pub fn loads_now(sight: Sight) -> List<Int> {
  claim every load: Int { result.has(load) == could_carry(sight, load) }
  claim is_rising(result)

  guesses = guess_stacks(sight)
  loads = guesses.map((bunches, _) => weigh(sight.them.open) + weigh(bunches))
  prove every load: Int { loads.has(load) == could_carry(sight, load) } by {
    guesses_give_loads_now(sight, guesses, load)
  }

  in_order(loads)
}

// What their load may have been at the foot of the slope that the lorry has just pulled, going by
// what was known there.
pub fn loads_before_last_slope(sight: Sight) -> List<Int> {
  require sight.stop > 0

  loads_now(Sight { ..sight.before_they_loaded(), stop: sight.stop - 1, have_they_loaded: true })
}

// Every weight that it may have on the next slope, which counts the bunch that they may have still
// to load.
pub fn loads_ahead(sight: Sight) -> List<Int> {
  claim every load: Int { result.has(load) == could_bring(sight, load) }
  claim is_rising(result)

  if sight.have_they_loaded { return loads_now(sight) }
  guesses = guess_stacks(sight)
  loads = with_next_bunch(sight, guesses)
  prove every load: Int { loads.has(load) == could_bring(sight, load) } by {
    guesses_give_loads_ahead(sight, guesses, load)
  }

  in_order(loads)
}

fn with_next_bunch(sight: Sight, guesses: Guesses) -> List<Int> {
  claim every load in result { is_next_load(sight, guesses, load) }
  claim every bunches, _ in guesses {
    every next: Bunch {
      if is_left(sight.them, bunches, next) {
        result.has(weight(sight.them.open) + weight(bunches) + next)
      }
    }
  }

  cards = unrevealed(sight.them)
  var loads = List<Int>()
  for bunches, _ in guesses {
    invariant every done, _ in guesses {
      every card: Bunch {
        if not _rest.has(done) and is_left(sight.them, done, card) {
          loads.has(weight(sight.them.open) + weight(done) + card)
        }
      }
    }

    spec earlier = loads
    for place, next in cards {
      invariant every load in earlier { loads.has(load) }
      invariant every card in cards[..place] {
        bunches.has(card) or loads.has(weight(sight.them.open) + weight(bunches) + card)
      }

      if not bunches.has(next) { loads.push(weigh(sight.them.open) + weigh(bunches) + next) }
    }
  }

  loads
}

spec fn is_rising(loads: [Int]) -> Bool {
  every place in 1..loads.size { loads[place - 1] < loads[place] }
}

fn in_order(loads: [Int]) -> List<Int> {
  claim every load: Int { result.has(load) == loads.has(load) }
  claim is_rising(result)

  var distinct = List<Int>()
  for load in Set.of(loads) { distinct.push(load) }
  distinct.sorted()
}

// A run of the other rider's possible loads, all of which end the next slope in the same way.
pub data Band { outcome: Outcome, loads: List<Int> }

pub fn forecast(sight: Sight, bunch: Bunch) -> List<Band> {
  claim result.flat_map(band => band.loads) == loads_ahead(sight)
  claim every band in result {
    not band.loads.is_empty() and every load in band.loads {
      band.outcome == outcome_of(sight.me.kilos() + bunch, load, sight.road[sight.stop].limit)
    }
  }

  var bands = List<Band>()
  loads = loads_ahead(sight)
  for done, load in loads {
    invariant bands.flat_map(band => band.loads) == loads[..done]

    outcome = outcome_of(sight.me.kilos() + bunch, load, sight.limit())
    if bands.last()?.outcome != outcome { bands.push(Band { outcome, loads: [] }) }
    bands[bands.size - 1].loads.push(load)
  }

  bands
}
