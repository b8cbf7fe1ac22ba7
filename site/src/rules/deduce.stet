// What a rider can work out about the other's load, from the wraps and from the slopes survived.
import ./cards { Bunch, Bundle, Wrap, deck, weigh }
import ./rider { Outline }
import ./road { Outcome, outcome_of }
import ./sight { Sight }

// Each set of bunches that may be under the leaves, lightest first, and how likely it is beside
// the others.
pub type Guesses = Map<List<Bunch>, F64>

pub fn unseen(them: Outline) -> List<Bunch> {
  deck.filter(bunch => not them.open.has(bunch) and not them.sold.has(bunch))
}

pub fn guess_hidden(sight: Sight) -> Guesses {
  survived = sight.them.wraps.size - (if sight.have_they_loaded { 1 } else { 0 })
  var guesses: Guesses = Map()
  guesses[List<Bunch>()] = 1.0
  for layer, wrap in sight.them.wraps {
    guesses = add_bundle(guesses, wrap, sight.them)
    if layer < survived {
      limit = sight.road[sight.stop - survived + layer].limit
      mine = weigh(sight.me.load()[..sight.me.open.size + layer + 1])
      guesses.retain((hidden, _) => mine + weigh(sight.them.open) + weigh(hidden) <= limit)
    }
  }

  guesses
}

fn add_bundle(guesses: Guesses, wrap: Wrap, them: Outline) -> Guesses {
  var longer: Guesses = Map()
  for bunch in unseen(them) {
    if not wrap.can_hide(bunch) { continue }
    chance = chance_of_wrap(Bundle { bunch, wrap }, them)
    for hidden, likelihood in guesses {
      if hidden.has(bunch) { continue }
      longer.get_or_insert((hidden + [bunch]).sorted(), 0.0) += likelihood * chance
    }
  }

  longer
}

// How likely this rider is to wrap that bunch in that way, going by their bluffs that have come to
// light. A stranger is taken to bluff one time in three.
fn chance_of_wrap(bundle: Bundle, them: Outline) -> F64 {
  if not can_disguise(bundle.bunch) { return 1.0 }
  chances = them.uncovered.count(seen => can_disguise(seen.bunch))
  bluffs = them.uncovered.count(seen => seen.is_bluff())
  rate = F64(bluffs + 1) / F64(chances + 3)
  if bundle.is_bluff() { rate } else { 1.0 - rate }
}

fn can_disguise(bunch: Bunch) -> Bool { Bundle.disguised(bunch).is_bluff() }

// Every weight that the other rider's load may have now, lightest first.
pub fn loads_now(sight: Sight) -> List<Int> {
  in_order(guess_hidden(sight).map((hidden, _) => weigh(sight.them.open) + weigh(hidden)))
}

// The same for the next slope, which counts the bunch that they may have still to load.
pub fn loads_ahead(sight: Sight) -> List<Int> {
  if sight.have_they_loaded { return loads_now(sight) }
  var loads = List<Int>()
  for hidden, _ in guess_hidden(sight) {
    for next in unseen(sight.them) {
      if not hidden.has(next) { loads.push(weigh(sight.them.open) + weigh(hidden) + next) }
    }
  }

  in_order(loads)
}

fn in_order(loads: [Int]) -> List<Int> {
  var distinct = List<Int>()
  for load in Set.of(loads) { distinct.push(load) }
  distinct.sorted()
}

// A run of the other rider's possible loads, all of which end the next slope in the same way.
pub data Band { outcome: Outcome, loads: List<Int> }

pub fn forecast(sight: Sight, bunch: Bunch) -> List<Band> {
  var bands = List<Band>()
  for load in loads_ahead(sight) {
    outcome = outcome_of(sight.me.kilos() + bunch, load, sight.limit())
    if bands.last()?.outcome != outcome { bands.push(Band { outcome, loads: [] }) }
    bands[bands.size - 1].loads.push(load)
  }

  bands
}
