// What it means for a load to be possible, given all that a rider has seen. None of this runs. It's
// what deduce.stet is proved against, so it calls nothing there.
import ./cards { Bunch, deck }
import ./rider { Outline }
import ./sight { Sight }

// The other rider could be carrying this many kilos now.
pub spec fn could_carry(sight: Sight, load: Int) -> Bool {
  any stack: List<Bunch> {
    could_hide(sight, stack) and load == weight(sight.them.open) + weight(stack)
  }
}

// They could bring this many to the next slope.
pub spec fn could_bring(sight: Sight, load: Int) -> Bool {
  if sight.have_they_loaded { return could_carry(sight, load) }
  any stack: List<Bunch> {
    any next: Bunch {
      could_hide(sight, stack) and adds_up(sight.them, stack, next, load)
    }
  }
}

// The next bunch is one that they'd still have, and it brings them to that load.
pub spec fn adds_up(them: Outline, bunches: [Bunch], next: Bunch, load: Int) -> Bool {
  is_left(them, bunches, next) and load == weight(them.open) + weight(bunches) + next
}

// These bunches, from the bottom up, could be the ones they've loaded since the last falter.
pub spec fn could_hide(sight: Sight, stack: [Bunch]) -> Bool {
  stack.size == sight.them.covers.size and agrees(sight, stack)
}

// Each bunch was still there to be played, suits its wrap or is the one that a call showed, and let
// the lorry up its slope.
pub spec fn agrees(sight: Sight, stack: [Bunch]) -> Bool {
  top = stack.last() else return true
  layer = stack.size - 1
  layer < sight.them.covers.size
    and agrees(sight, stack[..layer])
    and is_left(sight.them, stack[..layer], top)
    and sight.them.covers[layer].could_be(top)
    and fits_slope(sight, layer, weight(stack))
}

// If a slope has been climbed with that layer on top, these kilos were within its limit.
pub spec fn fits_slope(sight: Sight, layer: Int, kilos: Int) -> Bool {
  survived = sight.them.covers.size - (if sight.have_they_loaded { 1 } else { 0 })
  if layer < 0 or layer >= survived { return true }
  stop = sight.stop - survived + layer
  if stop < 0 or stop >= sight.road.size or layer >= sight.me.bundles.size { return false }
  mine = weight(sight.me.open) + weight(sight.me.bundles.map(bundle => bundle.bunch)[..layer + 1])
  mine + weight(sight.them.open) + kilos <= sight.road[stop].limit
}

pub spec fn is_unrevealed(them: Outline, bunch: Bunch) -> Bool {
  deck.has(bunch) and not them.open.has(bunch) and not them.sold.has(bunch)
}

pub spec fn is_unseen(them: Outline, bunch: Bunch) -> Bool {
  is_unrevealed(them, bunch) and every cover in them.covers {
    if cover is :lifted(bundle) { bundle.bunch != bunch }
  }
}

pub spec fn is_left(them: Outline, bunches: [Bunch], bunch: Bunch) -> Bool {
  is_unrevealed(them, bunch) and not bunches.has(bunch)
}

pub spec fn weight(bunches: [Bunch]) -> Int { bunches.sum(bunch => Int(bunch)) }
