part of deduce

// The lemmas for deduce.stet. A stack has its bunches in the order that they were loaded, and a
// guess is a stack that has been sorted.

spec fn is_guessed(guesses: Guesses, stack: [Bunch]) -> Bool {
  any bunches, _ in guesses { is_permutation(bunches, stack) }
}

spec fn is_possible(sight: Sight, bunches: [Bunch]) -> Bool {
  any stack: List<Bunch> { agrees(sight, stack) and is_permutation(bunches, stack) }
}

spec fn misses_none(sight: Sight, guesses: Guesses, layers: Int) -> Bool {
  every stack: List<Bunch> {
    if stack.size == layers and agrees(sight, stack) { is_guessed(guesses, stack) }
  }
}

spec fn invents_none(sight: Sight, guesses: Guesses, layers: Int) -> Bool {
  every bunches, _ in guesses { bunches.size == layers and is_possible(sight, bunches) }
}

spec fn extends_all(guesses: Guesses, cover: Cover, them: Outline, longer: Guesses) -> Bool {
  every bunches, _ in guesses {
    every bunch: Bunch {
      if is_left(them, bunches, bunch) and cover.could_be(bunch) {
        is_guessed(longer, bunches + [bunch])
      }
    }
  }
}

spec fn is_extension(guesses: Guesses, cover: Cover, them: Outline, guess: [Bunch]) -> Bool {
  any bunches, _ in guesses {
    any bunch: Bunch {
      is_left(them, bunches, bunch)
        and cover.could_be(bunch)
        and is_permutation(guess, bunches + [bunch])
    }
  }
}

proof fn stack_is_kept(
  sight: Sight,
  before: Guesses,
  longer: Guesses,
  kept: Guesses,
  layer: Int,
  stack: List<Bunch>,
) {
  require 0 <= layer < sight.them.covers.size, misses_none(sight, before, layer)
  require extends_all(before, sight.them.covers[layer], sight.them, longer)
  require every bunches, _ in longer {
    if fits_slope(sight, layer, weight(bunches)) { kept.has(bunches) }
  }

  require stack.size == layer + 1, agrees(sight, stack)
  claim is_guessed(kept, stack)

  prove every bunches, _ in before {
    if is_permutation(bunches, stack[..layer]) { is_guessed(longer, stack) }
  } by {
    prove is_left(sight.them, bunches, stack[layer])
    prove is_permutation(bunches + [stack[layer]], stack)
  }

  prove every bunches, _ in longer {
    if is_permutation(bunches, stack) { kept.has(bunches) }
  }
}

proof fn stack_is_possible(sight: Sight, stack: List<Bunch>, guess: [Bunch]) {
  require stack.size <= Size.max_items(), agrees(sight, stack), is_permutation(guess, stack)
  claim is_possible(sight, guess)
}

proof fn top_is_possible(sight: Sight, bunches: [Bunch], bunch: Bunch, guess: [Bunch]) {
  require bunches.size < sight.them.covers.size, is_possible(sight, bunches)
  require is_left(sight.them, bunches, bunch), sight.them.covers[bunches.size].could_be(bunch)
  require is_permutation(guess, bunches + [bunch]), fits_slope(sight, bunches.size, weight(guess))
  claim guess.size == bunches.size + 1 and is_possible(sight, guess)

  prove every stack: List<Bunch> {
    if agrees(sight, stack) and is_permutation(bunches, stack) { is_possible(sight, guess) }
  } by {
    prove is_permutation(guess, stack + [bunch])
    prove agrees(sight, stack + [bunch])
  }
}

proof fn guess_is_possible(sight: Sight, before: Guesses, layer: Int, guess: [Bunch]) {
  require 0 <= layer < sight.them.covers.size, invents_none(sight, before, layer)
  require is_extension(before, sight.them.covers[layer], sight.them, guess)
  require fits_slope(sight, layer, weight(guess))
  claim guess.size == layer + 1 and is_possible(sight, guess)

  prove every bunches, _ in before {
    every bunch: Bunch {
      if is_left(sight.them, bunches, bunch)
          and sight.them.covers[layer].could_be(bunch)
          and is_permutation(guess, bunches + [bunch]) {
        guess.size == layer + 1 and is_possible(sight, guess)
      }
    }
  } by {
    top_is_possible(sight, bunches, bunch, guess)
  }
}

spec fn is_load(sight: Sight, guesses: Guesses, load: Int) -> Bool {
  any bunches, _ in guesses { load == weight(sight.them.open) + weight(bunches) }
}

spec fn is_next_load(sight: Sight, guesses: Guesses, load: Int) -> Bool {
  any bunches, _ in guesses {
    any next: Bunch { adds_up(sight.them, bunches, next, load) }
  }
}

proof fn guesses_give_loads_now(sight: Sight, guesses: Guesses, load: Int) {
  require misses_none(sight, guesses, sight.them.covers.size)
  require invents_none(sight, guesses, sight.them.covers.size)
  claim could_carry(sight, load) == is_load(sight, guesses, load)

  prove every stack: List<Bunch> {
    if could_hide(sight, stack) and load == weight(sight.them.open) + weight(stack) {
      is_load(sight, guesses, load)
    }
  } by {
    prove every bunches, _ in guesses {
      if is_permutation(bunches, stack) { weight(bunches) == weight(stack) }
    }
  }

  prove every bunches, _ in guesses {
    if load == weight(sight.them.open) + weight(bunches) { could_carry(sight, load) }
  } by {
    guess_is_carried(sight, bunches)
  }
}

proof fn guess_is_carried(sight: Sight, bunches: [Bunch]) {
  require bunches.size == sight.them.covers.size, is_possible(sight, bunches)
  claim could_carry(sight, weight(sight.them.open) + weight(bunches))

  prove every stack: List<Bunch> {
    if agrees(sight, stack) and is_permutation(bunches, stack) {
      could_hide(sight, stack) and weight(bunches) == weight(stack)
    }
  }
}

proof fn guesses_give_loads_ahead(sight: Sight, guesses: Guesses, load: Int) {
  require misses_none(sight, guesses, sight.them.covers.size)
  require invents_none(sight, guesses, sight.them.covers.size), not sight.have_they_loaded
  claim could_bring(sight, load) == is_next_load(sight, guesses, load)

  prove every stack: List<Bunch> {
    every next: Bunch {
      if could_hide(sight, stack) and adds_up(sight.them, stack, next, load) {
        is_next_load(sight, guesses, load)
      }
    }
  } by {
    prove every bunches, _ in guesses {
      if is_permutation(bunches, stack) { adds_up(sight.them, bunches, next, load) }
    }
  }

  prove every bunches, _ in guesses {
    every next: Bunch {
      if adds_up(sight.them, bunches, next, load) { could_bring(sight, load) }
    }
  } by {
    guess_is_brought(sight, bunches, next, load)
  }
}

proof fn guess_is_brought(sight: Sight, bunches: [Bunch], next: Bunch, load: Int) {
  require bunches.size == sight.them.covers.size, is_possible(sight, bunches)
  require not sight.have_they_loaded, adds_up(sight.them, bunches, next, load)
  claim could_bring(sight, load)

  prove every stack: List<Bunch> {
    if agrees(sight, stack) and is_permutation(bunches, stack) {
      could_hide(sight, stack) and adds_up(sight.them, stack, next, load)
    }
  }
}
