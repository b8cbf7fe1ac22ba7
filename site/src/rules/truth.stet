// Proves that the deductions never rule out the truth. None of this runs.
import ./cards { Bunch, Bundle, deck }
import ./climb { Climb, is_fair_climb }
import ./game { Game, Side }
import ./possible {
  adds_up, agrees, could_bring, could_carry, could_hide, fits_slope, is_left, weight,
}
import ./rider { Rider, is_played }
import ./sight { Sight }

// The deal makes this true, and every move keeps it so.
pub spec fn is_in_order(game: Game) -> Bool {
  survived = slopes_since_falter(game, :you)
  is_permutation(game.you.cards(), deck)
    and is_permutation(game.rival.cards(), deck)
    and survived == slopes_since_falter(game, :rival)
    and 0 <= survived <= game.climbs.size <= game.road.size
    and every layer in 0..survived {
      kilos_up_to(game.you, layer) + kilos_up_to(game.rival, layer)
        <= game.road[game.climbs.size - survived + layer].limit
    }
}

// How many slopes that rider has come up since the loads were last revealed.
spec fn slopes_since_falter(game: Game, side: Side) -> Int {
  has_loaded =
    game.turn == :climb or (side == game.leader and game.turn is :load(next) and next != side)
  (if side == :you { game.you } else { game.rival }).bundles.size - (if has_loaded { 1 } else { 0 })
}

spec fn stack_of(rider: Rider) -> [Bunch] { rider.bundles.map(bundle => bundle.bunch) }

spec fn kilos_up_to(rider: Rider, layer: Int) -> Int {
  require 0 <= layer < rider.bundles.size

  weight(rider.open) + weight(stack_of(rider)[..layer + 1])
}

// A rider's true load is always among those that the other works out, and so is what any card in
// their hand would bring it to.
pub proof fn true_load_is_possible(game: Game, side: Side, sight: Sight) {
  require is_in_order(game), identical(sight, game.sight(side.other()))

  spec rider = game.rider(side)
  claim could_carry(sight, rider.kilos())
  claim if not sight.have_they_loaded {
    every next in rider.unplayed { could_bring(sight, rider.kilos() + next) }
  }

  stack = stack_of(rider)
  true_stack_agrees(rider, sight, stack.size)
  prove could_hide(sight, stack)
  prove rider.kilos() == weight(rider.open) + weight(stack)
  prove every next in rider.unplayed { adds_up(sight.them, stack, next, rider.kilos() + next) } by {
    unplayed_card_is_left(rider, sight, next)
  }
}

proof fn true_stack_agrees(rider: Rider, sight: Sight, layers: Int) {
  require is_permutation(rider.cards(), deck), 0 <= layers <= rider.bundles.size
  require sight.them.open == rider.open, sight.them.sold == rider.sold
  require sight.them.covers.size == rider.bundles.size
  require every layer, bundle in rider.bundles { sight.them.covers[layer].could_be(bundle.bunch) }
  require every layer in 0..layers {
    fits_slope(sight, layer, weight(stack_of(rider)[..layer + 1]))
  }

  claim agrees(sight, stack_of(rider)[..layers])

  if layers > 0 {
    stack = stack_of(rider)
    true_stack_agrees(rider, sight, layers - 1)
    card_is_single(rider, stack[layers - 1])
    prove is_left(sight.them, stack[..layers - 1], stack[layers - 1])
  }
}

proof fn unplayed_card_is_left(rider: Rider, sight: Sight, card: Bunch) {
  require is_permutation(rider.cards(), deck), rider.unplayed.has(card)
  require sight.them.open == rider.open, sight.them.sold == rider.sold
  claim is_left(sight.them, stack_of(rider), card)

  card_is_single(rider, card)
  prove rider.unplayed.count_of(card) >= 1
  prove not rider.open.has(card), not rider.sold.has(card), not stack_of(rider).has(card)
  prove rider.cards().has(card)
  prove deck.has(card)
}

proof fn card_is_single(rider: Rider, card: Bunch) {
  require is_permutation(rider.cards(), deck)
  claim rider.unplayed.count_of(card)
      + rider.open.count_of(card)
      + stack_of(rider).count_of(card)
      + rider.sold.count_of(card)
    <= 1

  prove deck.count_of(card) <= 1
}

pub proof fn loading_keeps_order(game: Game, side: Side, bundle: Bundle, after: Game) {
  require is_played(game.rider(side), bundle, after.rider(side))
  require identical(after.rider(side.other()), game.rider(side.other()))
  require after.road == game.road,
    after.climbs.size == game.climbs.size,
    after.leader == game.leader
  require is_permutation(after.rider(side).cards(), game.rider(side).cards())
  require game.turn == :load(side)
  require after.turn == if side == game.leader { :load(side.other()) } else { :climb }
  claim if is_in_order(game) { is_in_order(after) }

  prove slopes_since_falter(after, :you) == slopes_since_falter(game, :you)
  prove every layer in 0..game.you.bundles.size {
    kilos_up_to(after.you, layer) == kilos_up_to(game.you, layer)
  }

  prove every layer in 0..game.rival.bundles.size {
    kilos_up_to(after.rival, layer) == kilos_up_to(game.rival, layer)
  }
}

pub proof fn climbing_keeps_order(game: Game, climb: Climb, after: Game) {
  require game.turn == :climb, after.turn == :finished or after.turn == :load(after.leader)
  require after.road == game.road, after.climbs.size == game.climbs.size + 1
  require is_fair_climb(
    game.you,
    game.rival,
    game.road[game.climbs.size].limit,
    climb,
    after.you,
    after.rival,
  )
  claim if is_in_order(game) { is_in_order(after) }

  if not is_in_order(game) { return }
  prove is_permutation(after.you.cards(), game.you.cards())
  prove is_permutation(after.rival.cards(), game.rival.cards())
  prove slopes_since_falter(after, :you) == after.you.bundles.size
  prove slopes_since_falter(after, :rival) == after.rival.bundles.size
  prove kilos_up_to(game.you, game.you.bundles.size - 1) == game.you.kilos()
  prove kilos_up_to(game.rival, game.you.bundles.size - 1) == game.rival.kilos()
}
