part of game

// Proves that neither rider can see the other's hidden cards. None of this runs. It's a part of
// game.stet, since it has to make up a game with another deck.

// The computer never sees your hidden cards. In any other game that looks the same from its saddle,
// it sees the same, decides the same about calling, and plays the same card in the same wrap.
pub proof fn rival_never_peeks(game: Game, other: Game, rival: Rival, seed: Int) {
  require differ_only_in_secrets(game, other, :you)
  claim identical(other.sight(:rival), game.sight(:rival))
  claim plays_alike(game, other, rival, seed)
  claim calls_alike(game, other, rival, seed)

  // Nor can they reach it through its memory.
  claim other.seen_by_rival(false) == game.seen_by_rival(false)
}

// Your own sight, from which the table is drawn, gives away none of the rival's either.
pub proof fn you_never_peek(game: Game, other: Game) {
  require differ_only_in_secrets(game, other, :rival)
  claim identical(other.sight(:you), game.sight(:you))
}

// This lists what the other rider may know, so all the rest is secret, even a field added later.
// That includes the keeper's load in the record of each slope that the lorry pulled, and their
// bunch in each wager that's still under leaves.
spec fn differ_only_in_secrets(game: Game, other: Game, keeper: Side) -> Bool {
  other.road == game.road
    and other.leader == game.leader
    and other.turn == game.turn
    and identical(other.rider(keeper.other()), game.rider(keeper.other()))
    and look_alike(game.rider(keeper), other.rider(keeper))
    and other.climbs.size == game.climbs.size
    and every stop in 0..game.climbs.size {
      went_alike(game.climbs[stop], other.climbs[stop], keeper)
    }
    and other.has_wagers == game.has_wagers
    and other.wagers.size == game.wagers.size
    and every stop in 0..game.wagers.size {
      wagered_alike(game.wagers[stop], other.wagers[stop], game.climbs[stop..], keeper)
    }
}

spec fn wagered_alike(wager: Wager, other: Wager, since: [Climb], keeper: Side) -> Bool {
  is_secret = wager.owner == keeper
    and not wager.is_called
    and every climb in since { climb.outcome == :pulled }
  if not is_secret { return other == wager }
  other.owner == keeper and not other.is_called and other.bundle.wrap == wager.bundle.wrap
}

spec fn look_alike(rider: Rider, other: Rider) -> Bool {
  other.open == rider.open
    and other.sold == rider.sold
    and other.revealed == rider.revealed
    and other.bundles.map(bundle => bundle.wrap) == rider.bundles.map(bundle => bundle.wrap)
    and other.lifted == rider.lifted
    and every layer in 0..rider.bundles.size {
      if rider.lifted.has(layer) { other.bundles[layer] == rider.bundles[layer] }
    }
}

spec fn went_alike(climb: Climb, other: Climb, keeper: Side) -> Bool {
  if climb.outcome != :pulled { return other == climb }
  other.outcome == :pulled
    and if keeper == :you { other.theirs == climb.theirs } else { other.mine == climb.mine }
}

// Nor does it know what it will draw. Shuffle the deck below its four cards, and again it sees the
// same and plays the same.
pub proof fn rival_never_reads_its_deck(game: Game, shuffled: Rider, rival: Rival, seed: Int) {
  require is_reshuffled(game.rival, shuffled)

  spec other = Game { ..game, rival: shuffled }
  claim identical(other.sight(:rival), game.sight(:rival))
  claim plays_alike(game, other, rival, seed)
  claim calls_alike(game, other, rival, seed)
}

spec fn plays_alike(game: Game, other: Game, rival: Rival, seed: Int) -> Bool {
  if game.rival_choice(rival, seed) returns bundle {
    if other.rival_choice(rival, seed) returns other_bundle { other_bundle == bundle }
  }
}

spec fn calls_alike(game: Game, other: Game, rival: Rival, seed: Int) -> Bool {
  other.can_call(:rival) == game.can_call(:rival)
    and if game.can_call(:rival) {
      every is_wary: Bool {
        if game.rival_calls(rival, seed, is_wary) returns is_calling {
          if other.rival_calls(rival, seed, is_wary) returns is_other_calling {
            is_other_calling == is_calling
          }
        }
      }
    }
}

spec fn is_reshuffled(rider: Rider, shuffled: Rider) -> Bool {
  rider.unplayed.size >= 4
    and shuffled.unplayed.size >= 4
    and shuffled.unplayed[..4] == rider.unplayed[..4]
    and is_permutation(shuffled.unplayed[4..], rider.unplayed[4..])
    and shuffled.open == rider.open
    and shuffled.bundles == rider.bundles
    and shuffled.lifted == rider.lifted
    and shuffled.sold == rider.sold
    and shuffled.revealed == rider.revealed
}
