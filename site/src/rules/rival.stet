// How the computer decides whether to call, and chooses a card. It imagines what you may be hiding,
// rides each of its cards to the summit in its head, and plays the one that does best.
import random { Rng }
import ./cards { Bunch, Bundle }
import ./climb { ride_up }
import ./deduce { Guesses, chance_of_bluff, guess_stacks, unrevealed }
import ./rider { Outline, Rider }
import ./sight { Sight }
import ./wager { net_winnings }

// `rides` is how many rides a rival imagines for each card, `appetite` makes heavy cards tempting,
// and `whim_rate` is how often they play a card without thinking.
pub table Rival | rides: Int | appetite: F64 | whim_rate: F64 | bluff_rate: F64 {
  deo           | 2          | -0.2          | 0.25           | 0.1
  claudine      | 16         | 0.3           | 0.05           | 0.75
  gerard        | 48         | 0.1           | 0.0            | 0.5
}

// Coming first is worth this many kilos, on top of the lead itself.
const worth_of_winning = 20

// Being wary adds this much to the chance of a call.
const wariness = 0.3

// Each bluff of yours that a rival has seen in this ride makes them readier to call.
fn Rival.chance_of_calling(self, sight: Sight, is_wary: Bool) -> F64 {
  odds = chance_of_bluff(sight)
  if odds == 0.0 { return 0.0 }
  bluffs = F64(sight.them.seen_bundles().count(bundle => bundle.is_bluff()))
  usual = match self {
    :deo => 0.1 + 0.05 * bluffs
    :claudine => 0.5 + 0.1 * bluffs
    // A bluff that passes costs the stake too, so a call breaks even at odds of one in three.
    // There he tosses a coin.
    :gerard => 1.5 * odds + 0.5 * bluffs
  }

  if is_wary { min(usual + wariness, 1.0) } else { usual }
}

// This has a stream of its own, so that even with one seed, a pass says nothing of the next wrap.
pub fn Rival.calls(self, sight: Sight, seed: Int, is_wary: Bool = false) -> Bool {
  claim if chance_of_bluff(sight) == 0.0 { not result }

  var rng = random.stream(seed, 1)
  rng.float() < @chance_of_calling(sight, is_wary)
}

// The seed is the rival's own, and has nothing to do with the one that shuffled the decks.
pub fn Rival.choose(self, sight: Sight, seed: Int) -> Bundle {
  var rng = random.new(seed)
  hand = sight.me.hand()
  bunch = if rng.chance(@whim_rate) {
    hand[rng.below(hand.size)]
  } else {
    @best_card(sight, edit rng)
  }

  if rng.chance(@bluff_rate) { Bundle.disguised(bunch) } else { Bundle.honest(bunch) }
}

fn Rival.best_card(self, sight: Sight, edit rng: Rng) -> Bunch {
  guesses = guess_stacks(sight)
  daydreams = List.filled_by(@rides, _ => imagine(sight, guesses, edit rng))
  best = sight.me.hand().max_by(bunch => {
    lead = F64(daydreams.sum(daydream => ride_out(daydream, bunch, sight))) / F64(@rides)
    lead + @appetite * F64(bunch)
  })

  best else panic("a hand is never empty")
}

// One way that the cards might lie, with the other rider already loaded. Every card is tried
// against the same daydreams, so that none wins by luck.
data Daydream { me: Rider, them: Rider, seed: Int }

fn imagine(sight: Sight, guesses: Guesses, edit rng: Rng) -> Daydream {
  var undrawn = sight.me.undrawn()
  rng.shuffle(edit undrawn)
  me = Rider.imagined(sight.me.outline(), sight.me.bundles, sight.me.hand() + undrawn)
  var them = imagine_rider(sight.them, guesses, edit rng)
  if not sight.have_they_loaded { play_by_habit(edit them, sight.limit(), edit rng) }
  Daydream { me, them, seed: rng.below(1_000_000_000) }
}

fn imagine_rider(outline: Outline, guesses: Guesses, edit rng: Rng) -> Rider {
  pick = rng.weighted(guesses.values()) else panic("the true load is always among the guesses")
  bunches = guesses.keys()[pick]
  var unplayed = unrevealed(outline).filter(bunch => not bunches.has(bunch))
  rng.shuffle(edit unplayed)
  Rider.imagined(outline, bunches.map(bunch => Bundle.honest(bunch)), unplayed)
}

// Plays the bunch, rides on to the summit, and scores how that ends.
fn ride_out(daydream: Daydream, bunch: Bunch, sight: Sight) -> Int {
  var me = copy daydream.me, them = copy daydream.them, rng = random.new(daydream.seed)
  _ = me.play(Bundle.honest(bunch))
  _ = ride_up(edit me, edit them, sight.limit())
  for slope in sight.road[sight.stop + 1..] {
    play_by_habit(edit me, slope.limit, edit rng)
    play_by_habit(edit them, slope.limit, edit rng)
    _ = ride_up(edit me, edit them, slope.limit)
  }

  // A stake that changes hands counts for one rider, and against the other.
  lead = me.kilos() - them.kilos() + 2 * net_winnings(sight.settled_wagers(), sight.side)
  lead + worth_of_winning * lead.clamp(-1, 1)
}

// An imagined rider mostly loads to somewhat over half the limit, and now and then plays any card.
fn play_by_habit(edit rider: Rider, limit: Int, edit rng: Rng) {
  hand = rider.hand()
  room = limit / 2 + 5 * rng.below(10) - rider.kilos()
  careful = hand.last_where(bunch => bunch <= room) else hand[0]
  bunch = if rng.chance(0.2) { hand[rng.below(hand.size)] } else { careful }
  _ = rider.play(Bundle.honest(bunch))
}
