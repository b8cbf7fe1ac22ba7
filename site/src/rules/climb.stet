// What one slope does to the two riders.
import ./cards { Bunch, weigh, without }
import ./rider { Rider }
import ./road { Outcome, outcome_of }

// The record of a slope, with the loads as they were at its foot. If the lorry pulled them, those
// are still secret.
pub type Climb {
  pub readonly limit: Int,
  pub readonly mine: List<Bunch>,
  pub readonly theirs: List<Bunch>,
  pub readonly outcome: Outcome,
}
  claim (@outcome != :pulled) == (weigh(@mine) + weigh(@theirs) > @limit)
  // The page tells who pushed from this record, so it has to name the heavier rider.
  claim (@outcome == :i_push) == (@outcome != :pulled and weigh(@mine) > weigh(@theirs))
  claim (@outcome == :they_push) == (@outcome != :pulled and weigh(@theirs) > weigh(@mine))

pub fn Climb.total(self) -> Int { weigh(@mine) + weigh(@theirs) }

pub fn ride_up(edit me: Rider, edit them: Rider, limit: Int) -> Climb {
  claim is_fair_climb(old me, old them, limit, result, me, them)

  outcome = outcome_of(me.kilos(), them.kilos(), limit)
  climb = Climb { limit, mine: me.load(), theirs: them.load(), outcome }
  if outcome == :pulled { return climb }

  me.reveal_load()
  them.reveal_load()
  if outcome.costs_me() { me.sell_best() }
  if outcome.costs_them() { them.sell_best() }
  climb
}

// The brief's rule for a slope, given both riders before it and after it.
pub spec fn is_fair_climb(
  me: Rider,
  them: Rider,
  limit: Int,
  climb: Climb,
  me_after: Rider,
  them_after: Rider,
) -> Bool {
  is_recorded = climb.limit == limit and climb.mine == me.load() and climb.theirs == them.load()
  is_recorded
    and if me.kilos() + them.kilos() > limit {
      climb.outcome != :pulled
        and is_settled(me, them, me_after)
        and is_settled(them, me, them_after)
    } else {
      climb.outcome == :pulled and identical(me_after, me) and identical(them_after, them)
    }
}

// After the engine falters nothing is hidden, and only a strictly lighter rider keeps everything.
// Whatever isn't sold stays where it was, on the bicycle, in the hand or in the deck.
spec fn is_settled(rider: Rider, other: Rider, after: Rider) -> Bool {
  is_revealed = after.bundles.is_empty() and after.revealed == rider.revealed + rider.bundles
  is_revealed and after.unplayed == rider.unplayed and match rider.load().max() {
    some(best) if rider.kilos() >= other.kilos() => {
      after.sold == rider.sold + [best]
        and after.open == without(rider.load(), best)
        and after.kilos() == rider.kilos() - best
    }
    else => after.sold == rider.sold and after.load() == rider.load()
  }
}
