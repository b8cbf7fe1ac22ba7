// A whole ride: whose turn it is, what each rider can see, and who wins.
import random { Rng }
import ./cards { Bundle, deck, weigh }
import ./climb { Climb, is_fair_climb, ride_up }
import ./memory { Sighting }
import ./rider { Rider, is_lifted, is_played }
import ./rival { Rival }
import ./road { Slope, lay_road }
import ./sight { Sight }
import ./truth { climbing_keeps_order, is_in_order, loading_keeps_order }
import ./wager { Wager, net_winnings, winnings }

part secrets

pub type Side = you | rival
pub type Turn = load(Side) | climb | finished

pub fn Side.other(self) -> Side {
  claim result != self

  if self == :you { :rival } else { :you }
}

pub type Game {
  pub readonly road: List<Slope>,
  pub readonly you: Rider,
  pub readonly rival: Rider,
  // The slopes so far, as you would tell them.
  pub readonly climbs: List<Climb> = [],
  // Who loads first at this village.
  pub readonly leader: Side,
  pub readonly turn: Turn,
  // This is false only in a ride that was begun before the game had calls.
  pub readonly has_wagers: Bool,
  pub readonly wagers: List<Wager> = [],
}
  claim @climbs.size <= @road.size
  claim (@turn == :finished) == (@climbs.size == @road.size)
  // Every slope was judged by the limit on its own road card.
  claim every stop in 0..@climbs.size { @climbs[stop].limit == @road[stop].limit }
  // Each village has one wager, from the moment that its first bundle is loaded.
  claim @wagers.size
    == if not @has_wagers {
      0
    } else if @turn == :finished or @turn == :load(@leader) {
      @climbs.size
    } else {
      @climbs.size + 1
    }
  claim every method { @has_wagers == old @has_wagers }
  // No move makes or loses a card, or changes the road.
  claim every method { is_permutation(@you.cards(), (old @you).cards()) }
  claim every method { is_permutation(@rival.cards(), (old @rival).cards()) }
  claim every method { @road == old @road }
  claim every method {
    if is_in_order(old self) { is_in_order(self) }
  }

pub fn Game.new(
  take road: List<Slope>,
  take you: Rider,
  take rival: Rider,
  leader: Side,
  has_wagers: Bool = true,
) -> Game {
  require not road.is_empty()

  Game { road, you, rival, leader, turn: :load(leader), has_wagers }
}

pub fn deal(seed: Int, has_wagers: Bool = true) -> Game {
  claim is_freshly_dealt(result.you) and is_freshly_dealt(result.rival)
  claim result.road.size == 7 and result.climbs.is_empty() and result.turn == :load(result.leader)
  claim is_in_order(result) and result.has_wagers == has_wagers

  var rng = random.new(seed)
  road = lay_road(edit rng)
  you = with_shuffled_deck(edit rng)
  rival = with_shuffled_deck(edit rng)
  Game(road, you, rival, if rng.chance(0.5) { :you } else { :rival }, has_wagers)
}

spec fn is_freshly_dealt(rider: Rider) -> Bool {
  is_permutation(rider.unplayed, deck) and rider.cards() == rider.unplayed
}

fn with_shuffled_deck(edit rng: Rng) -> Rider {
  var cards = copy deck
  rng.shuffle(edit cards)
  Rider(cards)
}

pub fn Game.rider(self, side: Side) -> read Rider {
  if side == :you { @you } else { @rival }
}

pub fn Game.has_loaded(self, side: Side) -> Bool {
  @turn == :climb or (side == @leader and @turn == :load(side.other()))
}

pub fn Game.sight(self, side: Side) -> Sight {
  // The forecast takes the limit and your own load from here.
  claim result.road == @road and result.stop == @climbs.size
  claim result.me.open == @rider(side).open and result.me.bundles == @rider(side).bundles

  Sight {
    side,
    road: @road,
    stop: @climbs.size,
    me: @rider(side).as_known_to_self(),
    them: @rider(side.other()).outline(),
    have_they_loaded: @has_loaded(side.other()),
    falters: @climbs.map(climb => climb.outcome != :pulled),
    has_wagers: @has_wagers,
    can_call: @can_call(side),
    wagers: List.filled_by(@wagers.size, stop => @uncovered_wager(stop)),
  }
}

// Gives none while that village's first bundle is under leaves.
fn Game.uncovered_wager(self, stop: Int) -> Wager? {
  has_faltered = @climbs[stop..].any(climb => climb.outcome != :pulled)
  if @wagers[stop].is_called or has_faltered { @wagers[stop] } else { none }
}

// The bundles that you loaded first, of those that the rival has seen. The summit uncovers them
// all.
pub fn Game.seen_by_rival(self, is_at_summit: Bool) -> List<Sighting> {
  claim if not @has_wagers { result.is_empty() }
  claim if is_at_summit {
    result.size == @wagers.count(wager => wager.owner == :you)
      and result.count(it => it == :bluff)
        == @wagers.count(wager => wager.owner == :you and wager.bundle.is_bluff())
  }

  uncovered = if is_at_summit { @wagers } else { @sight(:rival).settled_wagers() }
  uncovered
    .filter(wager => wager.owner == :you)
    .map(wager => if wager.bundle.is_bluff() { Sighting.bluff } else { Sighting.honest })
}

// Only the rider who loads second may call, once, before they load.
pub fn Game.can_call(self, side: Side) -> Bool {
  claim result
    == (@has_wagers
      and side != @leader
      and @turn == :load(side)
      and not @wagers[@climbs.size].is_called)

  @turn == :load(side) and @wagers.get(@climbs.size) is some(wager) and not wager.is_called
}

// Returns false if that rider can't call now.
pub fn Game.call(edit self, side: Side) -> Bool {
  claim result == (old self).can_call(side)
  claim if result {
    is_lifted((old self).rider(@leader), @rider(@leader))
      and @wagers
        == (old @wagers)[..@climbs.size]
          + [Wager { ..(old @wagers)[@climbs.size], is_called: true }]
  } else {
    identical(self, old self)
  }

  // The caller then loads as usual.
  claim identical(@rider(side), (old self).rider(side)) and not @can_call(side)
  claim @climbs == old @climbs and @leader == old @leader and @turn == old @turn

  if not @can_call(side) { return false }
  edit owner = if @leader == :you { @you } else { @rival }
  owner.lift_top()
  @wagers[@climbs.size].is_called = true
  true
}

// Returns false if it isn't that rider's turn, or they don't hold the card.
pub fn Game.load(edit self, side: Side, bundle: Bundle) -> Bool {
  claim result == (old @turn == :load(side) and (old self).rider(side).hand().has(bundle.bunch))
  claim if result {
    is_played((old self).rider(side), bundle, @rider(side))
  } else {
    identical(self, old self)
  }

  claim identical(@rider(side.other()), (old self).rider(side.other()))
  claim @climbs == old @climbs and @leader == old @leader

  // The lorry sets off once both have loaded.
  claim if result {
    @turn == if side == @leader { :load(side.other()) } else { :climb }
  }

  // The wager is on the first bundle only, and once the second is loaded it's too late to call.
  claim @wagers
    == if result and side == @leader and @has_wagers {
      old @wagers + [Wager { owner: side, bundle }]
    } else {
      old @wagers
    }

  claim if result { @can_call(side.other()) == (side == @leader and @has_wagers) }

  if @turn != :load(side) { return false }
  edit rider = if side == :you { @you } else { @rival }
  if not rider.play(bundle) { return false }
  if side == @leader and @has_wagers { @wagers.push(Wager { owner: side, bundle }) }
  @turn = if side == @leader { :load(side.other()) } else { :climb }
  proof loading_keeps_order(old self, side, bundle, self)
  true
}

pub fn Game.climb(edit self) -> Climb {
  require @turn == :climb
  claim is_fair_climb(old @you, old @rival, @road[old @climbs.size].limit, result, @you, @rival)
  claim @climbs == old @climbs + [result] and @road == old @road and @wagers == old @wagers

  // The riders take turns to load first.
  claim @leader != old @leader and (@turn == :finished or @turn == :load(@leader))

  climb = ride_up(edit @you, edit @rival, @road[@climbs.size].limit)
  @climbs.push(climb)
  @leader = @leader.other()
  @turn = if @climbs.size == @road.size { :finished } else { :load(@leader) }
  proof climbing_keeps_order(old self, climb, self)
  climb
}

// secrets.stet proves that neither of the rival's choices depends on your hidden cards.
pub fn Game.rival_choice(self, rival: Rival, seed: Int) -> Bundle {
  claim @rival.hand().has(result.bunch)

  rival.choose(@sight(:rival), seed)
}

pub fn Game.rival_calls(self, rival: Rival, seed: Int, is_wary: Bool = false) -> Bool {
  require @can_call(:rival)

  rival.calls(@sight(:rival), seed, is_wary)
}

// What a rider has to sell at the summit, once the wagers are paid.
pub fn Game.market_kilos(self, side: Side) -> Int {
  claim result == @rider(side).kilos() + winnings(@wagers, side) - winnings(@wagers, side.other())
  claim if not @has_wagers { result == @rider(side).kilos() }

  @rider(side).kilos() + net_winnings(@wagers, side)
}

// Paying makes no bananas and loses none, and no village costs a rider more than one stake.
pub proof fn wagers_only_change_hands(game: Game) {
  claim game.market_kilos(:you) + game.market_kilos(:rival) == game.you.kilos() + game.rival.kilos()
  claim winnings(game.wagers, :you) + winnings(game.wagers, :rival) <= 5 * game.road.size
}

// The bigger load wins. What was sold at the roadside fetched so little that it only breaks a tie.
pub fn Game.winner(self) -> Side? {
  claim every side: Side {
    if @market_kilos(side) > @market_kilos(side.other()) { result == side }
  }

  claim if @market_kilos(:you) == @market_kilos(:rival) {
    every side: Side {
      (result == side) == (weigh(@rider(side).sold) > weigh(@rider(side.other()).sold))
    }
  }

  yours = (@market_kilos(:you), weigh(@you.sold))
  theirs = (@market_kilos(:rival), weigh(@rival.sold))
  if yours > theirs { :you } else if theirs > yours { :rival } else { none }
}
