// One rider's cards, from the deck to the bicycle to the roadside.
import ./cards { Bunch, Bundle, Cover, hand_size, weigh, without }

pub type Rider {
  // The cards not yet played, in the order they were drawn. The first four are the hand.
  pub readonly unplayed: List<Bunch>,
  // The load is the bunches that a falter has revealed, and on top the bundles loaded since.
  pub readonly open: List<Bunch> = [],
  pub readonly bundles: List<Bundle> = [],
  // The layers of `bundles` whose leaves a call has lifted. The others are hidden.
  pub readonly lifted: List<Int> = [],
  pub readonly sold: List<Bunch> = [],
  // Every bundle that a falter has revealed so far, even if it was then sold.
  pub readonly revealed: List<Bundle> = [],
}
  // So the next bundle always goes on with its leaves down.
  claim every layer in @lifted { layer < @bundles.size }

// What anyone at the roadside can see of a rider.
pub data Outline {
  open: List<Bunch> = [],
  covers: List<Cover> = [],
  sold: List<Bunch> = [],
  revealed: List<Bundle> = [],
}

// Every bundle of theirs that's uncovered: revealed by a falter, or lifted by a call.
pub fn Outline.seen_bundles(self) -> List<Bundle> {
  @revealed + @covers.filter_map(cover => if cover is :lifted(bundle) { bundle } else { none })
}

pub fn Rider.new(take unplayed: List<Bunch>) -> Rider { Rider { unplayed } }

// Makes up a rider to stand behind an outline, for someone who is guessing.
pub fn Rider.imagined(
  outline: Outline,
  take bundles: List<Bundle>,
  take unplayed: List<Bunch>,
) -> Rider {
  layers = List.filled_by(bundles.size, layer => layer)
  lifted = layers.filter(layer => outline.covers[layer] is :lifted(_))
  Rider {
    unplayed,
    open: outline.open,
    bundles,
    lifted,
    sold: outline.sold,
    revealed: outline.revealed,
  }
}

pub fn Rider.cover(self, layer: Int) -> Cover {
  if @lifted.has(layer) { :lifted(@bundles[layer]) } else { :leaves(@bundles[layer].wrap) }
}

pub fn Rider.outline(self) -> Outline {
  Outline {
    open: @open,
    covers: List.filled_by(@bundles.size, layer => @cover(layer)),
    sold: @sold,
    revealed: @revealed,
  }
}

pub fn Rider.hand(self) -> List<Bunch> {
  claim result == @unplayed[..min(4, @unplayed.size)].sorted()

  @unplayed[..min(hand_size, @unplayed.size)].sorted()
}

// The cards that are still to be drawn, in an order that gives nothing away.
pub fn Rider.undrawn(self) -> List<Bunch> { @unplayed[min(hand_size, @unplayed.size)..].sorted() }

// A rider knows which cards are left in their deck, but not which comes next.
pub fn Rider.as_known_to_self(self) -> Rider { Rider { ..self, unplayed: @hand() + @undrawn() } }

// The bunches on the bicycle, from the bottom up.
pub fn Rider.load(self) -> List<Bunch> {
  claim result.size == @open.size + @bundles.size and result[..@open.size] == @open
  claim every layer, bundle in @bundles { result[@open.size + layer] == bundle.bunch }

  @open + @bundles.map(bundle => bundle.bunch)
}

pub fn Rider.kilos(self) -> Int {
  // A bunch weighs the same however it's wrapped.
  claim result == @open.sum(bunch => Int(bunch)) + @bundles.sum(bundle => Int(bundle.bunch))

  weigh(@load())
}

// All of this rider's cards, wherever they are.
pub spec fn Rider.cards(self) -> [Bunch] {
  @unplayed + @open + @bundles.map(bundle => bundle.bunch) + @sold
}

// The card has gone from the hand to the top of the load, and nothing else has moved.
pub spec fn is_played(rider: Rider, bundle: Bundle, after: Rider) -> Bool {
  after.unplayed == without(rider.unplayed, bundle.bunch)
    and after.bundles == rider.bundles + [bundle]
    and after.lifted == rider.lifted
    and after.open == rider.open
    and after.sold == rider.sold
    and after.revealed == rider.revealed
}

// Returns false if that card isn't in the hand.
pub fn Rider.play(edit self, bundle: Bundle) -> Bool {
  claim result == (old self).hand().has(bundle.bunch)
  claim if result { @bundles == old @bundles + [bundle] } else { identical(self, old self) }
  claim if result { is_permutation(@unplayed + [bundle.bunch], old @unplayed) }
  claim @open == old @open and @sold == old @sold and @revealed == old @revealed

  place = @unplayed.find(bundle.bunch) else return false
  if place >= hand_size { return false }
  _ = @unplayed.remove(place)
  @bundles.push(bundle)
  true
}

// The leaves have come off the top bundle alone, and nothing has moved.
pub spec fn is_lifted(rider: Rider, after: Rider) -> Bool {
  after.lifted == rider.lifted + [rider.bundles.size - 1]
    and after.unplayed == rider.unplayed
    and after.bundles == rider.bundles
    and after.open == rider.open
    and after.sold == rider.sold
    and after.revealed == rider.revealed
}

pub fn Rider.lift_top(edit self) {
  require not @bundles.is_empty()
  claim is_lifted(old self, self)

  @lifted.push(@bundles.size - 1)
}

pub fn Rider.reveal_load(edit self) {
  claim @bundles.is_empty() and @open == (old self).load()

  @open = @load()
  @lifted.clear()
  @revealed.append(replace(edit @bundles, []))
}

pub fn Rider.sell_best(edit self) {
  claim match (old @open).max() {
    some(best) => @sold == old @sold + [best] and weigh(@open) == weigh(old @open) - best
    none => identical(self, old self)
  }

  claim @bundles == old @bundles and @unplayed == old @unplayed

  best = @open.max() else return
  place = @open.find(best) else panic("the best bunch is on the bicycle")
  @sold.push(@open.remove(place))
}
