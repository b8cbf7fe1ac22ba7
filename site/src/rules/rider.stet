// One rider's cards, from the deck to the bicycle to the roadside.
import ./cards { Bunch, Bundle, Cover, hand_size, weigh, without }

pub type Rider {
  // The cards not yet played, in the order they were drawn. The first four are the hand.
  pub readonly unplayed: List<Bunch>,
  // The load is the bunches that a falter has revealed, and on top of them those loaded since.
  pub readonly open: List<Bunch> = [],
  pub readonly hidden: List<Bundle> = [],
  // The layers of `hidden` whose leaves a call has lifted.
  pub readonly lifted: List<Int> = [],
  pub readonly sold: List<Bunch> = [],
  // Every bundle that a falter has uncovered so far, by which a bluffer is known.
  pub readonly uncovered: List<Bundle> = [],
}
  // So the next bundle always goes on with its leaves down.
  claim every layer in @lifted { layer < @hidden.size }

// What anyone at the roadside can see of a rider.
pub data Outline {
  open: List<Bunch> = [],
  covers: List<Cover> = [],
  sold: List<Bunch> = [],
  uncovered: List<Bundle> = [],
}

// Every bundle of theirs that a falter or a call has brought to light.
pub fn Outline.seen_bundles(self) -> List<Bundle> {
  @uncovered + @covers.filter_map(cover => if cover is :lifted(bundle) { bundle } else { none })
}

pub fn Rider.new(take unplayed: List<Bunch>) -> Rider { Rider { unplayed } }

// Makes up a rider to stand behind an outline, for someone who is guessing.
pub fn Rider.imagined(
  outline: Outline,
  take hidden: List<Bundle>,
  take unplayed: List<Bunch>,
) -> Rider {
  layers = List.filled_by(hidden.size, layer => layer)
  lifted = layers.filter(layer => outline.covers[layer] is :lifted(_))
  Rider {
    unplayed,
    open: outline.open,
    hidden,
    lifted,
    sold: outline.sold,
    uncovered: outline.uncovered,
  }
}

pub fn Rider.cover(self, layer: Int) -> Cover {
  if @lifted.has(layer) { :lifted(@hidden[layer]) } else { :leaves(@hidden[layer].wrap) }
}

pub fn Rider.outline(self) -> Outline {
  Outline {
    open: @open,
    covers: List.filled_by(@hidden.size, layer => @cover(layer)),
    sold: @sold,
    uncovered: @uncovered,
  }
}

pub fn Rider.hand(self) -> List<Bunch> {
  claim result == @unplayed[..min(4, @unplayed.size)].sorted()

  @unplayed[..min(hand_size, @unplayed.size)].sorted()
}

// The cards that are still to be drawn, in an order that gives nothing away.
pub fn Rider.undrawn(self) -> List<Bunch> { @unplayed[min(hand_size, @unplayed.size)..].sorted() }

// A rider knows which cards are left in their deck, but not which comes next.
pub fn Rider.as_known_to_self(self) -> Rider { Rider { ..self, unplayed: @hand() + @undrawn() } }

// The bunches on the bicycle, from the bottom up.
pub fn Rider.load(self) -> List<Bunch> {
  claim result.size == @open.size + @hidden.size and result[..@open.size] == @open
  claim every layer, bundle in @hidden { result[@open.size + layer] == bundle.bunch }

  @open + @hidden.map(bundle => bundle.bunch)
}

pub fn Rider.kilos(self) -> Int {
  // A bunch weighs the same however it's wrapped.
  claim result == @open.sum(bunch => Int(bunch)) + @hidden.sum(bundle => Int(bundle.bunch))

  weigh(@load())
}

// All of this rider's cards, wherever they are.
pub spec fn Rider.cards(self) -> [Bunch] {
  @unplayed + @open + @hidden.map(bundle => bundle.bunch) + @sold
}

// The card has gone from the hand to the top of the load, and nothing else has moved.
pub spec fn is_played(rider: Rider, bundle: Bundle, after: Rider) -> Bool {
  after.unplayed == without(rider.unplayed, bundle.bunch)
    and after.hidden == rider.hidden + [bundle]
    and after.lifted == rider.lifted
    and after.open == rider.open
    and after.sold == rider.sold
    and after.uncovered == rider.uncovered
}

// Returns false if that card isn't in the hand.
pub fn Rider.play(edit self, bundle: Bundle) -> Bool {
  claim result == (old self).hand().has(bundle.bunch)
  claim if result { @hidden == old @hidden + [bundle] } else { identical(self, old self) }
  claim if result { is_permutation(@unplayed + [bundle.bunch], old @unplayed) }
  claim @open == old @open and @sold == old @sold and @uncovered == old @uncovered

  place = @unplayed.find(bundle.bunch) else return false
  if place >= hand_size { return false }
  _ = @unplayed.remove(place)
  @hidden.push(bundle)
  true
}

// The leaves have come off the top bundle alone, and nothing has moved.
pub spec fn is_lifted(rider: Rider, after: Rider) -> Bool {
  after.lifted == rider.lifted + [rider.hidden.size - 1]
    and after.unplayed == rider.unplayed
    and after.hidden == rider.hidden
    and after.open == rider.open
    and after.sold == rider.sold
    and after.uncovered == rider.uncovered
}

pub fn Rider.lift_top(edit self) {
  require not @hidden.is_empty()
  claim is_lifted(old self, self)

  @lifted.push(@hidden.size - 1)
}

pub fn Rider.uncover(edit self) {
  claim @hidden.is_empty() and @open == (old self).load()

  @open = @load()
  @lifted.clear()
  @uncovered.append(replace(edit @hidden, []))
}

pub fn Rider.sell_best(edit self) {
  claim match (old @open).max() {
    some(best) => @sold == old @sold + [best] and weigh(@open) == weigh(old @open) - best
    none => identical(self, old self)
  }

  claim @hidden == old @hidden and @unplayed == old @unplayed

  best = @open.max() else return
  place = @open.find(best) else panic("the best bunch is on the bicycle")
  @sold.push(@open.remove(place))
}
