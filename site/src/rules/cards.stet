// The bunch cards, and the two ways to hide one under leaves.

// A bunch of bananas is known by its weight in kilos.
pub type Bunch = Int where 5 <= it <= 50

// Each rider has a deck of their own, and the two are alike.
pub const deck: List<Bunch> = [5, 10, 15, 20, 25, 30, 35, 40, 45, 50]
pub const hand_size = 4

// The other rider sees the wrap and nothing else. Leaves weigh nothing, but they can't make the
// biggest bunches look small, or the smallest look big.
pub table Wrap | lightest: Bunch | heaviest: Bunch {
  tucked       | 5               | 40
  heaped       | 15              | 50
}

pub fn Wrap.can_hide(self, bunch: Bunch) -> Bool { @lightest <= bunch <= @heaviest }

// The wrap that makes a bunch look like what it is.
pub fn honest_wrap(bunch: Bunch) -> Wrap {
  claim result.can_hide(bunch)

  if bunch <= 25 { :tucked } else { :heaped }
}

// A bunch that has been played face down.
pub data Bundle { bunch: Bunch, wrap: Wrap } where wrap.can_hide(bunch)

pub fn Bundle.honest(bunch: Bunch) -> Bundle { Bundle { bunch, wrap: honest_wrap(bunch) } }

// Wraps the bunch to mislead, if the leaves allow it.
pub fn Bundle.disguised(bunch: Bunch) -> Bundle {
  wrap: Wrap = if honest_wrap(bunch) == :tucked { :heaped } else { :tucked }
  if wrap.can_hide(bunch) { Bundle { bunch, wrap } } else { Bundle.honest(bunch) }
}

pub fn Bundle.is_bluff(self) -> Bool {
  claim result == if @wrap == :heaped { 15 <= @bunch <= 25 } else { 25 < @bunch <= 40 }

  @wrap != honest_wrap(@bunch)
}

// What the other rider sees of a bundle: its leaves, or all of it once a call has lifted them.
pub type Cover = leaves(Wrap) | lifted(Bundle)

pub fn Cover.wrap(self) -> Wrap {
  match self {
    :leaves(wrap) => wrap
    :lifted(bundle) => bundle.wrap
  }
}

pub fn Cover.could_be(self, bunch: Bunch) -> Bool {
  match self {
    :leaves(wrap) => wrap.can_hide(bunch)
    :lifted(bundle) => bundle.bunch == bunch
  }
}

pub fn weigh(bunches: [Bunch]) -> Int { bunches.sum(bunch => Int(bunch)) }

// The same bunches in the same order, with that one taken out.
pub spec fn without(bunches: [Bunch], gone: Bunch) -> [Bunch] {
  place = bunches.find(gone) else return bunches
  bunches[..place] + bunches[place + 1..]
}

expect deck.filter(bunch => Bundle.disguised(bunch).is_bluff()) == [15, 20, 25, 30, 35, 40]
expect not deck.any(bunch => Bundle.honest(bunch).is_bluff())
expect weigh(deck) == 275
