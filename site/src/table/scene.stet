// The picture of the ride as it stands, with what you know of each load.
import ../art/bananas { Layer }
import ../art/convoy { Convoy, Follower }
import ../art/hill { Hill }
import ../people { person_of }
import ../ride
import ../rules/cards { Bunch, Cover, weigh }
import ../rules/deduce { loads_now }
import ../rules/road { Outcome, slope_count }
import ../rules/wager { winnings }
import ../story { span }

// The rules sell a bunch at once, but while the engine groans it's still shown on the bicycle.
live weighing = if ride.phase == :groaning { ride.falter } else { none }

live parting = if ride.phase == :pushing {
  ride.outcomes[ride.slope_number]
} else {
  Outcome.pulled
}

live you = Follower {
  person: :esperance,
  load: your_layers(),
  selling: if @parting.costs_me() { ride.sight.me.sold.last() } else { none },
}

live rival = Follower {
  person: person_of(ride.rival),
  load: rival_layers(),
  selling: if @parting.costs_them() { ride.sight.them.sold.last() } else { none },
}

live your_kilos = if @weighing is some(climb) { weigh(climb.mine) } else { ride.sight.me.kilos() }

live rival_kilos = if @weighing is some(climb) {
  "{weigh(climb.theirs)} kg"
} else {
  span(loads_now(ride.sight))
}

fn bare(bunches: [Bunch]) -> List<Layer> { bunches.map(bunch => Layer.bare(bunch)) }

fn layer_of(cover: Cover, known: Bunch?) -> Layer {
  match cover {
    :leaves(wrap) => :wrapped(wrap, known)
    :lifted(bundle) => :bare(bundle.bunch)
  }
}

fn your_layers() -> List<Layer> {
  if @weighing is some(climb) { return bare(climb.mine) }
  me = ride.sight.me
  bare(me.open)
    + List.filled_by(me.bundles.size, level => layer_of(me.cover(level), me.bundles[level].bunch))
}

fn rival_layers() -> List<Layer> {
  if @weighing is some(climb) { return bare(climb.theirs) }
  bare(ride.sight.them.open) + ride.sight.them.covers.map(cover => layer_of(cover, none))
}

fn describe(load: [Layer]) -> Text {
  if load.is_empty() { return "nothing" }
  parts = load.map(layer => match layer {
    :bare(bunch) => "{bunch} kg uncovered"
    :wrapped(wrap, some(bunch)) => "{bunch} kg {wrap.name}"
    :wrapped(wrap, none) => "a {wrap.name} bundle"
  })

  parts.join(", ")
}

pub view Scene() {
  <div class="drawing framed" class.parked={ride.phase == :choosing}>
    <Hill
      progress={F64(ride.slope_number) + ride.phase.way_up}
      grade={ride.sight.road[ride.slope_number].grade}
      label="You carry {describe(@you.load)}. {ride.rival_name} carries {describe(@rival.load)}."
    >
      <Convoy
        you={@you}
        rival={@rival}
        sacks={slope_count - ride.slope_number}
        is_straining={ride.phase == :groaning}
      />
    </Hill>
    <dl class="loads">
      <div class="theirs"><dt>{ride.rival_name}</dt><dd>{@rival_kilos}</dd></div>
      <div class="yours"><dt>"You"</dt><dd>"{@your_kilos} kg"</dd></div>
    </dl>
    if ride.sight.has_wagers { <Winnings/> }
  </div>
}

// This counts only the bundles that have been uncovered, or it would give a bluff away.
view Winnings() {
  live wagers = ride.sight.settled_wagers()

  <div class="winnings">
    <b>"Won in wagers"</b>
    <p class="rivals">"{ride.rival_name} " <b>"{winnings(@wagers, :rival)} kg"</b></p>
    <p class="own">"You " <b>"{winnings(@wagers, :you)} kg"</b></p>
  </div>
}
