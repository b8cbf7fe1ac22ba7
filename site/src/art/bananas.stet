// Bunches, the leaves that hide them, and the tower that they make on a bicycle.
import ../rules/cards { Bunch, Wrap }

// A bunch stands upright, about 70 wide and 120 high. It's drawn once, and used by its id.
pub view BunchShape() {
  <g id="bunch" stroke="#2c4f1c" fill="none">
    <path
      d="M-4 50L-4 -48Q-5 -60 -11 -66L-2 -70Q5 -60 4 -46L3 60Z"
      fill="#8b7a3a"
      stroke-width="1.5"
    />
    <ellipse cy="2" rx="24" ry="44" fill="#3d6a24"/>
    for tier, width in [29.0, 34.0, 31.0, 23.0] key tier {
      // The outer fingers come first, so that the inner ones overlap them.
      for place, side in [-1.0, 1.0, -0.64, 0.64, -0.24, 0.24] key place {
        <Finger
          reach={side * width}
          base={F64(tier) * 24.0 - 18.0 - side.abs() * 5.0}
          ripeness={place + tier % 2}
        />
      }
    }
  </g>
}

// One banana, which curves out from the stalk and then up to its dark tip.
view Finger(reach: F64, base: F64, ripeness: Int) {
  live curve = "M{reach * 0.2} {base}Q{reach * 1.15} {base} {reach} {base - 22.0}"

  <path d={@curve} stroke-width="11"/>
  <path
    d={@curve}
    stroke="hsl({84 - ripeness * 5} {56 + ripeness * 4}% {48 + ripeness * 2}%)"
    stroke-width="8.4"
  />
  <path d="M{reach} {base - 26.0}v-2" stroke="#3b2a17" stroke-width="3.2"/>
}

fn size_of(bunch: Bunch) -> F64 { 0.5 + F64(bunch) * 0.014 }

pub view BunchPicture(bunch: Bunch) {
  <svg viewBox="-70 -88 140 162" aria-hidden="true">
    <use href="#bunch" transform="rotate(8) scale({size_of(bunch) * 0.8 + 0.24})"/>
  </svg>
}

// A banana leaf, 100 long, that points to the right. It takes its colour from where it's used.
pub view LeafShape() {
  <g id="leaf" stroke="#1d4a26" stroke-width="1.5">
    <path d="M0 0Q14 -22 40 -23l1 9l6 -9Q62 -23 72 -19l-2 8l8 -5Q94 -8 100 6Q84 6 68 7l-7 -7l0 8Q44 9 34 9l-4 -7l-2 7Q10 8 0 0Z"/>
    <path d="M0 0Q50 -17 97 4" fill="none" stroke="#c6e08a"/>
  </g>
}

// One layer of a tower. A wrapped layer shows its weight only to its owner.
pub type Layer = bare(Bunch) | wrapped(wrap: Wrap, known: Bunch?)

fn Layer.height(self) -> F64 {
  match self {
    :bare(bunch) => 54.0 * size_of(bunch)
    :wrapped(:tucked, _) => 32.0
    :wrapped(:heaped, _) => 56.0
  }
}

fn middle_of(layers: [Layer], level: Int) -> F64 {
  -layers[..level].sum(below => below.height()) - layers[level].height() / 2.0
}

// The tower stands on the origin, and shows its layers from the bottom up.
pub view Tower(layers: List<Layer>, has_tags: Bool = true) {
  <g class="tower">
    for level, layer in layers key level {
      facing = 1 - level % 2 * 2
      <g transform="translate({facing * 3} {middle_of(layers, level)})">
        <g class="layer" style.--level={level}>
          <g transform="scale({facing} 1) rotate(-3)">
            match layer {
              :bare(bunch) => <Lashed bunch={bunch}/>
              :wrapped(:tucked, _) => <Tucked/>
              :wrapped(:heaped, _) => <Heaped/>
            }
          </g>
        </g>
      </g>
    }

    // The tags come last, so that a big bunch never covers a small one's.
    if has_tags {
      for level, layer in layers key level {
        <g transform="translate(0 {middle_of(layers, level)})"><Tag layer={layer}/></g>
      }
    }
  </g>
}

view Lashed(bunch: Bunch) {
  <g transform="scale({size_of(bunch)})">
    <g class="bare">
      <use href="#bunch" transform="rotate(-90)"/>
      <Twine d="M-20 -33q-7 32 0 66M14 -32q7 32 0 64"/>
    </g>
  </g>
}

view Tucked() {
  <g class="tucked">
    <path
      d="M-58 8Q-62 -14 -34 -17H36Q62 -14 58 8Q54 18 30 17H-32Q-54 18 -58 8Z"
      fill="#2b6b38"
      stroke="#1d4a26"
      stroke-width="2"
    />
    <use href="#leaf" transform="translate(56 10) scale(-1.22 0.75)" fill="#3a8544"/>
    <use href="#leaf" transform="translate(-56 0) scale(1.22 0.8)" fill="#4f9f4b"/>
    <Twine d="M-30 -17q-5 17 0 34M30 -17q5 17 0 34"/>
  </g>
}

view Heaped() {
  <g class="heaped">
    <use href="#leaf" transform="translate(-8 8) rotate(-32) scale(0.95)" fill="#62b052"/>
    <use href="#leaf" transform="translate(8 12) scale(-0.95 0.95) rotate(-26)" fill="#4f9f4b"/>
    <path
      d="M-60 14Q-66 -28 -24 -30H26Q66 -28 60 14Q56 29 30 29H-32Q-56 29 -60 14Z"
      fill="#2b6b38"
      stroke="#1d4a26"
      stroke-width="2"
    />
    <use href="#leaf" transform="translate(-58 22) scale(1.3 0.9)" fill="#3a8544"/>
    <use href="#leaf" transform="translate(60 6) scale(-1.35 1)" fill="#4f9f4b"/>
    <use href="#leaf" transform="translate(-56 -8) rotate(-4) scale(1.25 1)" fill="#6db855"/>
    <Twine d="M-30 -30q-8 30 0 59M30 -31q8 30 0 60"/>
  </g>
}

view Twine(d: Literal) {
  <path d={d} fill="none" stroke="#5a3d1e" stroke-width="3.6"/>
  <path d={d} fill="none" stroke="#e3c07e" stroke-width="1.8"/>
}

view Tag(layer: Layer) {
  <g class="tag" class.secret={layer is :wrapped(_, _)}>
    <rect x="-17" y="-12" width="34" height="24" rx="6"/>
    <text y="7">
      match layer {
        :bare(bunch) | :wrapped(_, some(bunch)) => "{bunch}"
        :wrapped(_, none) => "?"
      }
    </text>
  </g>
}
