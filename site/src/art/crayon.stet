// Helpers for drawing by hand. Every drawing looks the same each time, since its luck has a seed.
import random

pub data Point { x: F64, y: F64 }

pub fn at(x: F64, y: F64) -> Point { Point { x, y } }

pub fn Point.coordinates(self) -> Text { "{@x.to_fixed(1)} {@y.to_fixed(1)}" }

// The outline of a limb that narrows from one round end to the other.
pub fn taper(from: Point, to: Point, from_radius: F64, to_radius: F64) -> Text {
  length = (to.x - from.x).hypot(to.y - from.y)
  across = at((to.y - from.y) / length, (from.x - to.x) / length)
  "M{beside(from, across, from_radius)}L{beside(to, across, to_radius)}"
    + "A1 1 0 0 1 {beside(to, across, -to_radius)}L{beside(from, across, -from_radius)}"
    + "A1 1 0 0 1 {beside(from, across, from_radius)}Z"
}

fn beside(point: Point, direction: Point, distance: F64) -> Text {
  at(point.x + direction.x * distance, point.y + direction.y * distance).coordinates()
}

const tile_size = 420

// Patches of back-and-forth strokes, as a hand makes when it colours something in. Those that
// cross the tile's edge are drawn again on the far side, so that no seam shows.
fn scribbles(seed: Int) -> Text {
  var rng = random.new(seed), path = ""
  for _ in 0..26 {
    (x, y) = (rng.below(tile_size), rng.below(tile_size))
    var strokes = ""
    for _ in 0..rng.between(4, 8) {
      reach = rng.between(36, 70)
      strokes.add("l{reach} {-reach * 2 / 3}l{rng.between(6, 13) - reach} {reach * 2 / 3}")
    }

    for left in [x, x - tile_size] {
      for top in [y, y + tile_size] { path.add("M{left} {top}{strokes}") }
    }
  }

  path
}

// Greens and blues are shaded with a cool crayon, and yellows and browns with a warm one.
pub table Shade | colour: Literal {
  cool          | "#08707e"
  warm          | "#d4540a"
}

pub view Shading() {
  for shade in Shade.all {
    <pattern
      id="shading-{shade.name}"
      width={tile_size}
      height={tile_size}
      patternUnits="userSpaceOnUse"
    >
      <path d={scribbles(1)} fill="none" stroke="#fffbe0" stroke-opacity="0.2" stroke-width="3"/>
      <path
        d={scribbles(2)}
        fill="none"
        stroke={shade.colour}
        stroke-opacity="0.08"
        stroke-width="2.5"
      />
    </pattern>
  }
}

// A shape that's coloured in with visible strokes.
pub view Coloured(d: Text, fill: Literal, edge: Literal = "none", shade: Shade = :cool) {
  <path d={d} fill={fill}/>
  <path
    d={d}
    fill={if shade == :cool { "url(#shading-cool)" } else { "url(#shading-warm)" }}
    stroke={edge}
    stroke-width="3"
  />
}
