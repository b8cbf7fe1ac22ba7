// The road cards, and what happens on a slope.
import random { Rng }

// The road begins at the first village, and has one slope above each.
pub const villages: List<Text> = [
  "Kamenge", "Muberure", "Nyambuye", "Rushubi", "Mubimbi", "Mageyo", "Kinama",
]

pub const summit = "Bugarama"
pub const slope_count = 7

// The lorry delivers a sack of its own at each village, and so can pull this much more.
const sack_kilos = 50

pub table Grade | label: Str    | spare_kilos: Int {
  gentle        | "Gentle rise" | 20
  steady        | "Long climb"  | 0
  steep         | "Steep bend"  | -20
}

// The limit is the most that the lorry can pull here, counting both riders' loads.
pub data Slope { grade: Grade, limit: Int }

pub fn place_name(stop: Int) -> Text {
  if stop == slope_count { summit } else { villages[stop] }
}

// A road starts gently and ends on a steep bend, and no two of its three bends are together.
pub fn lay_road(edit rng: Rng) -> List<Slope> {
  claim result.size == slope_count

  bends = [[1, 3], [1, 4], [2, 4]][rng.below(3)]
  List.filled_by(slope_count, stop => {
    grade: Grade = if bends.has(stop) or stop == slope_count - 1 {
      :steep
    } else if stop == 0 or rng.below(3) == 0 {
      :gentle
    } else {
      :steady
    }

    Slope { grade, limit: sack_kilos * (stop + 1) + grade.spare_kilos + 5 * rng.between(-1, 1) }
  })
}

// How a slope ends, as one of the two riders would tell it.
pub type Outcome = pulled | i_push | they_push | both_push

pub fn Outcome.costs_me(self) -> Bool { self is :i_push | :both_push }
pub fn Outcome.costs_them(self) -> Bool { self is :they_push | :both_push }

pub fn outcome_of(mine: Int, theirs: Int, limit: Int) -> Outcome {
  claim (result != :pulled) == (mine + theirs > limit)
  claim result.costs_me() == (mine + theirs > limit and mine >= theirs)
  claim result.costs_them() == (mine + theirs > limit and theirs >= mine)

  // Whatever the other rider does, a load of up to half the limit is safe.
  claim if 2 * mine <= limit { not result.costs_me() }

  if mine + theirs <= limit { return :pulled }
  if mine > theirs { :i_push } else if theirs > mine { :they_push } else { :both_push }
}
