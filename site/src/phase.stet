// The moments that a ride passes through on the screen, in order. One that has a length ends by
// itself, and the others wait for the player. `way_up` is how far along the slope the lorry gets.
pub table Phase | length: Duration? | way_up: F64 {
  title         | none              | 0.0
  choosing      | none              | 0.0
  rival_loading | 700ms             | 0.0
  rival_calling | 3000ms            | 0.0
  setting_off   | 700ms             | 0.0
  climbing      | 1900ms            | 0.72
  groaning      | 2200ms            | 0.72
  pushing       | none              | 0.78
  arriving      | 1900ms            | 1.0
  summit        | none              | 1.0
}

pub fn Phase.is_under_way(self) -> Bool { self is not :title | :summit }

// Whether the slope on the screen is one that the rules have already decided.
pub fn Phase.follows_verdict(self) -> Bool { self is :groaning | :pushing | :arriving | :summit }
