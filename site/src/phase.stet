// The moments that a ride passes through on the screen, in order. One that has a length ends by
// itself, and the others wait for the player.
pub table Phase | length: Duration? {
  title         | none
  choosing      | none
  rival_loading | 700ms
  setting_off   | 700ms
  climbing      | 1900ms
  groaning      | 2200ms
  pushing       | none
  arriving      | 1900ms
  summit        | none
}

// Whether the slope on the screen is one that the rules have already decided.
pub fn Phase.follows_verdict(self) -> Bool { self is :groaning | :pushing | :arriving | :summit }
