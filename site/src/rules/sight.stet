// All that one rider knows. The computer decides from this, and is never given the game itself.
import ./rider { Outline, Rider }
import ./road { Slope }

pub data Sight {
  road: List<Slope>,
  // How many slopes are behind the riders, and so which one is next.
  stop: Size,
  me: Rider,
  them: Outline,
  have_they_loaded: Bool,
}

pub fn Sight.limit(self) -> Int { @road[@stop].limit }
