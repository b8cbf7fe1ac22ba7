// The wager on the bundle that's loaded first at a village.
import ./cards { Bundle }
import ./game { Side }

// In kilos of bananas.
pub const stake = 5

pub data Wager { owner: Side, bundle: Bundle, is_called: Bool = false }

pub fn Wager.winner(self) -> Side? {
  claim (result == @owner.other()) == (@is_called and @bundle.is_bluff())
  claim (result is none) == (not @is_called and not @bundle.is_bluff())

  match (@is_called, @bundle.is_bluff()) {
    (true, true) => @owner.other()
    (true, false) | (false, true) => @owner
    (false, false) => none
  }
}

// The kilos that a rider wins by these wagers, before taking off what they lose.
pub fn winnings(wagers: [Wager], side: Side) -> Int {
  claim result == 5 * wagers.count(wager => wager.winner() == side)

  stake * wagers.count(wager => wager.winner() == side)
}

pub fn net_winnings(wagers: [Wager], side: Side) -> Int {
  winnings(wagers, side) - winnings(wagers, side.other())
}
