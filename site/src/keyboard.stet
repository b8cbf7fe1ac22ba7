// The keys that play the game.
import widgets/shortcuts { Command, Listener }
import ./ride
import ./rules/cards { Wrap }

pub type Action = pick(place: Int) | load(Wrap) | call

pub const commands: List<Command<Action>> = [
  Command { id: :pick(0), label: "Pick the first card", keys: "1" },
  Command { id: :pick(1), label: "Pick the second", keys: "2" },
  Command { id: :pick(2), label: "Pick the third", keys: "3" },
  Command { id: :pick(3), label: "Pick the fourth", keys: "4" },
  Command { id: :load(:tucked), label: "Tuck it low", keys: "t" },
  Command { id: :load(:heaped), label: "Heap it high", keys: "h" },
  Command { id: :call, label: "Call the bluff", keys: "c" },
]

var listener = Listener()

pub fn press(event: KeyEvent) {
  match @listener.press(event, commands) {
    some(:pick(place)) => if ride.sight.me.hand().get(place) is some(bunch) { ride.pick(bunch) }
    some(:load(wrap)) => ride.load(wrap)
    some(:call) => ride.call()
    none => return
  }
}
