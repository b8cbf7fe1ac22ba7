// Your four cards, and the two buttons that put one on the bicycle.
import ../art/bananas { BunchPicture }
import ../ride
import ../rules/cards { Bunch, Wrap, honest_wrap }

pub view Hand() {
  <div class="hand" role="group" aria-label="Your hand">
    for bunch in ride.sight.me.hand() {
      <button
        class="plain"
        aria-label="{bunch} kg bunch"
        aria-pressed={ride.picked == bunch}
        disabled={ride.phase != :choosing}
        on.click={ride.pick(bunch)}
      >
        <BunchPicture bunch={bunch}/>
        <b>"{bunch}" <small>" kg"</small></b>
      </button>
    }
  </div>
}

pub table wrap_label(wrap: Wrap) -> Str {
  :tucked => "Tuck it low"
  :heaped => "Heap it high"
}

fn hint(wrap: Wrap, picked: Bunch?) -> Text {
  bunch = picked else return "Hides {wrap.lightest} to {wrap.heaviest} kg"
  if bunch > wrap.heaviest { return "Too big to tuck" }
  if bunch < wrap.lightest { return "Too small to heap" }
  look = if wrap == :tucked { "light" } else { "heavy" }
  if wrap == honest_wrap(bunch) { "Honest: looks {look}" } else { "Bluff: looks {look}" }
}

pub view Wraps() {
  <div class="wraps" role="group" aria-label="Load it under leaves">
    for wrap in Wrap.all {
      <button
        class="big primary"
        aria-label={wrap_label(wrap)}
        aria-describedby="hint-{wrap.name}"
        disabled={not (ride.picked is some(bunch) and wrap.can_hide(bunch))}
        on.click={ride.load(wrap)}
      >
        <span>{wrap_label(wrap)}</span>
        <small id="hint-{wrap.name}">{hint(wrap, ride.picked)}</small>
      </button>
    }
  </div>
}
