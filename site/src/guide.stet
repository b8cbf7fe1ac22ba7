// The rules, for the player.
import widgets/dialog
import widgets/shortcuts
import ./keyboard
import ./rules/cards { Wrap }
import ./rules/wager { stake }

pub view Guide(on.close) {
  <dialog.Dialog class="guide" aria-label="How to play" on.close={on.close()}>
    <h2 tabindex="-1" autofocus>"How to play"</h2>
    <ol>
      <li>
        <b>"Load one bunch at each of seven villages. "</b>
        "You each have your own ten cards, from 5 to 50 kg, and hold four at a time. "
        "You take turns to load first."
      </li>
      <li>
        <b>"Hide it under leaves. "</b>
        "Anything up to {Wrap.tucked.heaviest} kg can be tucked low, and anything from "
        "{Wrap.heaped.lightest} kg can be heaped high. Leaves weigh nothing. "
        "Your rival sees only the wrap, and remembers the bluffs that come to light."
      </li>
      <li>
        <b>"Call the bluff. "</b>
        "A bluff is 15 to 25 kg heaped, or 30 to 40 kg tucked. "
        "Whoever loads second may first call the other's new bundle, which lifts its leaves "
        "for both to see. Loading lets it pass for good. "
        "Déo seldom calls, Claudine often does, and Gérard weighs the odds. "
        "All call more once they've seen you bluff."
      </li>
      <li>
        <b>"There's {stake} kg on each village's first bundle. "</b>
        "A called bluff wins it for the caller. "
        "A called honest bundle wins it for its owner, and so does a bluff that passes, "
        "even if it's later sold. If an honest bundle passes, nobody wins. "
        "The running count has only the bundles that have been uncovered."
      </li>
      <li>
        <b>"Read the road. "</b>
        "Each road card gives the most that the lorry can pull, for both loads together. "
        "It delivers a sack at each village, so it has more to spare higher up."
      </li>
      <li>
        <b>"Over the limit, the heavier rider lets go. "</b>
        "Both loads are revealed, and that rider sells their best bunch for next to nothing. "
        "If you're level, you both do. Up to half the limit, you're always safe."
      </li>
      <li>
        <b>"The bigger load at the summit wins. "</b>
        "The wagers are paid there first, from the loser's load to the winner's, "
        "so they never weigh on the lorry. Roadside sales only break a tie."
      </li>
      <li>
        <b>"Your reputation follows you. "</b>
        "From ride to ride, each rival remembers the bundles that you load first, once a call, "
        "a falter or the summit uncovers them. Leaving doesn't clear your name. "
        "With three or more bluffs, in over a third of those bundles, they're wary, "
        "and their chance of calling is higher by three in ten."
      </li>
    </ol>
    <details class="wide-only">
      <summary>"Keys"</summary>
      <shortcuts.Sheet commands={keyboard.commands}/>
    </details>
    <button class="big primary" on.click={on.close()}>"Got it"</button>
  </dialog.Dialog>
}
