# Reviews

## 2027-01-08, at 89aaa1a

I played 95 rides of the built page in Chromium, with random calls, reloads and leaving, beside a model that I wrote from README.md. The falters, forecasts, running count, takings, record, memories and wariness all agreed. I also tried two tabs, storage that's really full or blocked, Caps Lock, Shift and Ctrl, a double tap on "Ride again", and widths from 320 to 1920. One row of README.md's table measured the same again. I didn't try a real phone, the sound, or two tabs saving in the same millisecond.

### Bugs, worst first

**1. After storage has once been full, a tab's results are lost without warning, though there's room again.**

- Input: in a new browser, open tab A and fill the site's local storage. Ride with Déo, load a bunch, leave, and dismiss "Your changes couldn't be saved". Free the storage. In tab B, ride with Claudine, load a bunch, leave, and close the tab. In A, ride with Gérard to the summit three times, and reload.
- Right: Gérard's button says "You've won 0 of 3.", since the browser keeps the record and there was room for all three rides.
- Seen: A counts up to "0 of 3" and gives no notice, but never shows B's ride. After the reload Gérard has no record at all, though he remembers those rides' 11 bundles. The loss to Déo has gone too. Without tab B, the record is saved at the end of the next ride.

**2. A tab that's out of sight rides on behind another tab's dialog, even to the summit.**

- Input: have the ride open in two tabs of one window, at Kinama. Load your bunch in A, switch straight to B, press "Change rival", and wait 14 seconds.
- Right: nothing moves. README.md says that a ride waits while you're asked about leaving it, and that "a second tab that's out of sight waits too".
- Seen: the rival loads, the slope is decided, and the summit is reached and counted, while B still asks "Leave this ride? It will count as a loss." Behind "How to play", a slope is likewise decided unseen. The hidden tab has to be the one that made the last move.

**3. A ride that full storage interrupted may never be kept again.**

- Input: in tab A, start a ride with Déo, fill storage, and play one village. Free the storage. In tab B, start a ride with Claudine and leave it at once. In A, play another village, and reload.
- Right: the page opens at Nyambuye. README.md says that the ride isn't kept "until there's room again". There's room, and no other ride is under way.
- Seen: the first screen. The ride has gone, and isn't counted.

**4. In a window about 900 px wide, "Won in wagers" covers part of your load's badge.** This is cosmetic.

- Input: at 900 by 900, ride with Claudine until her badge reads "105–190 kg" and yours "105 kg".
- Right: both badges can be read whole, as they can at 960 px.
- Seen: yours is cut to "You 105".

### For the owner to decide

- **Leaving can keep bluffs off your name.** Lead with three bluffs in four bundles, none called or uncovered, and leave once the last slope is pulled. The rival remembers nothing. Two seconds later, at the summit, it would be "3 bluffs in 4 bundles, and is wary." Leaving costs a loss, but that's free to a player who was losing anyway. This is README.md's open question. The ticket and "How to play" both say that leaving doesn't clear your name.
- **While storage is full, a reload ends the ride uncounted,** so it loses a ride that you were winning, and escapes a loss. README.md allows it.
- **The rival's hidden bunches are plain text in the browser's storage,** as README.md warns. It spoils only that player's own game.
