# Reviews

## 2027-01-08, at 89aaa1a

I played 95 rides of the built page in Chromium, with random calls, reloads and leaving, beside a model that I wrote from README.md. The falters, forecasts, running count, takings, record, memories and wariness all agreed. I also tried two tabs, storage that's really full or blocked, Caps Lock, Shift and Ctrl, a double tap on "Ride again", and widths from 320 to 1920. One row of README.md's table measured the same again. I didn't try a real phone, the sound, or two tabs saving in the same millisecond.

### Bugs, worst first

**1. After storage has once been full, a tab's results are lost without warning, though there's room again.**

- Input: in a new browser, open tab A and fill the site's local storage. Ride with Déo, load a bunch, leave, and dismiss "Your changes couldn't be saved". Free the storage. In tab B, ride with Claudine, load a bunch, leave, and close the tab. In A, ride with Gérard to the summit three times, and reload.
- Right: Gérard's button says "You've won 0 of 3.", since the browser keeps the record and there was room for all three rides.
- Seen: A counts up to "0 of 3" and gives no notice, but never shows B's ride. After the reload Gérard has no record at all, though he remembers those rides' 11 bundles. The loss to Déo has gone too. Without tab B, the record is saved at the end of the next ride.

**2. A tab that's out of sight rides on behind another tab's dialog, even to the summit.**

- Input: have the ride open in two tabs of one window, at Kinama. Load your bunch in A, switch straight to B, press "Change rival", and wait 14 seconds.
- Right: nothing moves. README.md says that a ride waits while you're asked about leaving it, and that "a second tab that's out of sight waits too".
- Seen: the rival loads, the slope is decided, and the summit is reached and counted, while B still asks "Leave this ride? It will count as a loss." Behind "How to play", a slope is likewise decided unseen. The hidden tab has to be the one that made the last move.

**3. A ride that full storage interrupted may never be kept again.**

- Input: in tab A, start a ride with Déo, fill storage, and play one village. Free the storage. In tab B, start a ride with Claudine and leave it at once. In A, play another village, and reload.
- Right: the page opens at Nyambuye. README.md says that the ride isn't kept "until there's room again". There's room, and no other ride is under way.
- Seen: the first screen. The ride has gone, and isn't counted.

**4. In a window about 900 px wide, "Won in wagers" covers part of your load's badge.** This is cosmetic.

- Input: at 900 by 900, ride with Claudine until her badge reads "105–190 kg" and yours "105 kg".
- Right: both badges can be read whole, as they can at 960 px.
- Seen: yours is cut to "You 105".

### For the owner to decide

- **Leaving can keep bluffs off your name.** Lead with three bluffs in four bundles, none called or uncovered, and leave once the last slope is pulled. The rival remembers nothing. Two seconds later, at the summit, it would be "3 bluffs in 4 bundles, and is wary." Leaving costs a loss, but that's free to a player who was losing anyway. This is README.md's open question. The ticket and "How to play" both say that leaving doesn't clear your name.
- **While storage is full, a reload ends the ride uncounted,** so it loses a ride that you were winning, and escapes a loss. README.md allows it.
- **The rival's hidden bunches are plain text in the browser's storage,** as README.md warns. It spoils only that player's own game.

## 2027-01-08, a second look, at c3e14b2

I tried the released page in Chromium, where the review above didn't look. The code hasn't changed since, so its four bugs stand. These all held up:

- Records and unfinished rides left by real earlier builds: from before rides were kept, before calls, and before memories.
- Two windows that reach the summit together. In 15 tries, the ride and its bundles counted once.
- Back to a page that the browser had frozen while another tab rode on, a restart of the browser, and a site on plain HTTP.
- Memories of 10,000 rides with each rival, where a move took 60 ms.
- Double presses on the dialogs' buttons, Escape, the keys mixed with the mouse, and the number pad.
- 35 rides at eight screen sizes with reduced motion, in which no tower's tag was covered or cut off. At 390 by 800, a long caption or forecast now and then pushes the bottom button under 20 px off the screen, but it can still be pressed. Dark mode and high contrast were readable.
- The sound, by a meter. It plays on the slopes and at the summit, never clips, and stops when it's turned off.

I didn't try a real phone, another browser or a screen reader, and nobody has yet listened to the sound.

### Bug

**5. When two windows both choose for the rival, a call can be undone while the rival still remembers the hidden bundle.** The setup is rare, but then it happens often.

- Input: Claudine remembers 2 bluffs in 4 bundles. Have a ride with her in view in three windows, at a village where you load first. (I used seed 165 at Muberure, after her 5 kg and your 10 kg, both tucked.) In one window, heap 20 kg, and close that window at once. If the lorry pulls you both, leave the ride.
- Right: either she calls, wins 5 kg and remembers the bluff, or it passes and she still has "2 bluffs in 4 bundles". README.md lets two tabs settle on the later choice, but says that a bundle counts "only once it's uncovered". SPEC.md says that the computer never sees your hidden cards.
- Seen: in 13 of 50 tries, one window said "Claudine calls!" for an instant, and then both went on as if the bluff had passed. Her memory had gained it all the same. In 10 of those, a falter then uncovered it anyway. In the other 3, the 20 kg stayed under its leaves and no wager was shown as won, yet after leaving, her button said "Remembers 3 bluffs in 5 bundles, and is wary."

### For the owner to decide

- **A browser that's killed takes back most of a ride, even a finished one.** In a new browser, I rode with Déo to the summit, killed Chromium three seconds later, and opened it again. Both times, the ride was back at its first slope or second village, and the loss and his memory of it had gone. So a crash or a power cut lets a player replay cards that they've seen. An ordinary quit keeps everything. The browser writes its storage late, and README.md promises only a reload, Back and a closed tab.
- **On a phone held sideways, "Call the bluff" is out of sight while you choose.** At 844 by 390, the ride opens on the picture alone. Scroll down to the cards and wraps, and the button and the road cards are above the screen, with nothing in the caption about calling. Loading then lets the bundle pass for good. The ticket said to leave the phone as it is.
