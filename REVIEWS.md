# Reviews

## 2027-01-09, at f9dca01

One small bug. None was found in the rules, or in taking a crib back.

### The bug: after a killed browser, the bare address opens a house that already has its stars

- **Input.** In a new profile, open `/` and level Tilt Cottage by pumping C1, C2, B1, B2, C1 and C2. Three seconds later, kill all of Chromium with SIGKILL. Start it again, and open `/`.
- **Right answer.** The Plasterer's Pride. README.md says that what's saved outlasts a killed browser, and that an address that names no house opens the first that has no star.
- **What it did.** It opened Tilt Cottage afresh, and changed the address to `?house=tilt-cottage`, though Houses said "3 of 36 stars". It looks as if the win was lost, but nothing is. That happened in three tries of three, and once more with the second house. The right house opened after a clean exit, and after a kill at 20 seconds.

### For the owner to decide

Each of these was seen. README.md or the ticket allows it, or doesn't say.

1. **A crib that once held its footing stays in, even when it's idle now.** This is README.md's open question. In Soft Corner, crib A2, pump A2 and let B1 down twice. A2 carries 4 tonnes on soil that bears 8, and its crib is refused.
2. **A hint overlooks taking a crib back.** In Soft Corner, crib C1 and pump C2 twice. The foreman says "I can't see three stars from here" and offers to take back all three moves, though taking back just the crib leads to three stars. The ticket says that hints stay as they are.
3. **The forecast isn't announced to a screen reader.** It's in no live region, and isn't part of the button's description. The button is named "Take back C1's crib", but that doesn't say what will change, or why it would be refused. Moves are the same, so nothing warns of a crack. This is from the markup, and no screen reader was tried.
4. **Restart, and then a visit to another house, loses the moves for good.** On coming back, Undo does nothing. R restarts without asking. README.md names only a reload and a second tab as doing this.
5. **One bad entry in the saved progress hides all of it, without a word.** With 3 stars for Tilt Cottage, and 4 written by hand for Bog End, Houses says "0 of 36 stars". No way was found for the page to write such an entry.
6. **A tab of the version before Quarry Road wipes a half-played house that has a crib.** One pump there, in Tilt Cottage, put Soft Corner back from three moves to none, in a tab where it was open.
7. **The report needs the whole 800 pixels, and ordinary text.** In the ticket's case 7 it's below the screen if the browser's text is set to 20 px (18 px fits), or if the browser's own bars leave the page 664 px. At 320 px wide, The Quarrymaster's is 9 px too wide.

### What was tried

All on the built site in Chromium.

- The ticket's seven cases, between them by mouse, keys and touch.
- 2,350 random steps in the streets, plots and yards, with a second tab following. They mixed moves, Undo, Redo, Restart, hints and reloads, with 112 cribs taken back and 68 refused. Heights, loads, strengths, tallies and the reports of moves all matched a separate model of the rules.
- A search of 540 houses for the longest report. It had 287 characters, in The Quarrymaster's, and its five lines fit at 390 by 800.
- 290 taps on jacks and furniture at that size, on the plan and in the cutaway. Each hit what it was aimed at.
- Following the hints from a few random moves, in 60 houses. Each ended in three stars, and the slowest hint took 27 ms.
- Killing the browser 50 ms after taking a crib back, a frozen tab, and Back to a page that another tab had overtaken. Nothing was lost. With storage full, the page says that it couldn't save.
- Two tabs saving together. A move was lost when the clicks were sent at the same instant, as README.md warns, and never when they were 3 ms or more apart.
- Huge and malformed addresses, the house of the day at UTC+14 and UTC−11, R inside a dialog, and changing house while a move plays out.
