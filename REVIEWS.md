# Reviews

## 2027-01-09, at f9dca01

One small bug. None was found in the rules, or in taking a crib back.

### The bug: after a killed browser, the bare address opens a house that already has its stars

- **Input.** In a new profile, open `/` and level Tilt Cottage by pumping C1, C2, B1, B2, C1 and C2. Three seconds later, kill all of Chromium with SIGKILL. Start it again, and open `/`.
- **Right answer.** The Plasterer's Pride. README.md says that what's saved outlasts a killed browser, and that an address that names no house opens the first that has no star.
- **What it did.** It opened Tilt Cottage afresh, and changed the address to `?house=tilt-cottage`, though Houses said "3 of 36 stars". It looks as if the win was lost, but nothing is. That happened in three tries of three, and once more with the second house. The right house opened after a clean exit, and after a kill at 20 seconds.

### For the owner to decide

Each of these was seen. README.md or the ticket allows it, or doesn't say.

1. **A crib that once held its footing stays in, even when it's idle now.** This is README.md's open question. In Soft Corner, crib A2, pump A2 and let B1 down twice. A2 carries 4 tonnes on soil that bears 8, and its crib is refused.
2. **A hint overlooks taking a crib back.** In Soft Corner, crib C1 and pump C2 twice. The foreman says "I can't see three stars from here" and offers to take back all three moves, though taking back just the crib leads to three stars. The ticket says that hints stay as they are.
3. **The forecast isn't announced to a screen reader.** It's in no live region, and isn't part of the button's description. The button is named "Take back C1's crib", but that doesn't say what will change, or why it would be refused. Moves are the same, so nothing warns of a crack. This is from the markup, and no screen reader was tried.
4. **Restart, and then a visit to another house, loses the moves for good.** On coming back, Undo does nothing. R restarts without asking. README.md names only a reload and a second tab as doing this.
5. **One bad entry in the saved progress hides all of it, without a word.** With 3 stars for Tilt Cottage, and 4 written by hand for Bog End, Houses says "0 of 36 stars". No way was found for the page to write such an entry.
6. **A tab of the version before Quarry Road wipes a half-played house that has a crib.** One pump there, in Tilt Cottage, put Soft Corner back from three moves to none, in a tab where it was open.
7. **The report needs the whole 800 pixels, and ordinary text.** In the ticket's case 7 it's below the screen if the browser's text is set to 20 px (18 px fits), or if the browser's own bars leave the page 664 px. At 320 px wide, The Quarrymaster's is 9 px too wide.

### What was tried

All on the built site in Chromium.

- The ticket's seven cases, between them by mouse, keys and touch.
- 2,350 random steps in the streets, plots and yards, with a second tab following. They mixed moves, Undo, Redo, Restart, hints and reloads, with 112 cribs taken back and 68 refused. Heights, loads, strengths, tallies and the reports of moves all matched a separate model of the rules.
- A search of 540 houses for the longest report. It had 287 characters, in The Quarrymaster's, and its five lines fit at 390 by 800.
- 290 taps on jacks and furniture at that size, on the plan and in the cutaway. Each hit what it was aimed at.
- Following the hints from a few random moves, in 60 houses. Each ended in three stars, and the slowest hint took 27 ms.
- Killing the browser 50 ms after taking a crib back, a frozen tab, and Back to a page that another tab had overtaken. Nothing was lost. With storage full, the page says that it couldn't save.
- Two tabs saving together. A move was lost when the clicks were sent at the same instant, as README.md warns, and never when they were 3 ms or more apart.
- Huge and malformed addresses, the house of the day at UTC+14 and UTC−11, R inside a dialog, and changing house while a move plays out.

## 2027-01-09, a second review, at 67a0f71

This looked where the first didn't. Three small bugs. None was found in the rules, the made-up houses or the hints.

### Bug 1: stars won in a tab of an early version are lost when it's reloaded

- **Input.** Serve the site as built at 68ec6e7, before progress moved to its present place. Level Tilt Cottage, click Next house, and leave that tab open. Serve today's site at the same address, and in a second tab pump C1 in Bog End. In the first tab, level The Plasterer's Pride by A2, A2, A1, A2, A1, B1, B2 and C2. Houses says "6 of 36 stars". Load that tab again.
- **Right answer.** 6 of 36 stars. README.md says that an earlier version's progress is carried on. It warns only that the earlier version can't see newer play, and not the reverse.
- **What it did.** It said "3 of 36 stars", with no warning, in two tries of two. Without the pump in Bog End, it says 6. This can only hurt a player who still has so old a tab open.

### Bug 2: in a high-contrast theme, two solid bars are drawn across the plan

- **Input.** Open Tilt Cottage or The Quarrymaster's with forced colors on, as Windows' contrast themes set them. This was Chromium's emulation of `forced-colors: active`, once dark and once light.
- **Right answer.** The plan in the theme's colors, with its walls, and nothing across its jacks.
- **What it did.** A bar in the text's color, some 50 px deep, ran through the back row of jacks, and another through the front row. The walls' lines were gone, and so were the crib's mark and the warning that a wall is at its limit. The numbers can still be made out, and the game can be played.

### Bug 3: a killed browser turns the sound back on

- **Input.** In a new profile, open Tilt Cottage, turn the sound off, and pump C1. Three seconds later, kill all of Chromium with SIGKILL. Open the house again, and pump C2.
- **Right answer.** Silence. The page saves that choice, and README.md says that what's saved outlasts a killed browser.
- **What it did.** The sound was on and the pump played its tones, though the move that was made after muting had been kept. That happened in three tries of three. It stayed off after a clean exit, and after a kill at 20 seconds.

### For the owner to decide

Each of these was seen. README.md or the ticket allows it, or doesn't say.

1. **A finger gets no forecast without starting the move.** In Bog End at 390 by 800, hold B2. The page warns that B2 will sink, and lifting the finger pumps it, even after a second and a half. At that width, How to play doesn't mention forecasts. This was emulated touch, and a real phone may treat a long press differently.
2. **A win isn't announced to a screen reader.** The live region goes, the result is in no other, and the focus moves to Next house, past "Dead level!" and the stars. Following that link leaves nothing focused, and neither the page's title nor a live region names the new house. This is from the markup.
3. **A double click with Crib in hand lays a crib and takes it straight back.** In Soft Corner, two clicks on A2 leave it bare, with a tally of 0. The report does say so.
4. **A refusal can cover the end of a long report at 390 by 800.** In The Quarrymaster's, crib B1, let A1 down twice, let B2 down, pump B1, let B2 down, and try to crib A1. "There's no crib on the cart" hides the report's fourth line.
5. **Short screens hide the warnings.** In a window of 1366 by 650, pump C2 in The Quarrymaster's, and the next forecast is below the screen. On a phone held sideways, at 844 by 390, so was the report, in all five houses tried.
6. **Ctrl+Z doesn't undo,** and nor does the Z key in a Russian layout.

### What was tried

- By `stet eval`, every plot and yard from 0 to 9999, which covers all that Houses can offer at random. Each starts whole and at rest, and its own solution earns three stars. Every yard's solution uses the cart, and the foreman's search beats no yard's par.
- By `stet eval`, up to 60,000 positions in each house on the two streets, for a move that levels the house while it cracks or sinks something, since the result would replace its report. There was none.

The rest was on the built site in Chromium.

- All twenty houses in order, by touch at 390 by 800 and Next house. That earned all 60 stars, and each house opened with its plan and report in view.
- Hints in five of the deepest dead ends that a search of those plots found, and after every two first pumps in Crooked Manor. The slowest took 61 ms, or 179 ms with the processor slowed four times. The three costliest yards to build each appeared within 150 ms.
- Site data blocked, which the page reports and plays on. IndexedDB failing, and site data cleared in the middle of a game.
- Five kills in a row with a move between each, and a kill after Restart. No move was lost. A scripted click within 30 ms of the page's appearing after a kill was lost, though no stars were. One at 100 ms was kept.
- Undoing a win with a second tab open, and then winning there. Winning behind a dialog, holding Enter down, a capital Z, and keys with nothing focused.
- The site in a folder with a space in its name, at index.html, and from a file, where it says that it needs a server.
- Eleven screen sizes from 360 to 1920 px wide, none of which scrolled sideways. Dark mode, and the cutaway of a wrecked Crooked Manor.

Not tried: a real phone, a real screen reader, another browser, or listening to the sounds.
