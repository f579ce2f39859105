# Straighten the Leaning House

This is a puzzle in a web page. An old house has settled unevenly, and you pump the jacks under it until they all stand at the same height. Each lift takes weight from the jacks beside it, furniture rolls downhill, soft footings sink and plaster cracks, so the order is everything.

There are twelve houses on Crooked Lane, a new one each day, and random plots. The eight on Quarry Road, and the random yards, come with a cart and more kinds of move.

## Level a first house

The page is written in Stet, and needs Node 22.15 or later. Start it from this folder:

    stet run --watch

Open http://127.0.0.1:8080/?house=tilt-cottage, and point at jack C1 on the plan. The page says "If C1 goes up, the bookcase rolls to C2." Now click C1, C2, B1, B2, C1 and C2. It says "Dead level!", and you have three stars.

You can also click the jacks under the house, or use the arrow keys and Enter on the plan. Z, Y, R and H are Undo, Redo, Restart and Hint.

## The rules

### What must always hold

- Heights are whole notches, and the loads on the jacks always total the building's weight.
- A footing sinks only when its load exceeds its soil's marked strength.
- A wall cracks only when neighboring jacks differ by more than its limit.
- The chocks and cribs in a house and on its cart add up to what it came with.
- A move that can't be made, or a crib that can't be taken back, changes nothing, not even Redo.
- An address gives the same house in every version, since addresses are shared and moves are saved under them. New or changed houses need new ids.

### The house

Heights run from the bedrock at 0, where nothing can sink further, to 7. The building's weight is its walls and its furniture. Each wall weighs 6 tonnes, shared by its two jacks, and each notch between them moves a tonne to the higher one, until that has it all.

Furniture stays in its room, and weighs on the jack under its corner. If it isn't chocked and another corner is lower, it rolls to the lowest, and among equals to the first one clockwise.

After every move, walls crack, then furniture rolls, and then every overloaded footing sinks a notch. That repeats until nothing sinks, so a wall cracks if it's ever past its limit, even if its jack sinks straight back. A crack doesn't end the game, and doesn't heal. A door is free just when its wall's two jacks are at the same height.

### Moves

A pump raises a jack one notch, and is the only move on Crooked Lane and in the days and the plots. A cart, even an empty one, allows four more:

- A jack can be let down a notch, never below 0. Its footing stays put, so that isn't sinking, or harm.
- A piece can be chocked from the cart, and then never moves.
- A chock can be pulled, and goes back on the cart.
- A footing can take one crib from the cart, which adds 3 tonnes to its marked strength but doesn't change its soil's color. Cribs and chocks weigh nothing.

A click on a piece chocks it or pulls its chock. The tool in hand, which is Pump, Let down or Crib (P, L or C), decides what a click on a jack does. A house opens with Pump, and the tool then stays until another is picked, or a hint hands over the one that it needs. It isn't saved, and picking one isn't a move. A refused click says why, except that a level house with no cart speaks only of a jack that's at the top.

### Taking a crib back

With Crib in hand, a click on a cribbed footing takes the crib back, if it was wasted and the house isn't level. A crib is wasted if the other moves, made without it, lead to the same house. So one that has kept its footing from sinking stays in, even once the load has moved on, unless the house has come to the same state anyway. Undo still takes it out.

The crib returns to the cart, its footing is marked with the soil's own strength, and laying it no longer counts. The moves made since stand, and nothing else changes. This isn't a move, and costs no star. It's one step for Undo and Redo, and Undo restores exactly the house, the cart and the tally.

### Stars and hints

A level house is finished, even with chocks in. It earns one star, a second for whole plaster, and a third for keeping to par as well. Every move counts as one toward par, and Undo and hints are free.

On both streets, par is the fewest moves that level the house without a crack. A made-up house can always be leveled in par without a crack, and a yard by a way that uses a chock or a crib. A hint may name any move, and comes within a second. Following the hints earns three stars.

### Addresses

Each house has an address, such as `?house=bog-end`, `?house=2027-01-08`, `?house=plot-12` or `?house=yard-12`. One that names no house opens the first that has no star, on Crooked Lane and then on Quarry Road, and is then changed to name it.

### Saving

Each house keeps its own moves and its best stars in the browser. Every move, Undo, Redo, Restart and taking back of a crib is saved at once. A house that was leveled starts afresh when it's next opened, and saved moves that don't fit are passed over.

If a house is open in two tabs, each follows the other's moves, and once one levels it the other starts afresh. A tab that follows another, is reloaded or visits another house loses its Redo, and can no longer undo a Restart or the taking back of a crib.

What's saved outlasts a killed browser, and so does turning the sound off or on. After a kill, the latest saves come back a moment after the page opens. If the address named no house, the page then chooses again, unless the player has made a move or picked another house.

Today's page is version 4, and site/src/saves.stet says what each version saves, and where.

- Version 1 keeps progress in another place, and can't see later play. Each house has its best stars from either place, whichever was saved first. Half-played houses aren't merged: version 1's moves are carried on until a later version first saves, and then that one's stand, in every house. From then on, today's page also saves any stars that it finds there, so that they outlast a kill.
- Version 2, from before Quarry Road, can read what today's page saves, and keeps every star.
- If version 1, 2 or 3 turned the sound off, it stays off until it's turned on in today's page.

### Seeing and hearing the page

On a phone of 390 by 800, the report of a move is in view along with the whole plan, in every house.

A screen reader is given whatever the page shows beforehand for the jack or piece that has the focus: a move's forecast, what taking a crib back will do, or why it can't be done. That follows the numbers in the button's description, wherever the pointer is. If it changes while the focus stays, it's announced, without interrupting the report.

With forced colors, as in a high-contrast theme, the plan takes the theme's colors, and nothing is drawn across the jacks. A wall at its limit is thick, with a filled label. One that's about to crack has a dashed ring round its label too, and a cracked one is broken, with a bolt. A crib is striped, a chocked piece is filled and wedged, and what a hint points to has a ring in the highlight color.

## Known limits

- Stet's pages are experimental. This one has been tried only in Chromium, and never with a real phone, screen reader or contrast theme. Nobody has listened to its sounds.
- A hint never suggests taking a crib back, so it may offer to take back moves that could have stood. A double click with Crib in hand lays a crib and takes it straight back.
- A finger gets no forecast without starting the move. Ctrl+Z doesn't undo, and nor does Z in a Russian layout. A screen reader isn't told of a win, or of the next house's name.
- A short screen, larger text or another font can push the report or the forecast out of view, or make a narrow page too wide. On a phone, a refusal can cover the end of a long report.
- One unreadable entry sets all the saved progress aside, and the player isn't told. If two tabs save within a few milliseconds, one move may be lost.
- A move that's made before a killed browser's saves come back gives way to them, though a star that it wins is kept. The page can't tell those saves from another tab's, so it also chooses again if the very first save that it hears from one wins its house.
- Until a later version first saves, a kill can undo what version 1 has just saved. When version 2 saves, it drops each half-played house that has any move but a pump. Once today's page has saved a choice of sound, it doesn't follow an older tab's.

## What's proved

`stet prove` proves these for any house and any move, so long as memory doesn't run out. They're about the rules, and not the page.

**Loads.** A grid has a wall between every two neighbors, and heights are whole notches. The loads total the building's weight, none is negative, and each is the jack's share of its walls plus the furniture above it. Until something rolls or sinks, a pump never lightens its own jack or adds to another's load, and it lightens each neighbor unless their wall is too steep for a notch to matter. While all the walls are within their limits, no jack carries more than the most that the hints allow for.

**Moves.** A move can be made just when the rules above allow it. One that can't, or any in a level house, changes neither the house nor the tally. Until something cracks, rolls or sinks, a move changes just the jack, chock or crib that it names. Chocks and cribs add up to what the house came with, and a crib adds just 3 tonnes. A chocked piece never moves, no chock comes out unless it's pulled, and no move takes a crib out.

**Settling.** Things crack, roll and sink in the order given above, with overloaded footings sinking together and ties going clockwise. Nothing rises, furniture only rolls downhill, and a footing sinks only under more than its strength. A wall ends up cracked just if it was already, or was past its limit at any moment. A move that can be made never crashes, and the house always comes to rest. By then every piece that isn't chocked is in a lowest corner, and no footing above the bedrock is overloaded.

**Playing.** Working a move out ahead of time, or replaying it, gives just what making it gives, and it counts as harmful just if it cracks a wall or sinks a footing. Letting a jack down isn't sinking. The house is always what the moves in the tally lead to, and going back several keeps just the earlier ones. A crib can be taken back just when the rule above says, which is checked each time by replaying the other moves. That returns it to the cart, lowers the tally by one, and changes nothing else. Stars are earned as the rule above says.

**Saving.** What's handed to the browser has the house's moves exactly, or none if it's level, and the better of its old and new stars. Every other house's are as they were. Adding version 1's stars gives each house the better of its two, and changes no moves.

It's checked as the page runs that walls join only neighbors, and that a house's heights, corners, cracks, chocks and cribs match its plan in number.

## What's only tested

`stet test --scripts` runs the tests, some of them in Chromium.

**Houses and par.** Each house that's tried has a whole grid and its furniture in real rooms, and starts whole and at rest. On both streets, a full search shows that par can be reached and can't be beaten. It also shows that no house on Quarry Road earns three stars by pumps alone, and that three need both a chock and a crib. Made-up houses are leveled in par on generated seeds, but nothing rules out beating it. A yard's builder looks for a par that can't be beaten, and settles for one that can if it finds none, which doesn't happen in yards 1 to 100. That addresses keep their houses is tested on both streets, and on a hundred each of the plots, days and yards.

**Hints.** Following them is tested on both streets and in made-up houses. A full search of fifteen houses shows that the foreman names a good move whenever there is one, and sampled games that he takes back no more than he must. Where there's no cart, he could miss a way that leaves the house lower than his own would. His search has no time limit, so add any new house with many soft footings to test/quick-hints.mjs, which times him.

**Cribs.** Random games show that a crib can be taken back from a crooked house if its footing never carried more than its soil bears.

**Saving.** After every event in a page test, the attempt has to be what's saved, the best stars of any version have to show, and the address has to name the house. Long sessions are compared with plain lists of moves. Other tests use two tabs or write what earlier versions would, and scripts kill a real Chromium.

**The page.** All else that it shows and does is only tested, including clicks, keys, Undo, Redo, its words and the cutaway. Tests measure it at a phone's size, compare what a screen reader is given with what's shown, and look for each mark in forced colors.

## The code

It's all in site/src, where a view's styles are in the .css file of the same name. `stet release` writes the site to site/dist.

| Files | What they have |
|-|-|
| plan, house, stock, move, settle | The rules, and the claims about them |
| job, outcome, wording, progress | Attempts, taking a crib back, stars, the words for a move, and the form of what's saved |
| tool, click | What a click would do, or why it's refused |
| street, quarry, survey, foreman | The two streets, and the hints |
| builder, yard, rehearsal | The made-up houses |
| game, playback, keys, sound | The house in hand, with Undo, aiming and playing a move out |
| saves, house_choice | What's kept in the browser, and which house is open |
| app, kit, blueprint, commentary, verdict, houses, help, stars | The panel and the dialogs |
| scene, pose, motion, cutaway, jacks, walls, door, roof, furniture, scenery | The cutaway |

A .tests file is named for its module or its subject. Saving has four, which are saving, tabs, versions and killed. What tests share is in helpers.tests, player.tests and test/support.

The page uses Stet's look, icons, dialog, shortcuts and extra/undo. It leaves out five parts that might have fitted. Toasts and tooltips would cover the plan, so reports and forecasts have a place of their own beside it. widgets/list_keys moves along one axis, and the jacks are a grid. widgets/tabs switches between panels, and the tools have none, so they're the look's segmented buttons. extra/zoomable isn't needed, since the whole house is always in view and the plan has the detail.
