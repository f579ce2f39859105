# Straighten the Leaning House

A puzzle in a web page. An old house has settled unevenly, and you pump the jacks under it until they all stand at the same height. Each lift takes weight from the jacks beside it, furniture rolls downhill, soft footings sink and plaster cracks, so the order is everything.

Click a jack, on the plan or under the house, to raise it a notch. Point at one first to see what that would do. A level house earns a star, whole plaster a second, and keeping to par a third. There are twelve houses on Crooked Lane, a new one each day, and more at random, each with its own address. Undo and hints are free, and progress is kept in the browser. The arrow keys and Enter work on the plan, and Z, Y, R and H are Undo, Redo, Restart and Hint.

The eight houses on Quarry Road, and the random yards, come with a cart. There, Pump, Let down and Crib (P, L and C) choose what a click on a jack does, and a click on a piece of furniture chocks it or pulls its chock. With Crib in hand, a click on a footing that has a crib takes that crib back.

It's written in Stet, whose pages are experimental, and has been tried only in Chromium. These need Node 22.15 or later:

    stet run --watch       # serves it at http://127.0.0.1:8080
    stet test --scripts    # some tests need Chromium
    stet prove
    stet release           # writes the site to site/dist

## The rules

From SPEC.md:

- Heights are whole notches, and the loads on the jacks always total the building's weight.
- A footing sinks only when its load exceeds its soil's marked strength.
- A wall cracks only when neighboring jacks differ by more than its limit.

On Quarry Road, and in the yards (`?house=yard-N`), a house comes with a cart of chocks and cribs, perhaps none, and there are four more moves:

- A jack can be let down a notch, never below 0. Its footing stays put, so that isn't sinking, or harm.
- A piece can be chocked, with a chock from the cart. A chocked piece never moves, and weighs on the jack under its corner.
- A chock can be pulled, and goes back on the cart.
- A footing can be cribbed with a crib from the cart, and holds only one. Its marked strength goes up by 3 tonnes.
- A wasted crib can be taken back, unless the house is level. It returns to the cart, its footing is marked with the soil's own strength, and laying it no longer counts. The moves made since stand, and nothing else in the house changes.
- Taking a crib back isn't a move, and costs no star. It's one step for Undo and Redo, and Undo restores exactly the house, the cart and the tally.
- Chocks and cribs weigh nothing. Those in the house and those on the cart always add up to what the house came with.
- Every move is followed by cracks, rolls and sinkings as a pump is, and counts as one toward par. A level house is finished, even with chocks in.
- A move that can't be made, or a crib that can't be taken back, says why, and changes nothing, not even Redo.
- On Quarry Road, par is the fewest moves that level the house without a crack. A yard can always be leveled in par without a crack, by a way that uses a chock or a crib.
- A hint may name any move, and comes within a second. Following the hints earns three stars.

In every house, on a phone of 390 by 800, the report of a move is in view along with the whole plan.

A screen reader is given whatever the page shows beforehand for the jack or piece that has the focus: the forecast of a move, what taking a crib back will do, or why it can't be done. That follows the numbers in the button's description, wherever the pointer is. If it changes while the focus stays, it's announced, without interrupting the report.

With forced colors, as in a high-contrast theme, the plan takes the theme's colors, and nothing is drawn across the jacks. A wall at its limit is thick, with a filled label. One that's about to crack has a dashed ring round its label too, and a cracked one is broken, with a bolt. A crib is striped, a chocked piece is filled and wedged, and what a hint points to has a ring in the highlight color.

Decided here, where the brief is silent:

- On Crooked Lane, and in the days and the plots, a jack only goes up, one notch at a time. Heights run from the bedrock at 0, where nothing can sink further, to 7.
- Each wall weighs 6 tonnes, shared by its two jacks. Each notch between them moves a tonne to the higher one, until that has it all. The building's weight is its walls and its furniture.
- Furniture stays in its room, and weighs on the jack under its corner. If it isn't chocked and another corner is lower it rolls to the lowest, and among equals to the first one clockwise.
- After a move, walls crack, then furniture rolls, and then every overloaded footing sinks a notch. That repeats until nothing sinks. So a wall cracks if it's ever past its limit, even if its jack sinks straight back.
- A house opens with Pump in hand. The tool then stays until another is picked, or a hint hands over the one that it needs. It isn't saved, and picking one isn't a move.
- A crib doesn't change the color of its soil.
- A crib is wasted if the other moves, made without it, lead to the same house. So one that has kept its footing from sinking stays in, even once the load has moved on, unless the house has come to the same state anyway. Undo still takes it out.
- A crack doesn't end the game, and doesn't heal. A door is free just when its wall's two jacks are at the same height.
- Every move, Undo, Redo, Restart and taking back of a crib is saved at once, and each house keeps its own moves and its best stars. A house that was leveled starts afresh when it's next opened.
- What's saved outlasts a browser that's killed, and so does turning the sound off or on. If an earlier version turned it off, it stays off until it's turned on in this one.
- Early versions keep progress in another place, and can't see what's played in this one. Each house has the best stars that it has earned in either, whichever saved first. Half-played houses aren't merged: an early version's moves are carried on until this one first saves, and from then on this one's stand, in every house. From then on, too, it saves any stars that it finds there, so that they outlast a kill. Until then, a kill can undo what an early version has just saved.
- The version before Quarry Road can read what this one saves. If it saves, it keeps every star, but drops a half-played house in which there's any move but a pump.
- If a house is open in two tabs, each follows the other's moves. When it does, it loses its Redo, and can no longer undo a Restart or the taking back of a crib. A reload does the same. Once one tab levels the house, the other starts it afresh.
- An address that names no house opens the first that has no star, on Crooked Lane and then on Quarry Road, and is then changed to name it. After a kill, the latest saves come back a moment after the page opens, and it then chooses again, unless the player has made a move or picked another house. It can't tell those saves from another tab's, so it also chooses again if the very first save that it hears from another tab wins that house. A move that's made in that moment gives way to what was saved, though a star that it wins is kept.
- An address gives the same house in every version, since addresses are shared and moves are saved under them. New or changed houses need new ids.

## What's proved

These hold for any house and any move, so long as memory doesn't run out. They're about the rules, and not the page. That a click or a key does the right thing, that Undo and Redo go to the right step, that the page shows and says the right things, and that the browser keeps what's saved are all only tested. So are par and the hints.

The house (plan.stet, house.stet, stock.stet, move.stet and settle.stet):

- A grid has a wall between every two neighbors.
- The loads total the building's weight, none is negative, and each is the jack's share of its walls plus the furniture above it. Heights are always whole notches.
- The chocks and cribs in the house and on the cart add up to what the house came with. A footing's strength is its soil's, and 3 more if it's cribbed.
- A move can be made just when the rules above allow it, and a house with no cart takes only pumps.
- Until something cracks, rolls or sinks, a move changes just the one jack, chock or crib that it names.
- Until something rolls or sinks, a pump never lightens its own jack or adds to another's load. It lightens each neighbor, unless their wall is too steep for a notch to matter.
- A chocked piece never moves. No chock comes out unless it's pulled, and no move takes a crib out.
- As the house settles after a move, nothing rises, a footing sinks only under more than its strength, crib included, and furniture only rolls downhill.
- A wall ends up cracked just if it was already, or was past its limit at any moment of the move.
- Things crack, roll and sink in the order given above. Overloaded footings above the bedrock all sink together, and a tie between corners goes to the first one clockwise.
- A move that can be made never crashes, and the house always comes to rest. By then every wall that's past its limit is cracked, every piece that isn't chocked is in a lowest corner of its room, and no footing above the bedrock is overloaded.
- The hints use a figure for the most that each jack could carry. No jack carries more while all the walls are within their limits.

Playing it (outcome.stet, wording.stet, job.stet and progress.stet):

- Working a move out ahead of time, or replaying it, gives just what making it gives. A move counts as harmful just if it cracks a wall or sinks a footing, and letting a jack down isn't sinking.
- A move that can't be made, or any move in a level house, changes neither the house nor the tally.
- The house is always just what the moves in the tally lead to from its start, even after Undo or taking a crib back. Going back several moves, as Restart does, keeps just the earlier ones.
- A crib can be taken back just if it's there, the house isn't level, and the other moves lead to the same house without it. That's checked each time, by replaying them.
- Taking a crib back puts it on the cart, and changes nothing else in the house. The tally is one less, and the other moves keep their order.
- A level house earns one star, two if no wall is cracked, and three if the tally is also within par.
- What's handed to the browser to save has the house's moves exactly, or none if it's level, and the better of its old and new stars. Every other house's moves and stars are as they were.
- Adding an early version's stars gives each house the better of its two, and changes no moves.

## What's checked as it runs

- A plan's walls join only neighbors, and a house has one height for each jack, one corner for each piece, one crack or none for each wall, and a place for a chock at each piece and for a crib at each jack.
- Saved progress that can't be read is set aside, and the player isn't told.

## What's only tested

- That each house on the two streets, and each made-up one that's tried, has a whole grid with no wall twice, has its furniture in real rooms, and starts whole and at rest.
- That par on the twelve houses can be reached and can't be beaten without a crack. A test tries every sequence of pumps.
- That the same is so on Quarry Road, that no house there earns three stars by pumps alone, and that three need both a chock and a crib. Those tests try every sequence of moves that has enough left to level the house.
- That a yard can be leveled in par, by a way that uses a chock or a crib. That's tried on generated seeds. The builder looks for a yard whose par can't be beaten, and settles for one that can if it finds none. In yards 1 to 100 it didn't have to.
- That a plot or a day can be leveled in par. That's tried on generated seeds. Nothing rules out beating its par, though a full search, run once, found no shorter way in plots 1 to 9999, or in the days of 2027 to 2036.
- That the address always names the house on the page, which another `tested claim` checks.
- That a crib whose footing never carried more than its soil bears can always be taken back, until the house is level. That's tried on random games in the five houses of Quarry Road that have cribs. cribs.tests and saving.tests check what the page does about taking one back: its words, that a refusal leaves Redo alone, and that Undo restores the house, the cart and the tally.
- That the report is in view at 390 by 800. phone.tests checks in Chromium that both streets, and each shape of made-up house, leave room for five lines, and plays five very long reports. The longest that random games in some 3,000 houses gave takes five. Other fonts, or larger text, may need more room.
- That addresses keep their houses. addresses.tests records both streets, a hundred plots, days and yards and the extremes of each, and checks five of them on the page.
- That following the hints earns three stars, on both streets and in made-up houses. In fifteen houses, a full search checks that the foreman names a good move whenever there is one. In five on Crooked Lane, all of Quarry Road and eight yards, sampled games check that he takes back no more than he must. Where there's no cart, he could miss a way that leaves the house lower than his own would, but none of Crooked Lane's houses, or of those plots and days, has one within par.
- That a hint comes within a second. test/quick-hints.mjs times it in Chromium, after 10,000 moves, and in the hardest positions that a sampling of Quarry Road and of yards 0 to 9999 found. The slowest took about a tenth of a second. The search has no limit of its own, so a new house with many footings that can sink needs timing.
- That the page saves each move and reads it back, passing over saved moves that don't fit. After every event in a page test, a `tested claim` in game.stet checks that the attempt is what's saved, and saving.tests compares long sessions with plain lists of moves. test/killed-browser.mjs kills Chromium three seconds after a move. If two tabs save within a few milliseconds, the browser may still lose one move.
- That the page shows the best stars of either version. A `tested claim` checks it after every event, and versions.tests draws wins in both, writing what an early version would save.
- That a kill leaves the same first house and the same sound. killed.tests compares the page with one that lost nothing, and test/killed-after-a-win.mjs and test/killed-after-muting.mjs kill Chromium.
- What a screen reader is given. screen_reader.tests compares the markup with what the page shows, in random games. No real screen reader has been tried.
- The plan in forced colors. test/high-contrast.mjs looks for each mark in the pixels of Chromium's emulation, dark and light.
- All else that the page shows and does: the plan, the cutaway, the forecasts, Undo and the keys. Tests play the sounds without an error, but nobody has listened to them.

## The code

It's all in site/src, where a view's styles are in the .css file of the same name.

| Files | What they have |
|-|-|
| plan, house, stock, move, settle | The rules, and the claims about them |
| job, outcome, wording, progress | Attempts, taking a crib back, stars, the words for a move and what it did, and what's saved |
| street, quarry, survey, builder, yard, foreman | The two streets, those that are made up, and the hints |
| game, tool, keys, sound | The page's state |
| app, kit, blueprint, commentary, verdict, houses, help, stars | The panel and the dialogs |
| scene, pose, motion, cutaway, jacks, walls, door, roof, furniture, scenery | The cutaway |

The page uses Stet's look, icons, dialog, shortcuts and extra/undo. It leaves out five parts that might have fitted. Toasts and tooltips would cover the plan, so reports and forecasts have a place of their own beside it. widgets/list_keys moves along one axis, and the jacks are a grid. widgets/tabs switches between panels, and the tools have none, so they're the look's segmented buttons. extra/zoomable isn't needed, since the whole house is always in view and the plan has the detail.
