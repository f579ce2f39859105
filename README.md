# Straighten the Leaning House

A puzzle in a web page. An old house has settled unevenly, and you pump the jacks under it until they all stand at the same height. Each lift takes weight from the jacks beside it, furniture rolls downhill, soft footings sink and plaster cracks, so the order is everything.

Click a jack, on the plan or under the house, to raise it a notch. Point at one first to see what that would do. A level house earns a star, whole plaster a second, and keeping to par a third. There are twelve houses, a new one each day, and more at random, each with its own address. Undo and hints are free, and progress is kept in the browser. The arrow keys and Enter work on the plan, and Z, Y, R and H are Undo, Redo, Restart and Hint.

It's written in Stet, whose pages are experimental, and has been tried only in Chromium. These need Node 22.15 or later:

    stet run --watch    # serves it at http://127.0.0.1:8080
    stet test           # some tests need Chromium
    stet prove
    stet release        # writes the site to site/dist

## The rules

From SPEC.md:

- Heights are whole notches, and the loads on the jacks always total the building's weight.
- A footing sinks only when its load exceeds its soil's marked strength.
- A wall cracks only when neighboring jacks differ by more than its limit.

Decided here, where the brief is silent:

- A jack only goes up, one notch at a time. Heights run from the bedrock at 0, where nothing can sink further, to 7.
- Each wall weighs 6 tonnes, shared by its two jacks. Each notch between them moves a tonne to the higher one, until that has it all. The building's weight is its walls and its furniture.
- Furniture stays in its room, and weighs on the jack under its corner. If another corner is lower it rolls to the lowest, and among equals to the first one clockwise.
- After a lift, walls crack, then furniture rolls, and then every overloaded footing sinks a notch. That repeats until nothing sinks.
- A crack doesn't end the game, and doesn't heal. A door is free just when its wall's two jacks are at the same height.

## What's proved

These hold for any house and any pump (house.stet, pump.stet, job.stet and progress.stet).

- The loads total the building's weight, none is negative, and each is the jack's share of its walls plus the furniture above it. Heights are whole numbers by their type.
- The lift itself, before anything rolls, raises just that jack by one notch. It never lightens that jack or adds to another's load, and it lightens each neighbor unless their wall is too steep for a notch to matter.
- At each step after that, nothing rises, a footing sinks only if it's overloaded, a wall cracks only if it's past its limit, no crack heals, and furniture only rolls downhill.
- A pump never panics, and the house always comes to rest. By then every wall that's past its limit is cracked, every piece is in a lowest corner of its room, and no footing above the bedrock is overloaded.
- Stars are given exactly as described above, and recording a result never lowers those already earned.

## What's only tested

- The order in which things crack, roll and sink, and which corner wins a tie.
- That the grid has a wall between every two neighbors, and that each house starts whole and at rest.
- That par on the twelve houses can be reached and can't be beaten without a crack. A test tries every sequence of pumps.
- That a made-up house can be leveled in par. That's tried on generated seeds, and its par might be beaten.
- That following the hints earns three stars. The foreman may miss a way that leaves the house lower than his own would, and then suggests taking pumps back.
- All that the page shows and does: the plan, the cutaway, the forecasts, Undo, the keys and saving. Tests play the sounds without an error, but nobody has listened to them.

## The code

It's all in site/src, where a view's styles are in the .css file of the same name.

| Files | What they have |
|-|-|
| plan, house, pump | The rules, and the claims about them |
| job, outcome, progress | Attempts, stars, the words for what a pump did, and what's saved |
| street, survey, builder, foreman | The twelve houses, those that are made up, and the hints |
| game, keys, sound | The page's state |
| app, blueprint, commentary, verdict, houses, help, stars | The panel and the dialogs |
| scene, pose, motion, cutaway, jacks, walls, door, roof, furniture, scenery | The cutaway |

The page uses Stet's look, icons, dialog, shortcuts and extra/undo. It leaves out four parts that might have fitted. Toasts and tooltips would cover the plan, so reports and forecasts have a place of their own beside it. widgets/list_keys moves along one axis, and the jacks are a grid. extra/zoomable isn't needed, since the whole house is always in view and the plan has the detail.
