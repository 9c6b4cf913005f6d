# Divers in a Bottle

A toy for explaining why things float. Five glass divers bob in a tall bottle, above a drowned avenue whose ornaments are all in the wrong places. Squeeze the divers down, lift each ornament home, and the avenue lights up. On the way, a guide sets nine things to try, each with a question to ask a child and an answer to read aloud.

It's written in Stet, whose pages are experimental. It has only been tried in Chromium.

    stet run --watch    # serves the page, and needs Node 22.15 or later
    stet test
    stet prove

## How to play

| To | Do this | Key |
|-|-|-|
| Squeeze | Press and hold the bottle or the button, or slide for a steady squeeze | S |
| Warm the water | Press its button, and again to let it cool | W |
| See why a diver floats | Tap it or its name, and watch the scales | E |
| Trim its bubble | Use the slider on its card | |
| Move it along | Drag it sideways, or use the arrows | A, D |
| Hook divers together | Drag one under another, or use "Hook under…" | |
| Drop an ornament | Tap it, or press "Let go" | X |

## Where the brief was open

- **Hooked divers are one body.** Their loads add up, and so does the water that they displace, with each bubble sized at its own depth.
- **There's no momentum,** since it would let a diver rise while it's too heavy. The bobbing and twirling are only drawn. So the picture trails a moment behind the truth, and overshoots a little.
- **An ornament can't leave the bottle,** since it must be on the bottom, falling or on a hook. So the game is to carry it home.
- **Warmth only swells the air.** The water's own expansion and its vapor are left out.

## The rules

These are proved. The claims are in site/src/rules, and most are about calls that return. A step of time is also proved never to panic in the bottle's rules.

1. **Whether a diver rises depends only on its load and the water it displaces at its present depth.** In each step of time it rises just when it displaces more than its load, and sinks just when it displaces less, unless the surface or the street is in the way. Trimming, moving, hooking and unhooking leave alone every team that's down, and letting go changes nobody's depth.
2. **One squeeze reaches every diver equally.** Every diver moves by the same water, and a squeeze adds the same pressure at every depth.
3. **Each ornament is on the bottom, falling or on exactly one hook,** whatever is done to the bottle. No diver is lost or doubled either.
4. **A bubble behaves.** Squeezing or depth never swells it, and warmth never shrinks it.
5. **Nobody is lost for good.** With an empty hook, no squeeze and full warmth, any diver or chain displaces more than its load at any depth. In cool water, a full squeeze leaves any one diver displacing less than it weighs.
6. **The advice is sound.** A team that's judged to be held down would rise if the squeeze ended. One that's judged to need warmth would rise in fully warm water with no squeeze, and one that's judged to be overloaded has something to let go of.

These are only tested.

- That the load, the pressure and the gas law have the right numbers in them. The claims share those functions with the code, so tests compare them with sums done by hand and with the textbook's formulas.
- That trimming, moving, hooking and catching do what was asked, where a dropped ornament lands, and that the first avenue can be finished.
- The discoveries, and the "too deep" line.
- All that the page shows, and its pointer, touch and keys. The tests read back the figures, the gauge, the scales and where things are drawn. They check which chimes are chosen, but not how those sound.

## Other things that you'll notice

- Only a diver at the top can be trimmed, moved, hooked or unhooked. It can let go at any depth.
- Each team keeps to the lane over one building. Floating teams change places, and a lane whose team is down is taken.
- An empty hook catches an ornament on its way down. It passes by one that's home.
- An ornament that's dropped over another falls to the nearest clear place.
- The browser remembers the discoveries. A reload starts a fresh bottle, and "Flood it again" shuffles the ornaments.

## The code

In site/src, rules/ has no vars or views. play.stet holds the bottle and runs it, picture/ draws it, and panels/ has the cards beside it.

The page uses Stet's look, icons, tabs, menus, dialogs, toasts, tooltips and shortcuts. It doesn't use extra/data_table, since the five ornaments are a short illustrated list, with no columns and nothing to sort.
