# Divers in a Bottle

A toy for explaining why things float. Five glass divers bob in a tall bottle, above a drowned avenue whose ornaments are all in the wrong places. Squeeze the divers down, lift each ornament home, and the avenue lights up. On the way, a guide sets nine things to try, each with a question to ask a child and an answer to read aloud.

It's written in Stet, whose pages are experimental. It has only been tried in Chromium.

    stet run --watch    # serves the page, and needs Node 22.15 or later
    stet test
    stet prove

## How to play

| To | Do this | Key |
|-|-|-|
| Squeeze | Press and hold the bottle or the button, or slide for a steady squeeze | S |
| Warm the water | Press its button, and again to let it cool | W |
| See why a diver floats | Tap it or its name, and watch the scales | E |
| Trim its bubble | Use the slider on its card | |
| Move it along | Drag it sideways, or use the arrows | A, D |
| Hook divers together | Drag one under another, or use "Hook under…" | |
| Drop an ornament | Tap it, or press "Let go" | X |
| Pass an ornament to a friend | Press "Pass it to…", and choose a name | |
| Slow it all down | Press "Slow motion" | |
| Stop the clock, or carry on | Press its button | P |
| Look back | Stop the clock, and then slide, visit the turning points, or play it again | |

## Passing an ornament

- **A pass is from one hook at the top to another that's free.** The menu offers those from left to right, and a chain under the name of its lowest diver. A team that's down can neither give nor take, since only buoyancy can reach it (rule 1). With nobody to take it, the button is disabled. With nothing to pass it is too, even while the clock is stopped.
- **The ornament moves at once,** however far apart the lanes are, and the diver who takes it becomes the chosen one. One who's too small still takes it, and sinks.
- **Nothing else changes:** nobody's trim or lane, and neither the squeeze nor the warmth. Each diver then floats or sinks just as if it had come by that load in the usual way.
- **A pass is handling,** so a stopped clock refuses it. It's no turning point, but it's given as the cause when it sends a diver down.

## Stopping the clock

- **Slow motion** runs the water at a quarter of its speed. The hovering clock counts the water's seconds.
- **A stopped bottle is frozen.** Any diver can be chosen, but trying to squeeze, warm or handle anything only says why not. "Carry on" resumes from the present, with the steady squeeze and the warmer as they were. A hold that ended meanwhile eases off only then.
- **The slider** covers the last sixty seconds of the water's time, leaving out any in which nothing changed. The picture, the gauge, the card and the list of ornaments show the chosen moment. "Play it again" runs from there at either speed, and stays stopped at the present. From the present, it goes back to the start. Sliding or visiting ends a replay.
- **A turning point** is a team leaving the top or the bottom, turning round in between or catching an ornament, or an ornament landing at home. Ties go from left to right. A visit chooses the diver concerned, and says what happened and why. It never blames the squeeze for what warmth, trimming, passing or letting go did.
- **The squeeze's reading** gives the same figure as a visit's sentence, to a tenth of a kilopascal, whenever that gives one. At other times it's in whole kilopascals, rounded down.
- **The cause that's given** is whatever tipped the scales at that moment. If handling was enough in the water as it then was, only that is named. So letting go is named alone even if that water had been warmed, and cool water wouldn't have done. When it took a change in the water, the squeeze and the warmth are both named if both helped. Only then is earlier warmth named too, for a team that couldn't have risen in cool water.
- **Some things aren't turning points:** settling on the street after letting go, and an unhooked diver's rise to the top. Nor is setting off, up or down, after only hovering since being unhooked or letting go on the street. A diver that sinks as soon as it's unhooked does leave the top.
- **The past** earns no discovery, rings no chime and is never saved. A reload, a flood or starting from the beginning empties it, and runs the clock at full speed.

Every moment that's shown as the past is one that this bottle really passed through, in that order. Stopping and looking back never change the bottle, and all its rules hold at either speed.

## Where the brief was open

- **Hooked divers are one body.** Their loads add up, and so does the water that they displace, with each bubble sized at its own depth.
- **There's no momentum,** since it would let a diver rise while it's too heavy. The bobbing and twirling are only drawn. So the picture trails a moment behind the truth, and overshoots a little. A still picture is exact.
- **An ornament can't leave the bottle,** since it must be on the bottom, falling or on a hook. So the game is to carry it home.
- **Warmth only swells the air.** The water's own expansion and its vapor are left out.

## The rules

### Proved

A *team* is one diver, or a chain of them. *Handling* means trimming, moving, hooking, unhooking, passing and letting go. Times are the water's own, so they're longer in slow motion.

1. **Whether a diver rises depends only on its load and the water it displaces at its present depth.** In each step of time it rises just when it displaces more than its load, and sinks just when it displaces less, unless the surface or the street is in the way. Letting go changes nobody's depth, and all other handling leaves alone every team that's down.
2. **One squeeze reaches every diver equally.** Every diver moves by the same water, and a squeeze adds the same pressure at every depth. Of two lone divers with empty hooks at the same depth, the one with the higher trim is never the first to sink, whatever their sizes. Handling never changes the squeeze or the warmth. Each step of time takes them toward what's asked for, and never past it.
3. **Each ornament is on the bottom, falling or on exactly one hook,** whatever is done to the bottle, and that's the place that the page is given for it. No diver is lost or doubled either, and the page is given its true lane.
4. **A loose ornament never rises, and one that's home stays home.** It falls until it lands, and only a hook that has come down to it can take it away. Handling never moves it.
5. **A bubble behaves.** Squeezing or depth never swells it, and warmth never shrinks it. In cool water, a full squeeze leaves any one diver displacing less than it weighs.
6. **Nobody is lost for good.** From any bottle at all, stop squeezing and leave the warmer on, and after five seconds let go of everything. A minute and a half later, every team is at the top.
7. **A team does what it's judged to be doing,** whether that's floating, rising, hovering, sinking or staying on the bottom. That includes one that displaces exactly its load.
8. **The advice is sound.** A team that's "on the bottom" can rise all the way once the squeeze ends, if the water doesn't cool meanwhile. One that's "stuck" needs warmth as well, and full warmth is enough. One that's "anchored" can't rise in any water, and has something to let go of. With no squeeze and no change in warmth, a team can't rise from its "too deep" line or below, and can from a centimeter or more above it.
9. **Handling does what was asked** whenever it's allowed, and changes no team but the one or two involved. A dropped ornament starts at its hook's depth, and stays in that lane if it's clear. An empty hook that comes down to a stray ornament catches it.
10. **Nothing that's done to the bottle panics,** and nor does finding a diver or an ornament, working out the advice, choosing the chimes, bobbing, or telling whether a discovery has been made.
11. **The page asks before it floods the bottle or forgets the discoveries,** and a yes to a flood doesn't allow forgetting. Nothing writes to the browser's storage but the code that saves the bottle and the discoveries. No frame plays more than a quarter of a second. This rests on Stet's experimental model of a page. It doesn't rule out replacing the bottle in some other way, as another tab does when it saves.
12. **The past is real, and in order.** Every moment that can be looked back on is one that this bottle passed through, and a replay never goes backward. The recorder keeps moments at most a twentieth of a second apart, for up to a minute. It skips time in which nothing changed, and only drops a turning point that's over a minute old. That it's given every step and every turning point, so that none is missing, is only tested.
13. **Stopping and looking back never change the bottle.** While the clock is stopped, neither time nor handling changes the bottle or its past, and no sliding, visit or replay starts the clock. Carrying on gives the very bottle that was stopped.
14. **The rules hold at either speed.** A running bottle takes just the step that it would with no clock. Slow motion gives the water a quarter of the time, and loses none to rounding.
15. **The squeeze is only given as a cause if it helped:** it had just changed the right way, and the team wouldn't have gone without a change in the water. If less squeeze is given as a cause, but the team couldn't have risen in cool water, warmth is given too. A team that sinks as soon as it's passed an ornament has the pass given as a cause, and not trimming. Finding the team and the water to judge is only tested.
16. **A pass moves the ornament, and nothing else.** It happens just when both teams are at the top, the giver has an ornament and the taker's hook is free. Every diver keeps its trim, its lane, its place in a chain and its depth, and the squeeze and the warmth stay as they were. Each team then moves by rule 1, like any other with that load.
17. **A diver is only found to leave the top if it was at the top, or in a chain there, a step before,** and a team whose first diver was there always is when it goes down. Likewise, a diver is only found to leave the bottom if it was on the bottom. That the code which finds these is shown every step, and that the sentence says what was found, is only tested.

The proofs stop at the rules' answers. They don't show that a button calls the right rule or leaves the steady squeeze and the warmer as they're set, or that the page draws what it's given. Those about handling and time don't cover a new flood or a reload, which replace the whole bottle. They say which way a team goes, and little about how fast.

The claims are in site/src/rules, apart from rule 11's, which are in app.stet and play.stet. What handling has to leave alone is claimed on the type `Bottle`, so that also binds any method that's added later.

### Only tested

- That the load, the depths in a chain, the pressure and the gas law have the right numbers in them, and so does the lift at another depth or with no squeeze. The claims share those functions with the code, so tests compare them with sums done by hand and with the textbook's formulas.
- That every avenue can be finished. A flood is proved to leave fresh divers and water, with each ornament on the street and away from home. There are 309 such avenues, and a test plays each one to the end. Another finishes bottles that have been played with at random.
- That a hidden tab carries on from where it was, and that the water keeps the same time at 4, 30 and 144 frames a second.
- That a freed diver or a crowded-out ornament goes to the *nearest* free lane, which lane an arrow moves to, and which buildings are lit.
- That a diver who's passed the cat goes just as one who dived for it, in any water. Which names the menu offers, in what order, and that the taker is chosen.
- The discoveries, and the sentence that goes with each judgment and piece of advice.
- That the bottle comes back as it was after a reload, and which tab's bottle is remembered.
- Which other moments are turning points, their order and their sentences, that each has a cause, and which one Previous or Next visits. That the squeeze's reading agrees with the sentence.
- That the past earns no discovery, rings no chime and isn't saved, that a stop keeps the steady squeeze, the warmer and a hold, and that a replay keeps time.
- That handling a running bottle through its clock does the same as handling it directly.
- All that the page shows, and its pointer, touch and keys, including which ornament a tap drops. The tests read back the figures, the gauge, the scales and where things are drawn. They check that the bottle, the scales and the clock fit at 390 by 800 and at 1366 by 768, where the diver's whole card does too. They check which chimes are played, but not how those sound. Colors, scenery and twirling aren't tested.

### Checked as it runs

A saved bottle is checked against rule 3 as it's read, and one that fails is set aside for a fresh one.

Panics aren't ruled out in the views, the handlers or the hovering clock. For instance, when a view asks a team about one of its divers, it's checked on each call that the diver is in that team.

## Other things that you'll notice

- Only a diver at the top can be trimmed, moved, hooked or unhooked, or pass an ornament. It can let go at any depth.
- Each team keeps to the lane over one building. Floating teams change places, and a lane whose team is down is taken.
- "Stop the clock", "Carry on", "Slow motion" and "Warm the water" act once for a tap, whatever other fingers are down. The picture, "Hold to squeeze" and the sliders take a second finger too.
- A swipe that scrolls the page changes no slider. So a finger only sets one when it lifts from a tap, or once it has gone 16 pixels sideways.
- A press on a name only chooses that diver. One on a team that's down squeezes the bottle, and stays a squeeze even if the team comes up. Only a short tap there drops its ornament.
- A tap on a held ornament drops that one and no other, and a tap on a loose one drops nothing. Each diver and ornament can be hit across a lane's width. Between two, the tap is for the one whose side is nearer, and where two overlap, the one whose middle is.
- An empty hook catches an ornament on its way down. It passes by one that's home.
- An ornament that's dropped over another goes straight to the nearest clear lane, however far off that is, and even if it's the ornament's home.
- "Make Bruno go first" counts when nobody is trimmed lower than he is, and Pip is trimmed higher.
- A narrow or short screen shows only the newest notice, over the title. A phone has a second pair of scales, beside the bottle.
- In the past, the steady squeeze's slider and the warmer's button stay as they're set now, since that's how the bottle will carry on.
- A press that begins while the clock is stopped does nothing more than choose a diver, even if it ends after "Carry on".
- The browser remembers the bottle and the discoveries. A reload turns off the steady squeeze and the warmer, and "Flood it again" shuffles the ornaments.
- Tabs share the discoveries, but each plays with its own bottle. The one that somebody last played with is remembered, and goes on being saved as it moves, also after a reload. A bottle that only moves by itself never replaces another tab's newer play.
- *Playing* is squeezing, turning the warmer on or off, handling, flooding or starting from the beginning. A press on the trim's slider counts even if it leaves the trim as it was. Opening a tab, looking at it, choosing a diver and using the clock aren't playing, and nor is whatever is refused or can't be done. A press on a team that's down only counts once it has lasted half a second, since a tap may just be choosing.
- "Start from the beginning" leaves other tabs' bottles alone, so they may discover things again.

## Known limits

- The other controls ignore a second finger, since a browser makes no click of that tap. They are the tabs, buttons and menus of the diver's card and the guide, Previous, Next, "Play it again", the toolbar, the dialogs and a notice's buttons.
- After a double click on "Hook under…" or "Pass it to…", the open menu ignores the keyboard, and keys such as X reach the page behind it. A click outside closes it.
- S and W do nothing on a Cyrillic keyboard layout.

## The code

In site/src, rules/ has no vars or views. Its counting.stet and rescue.stet are only there for the proofs. timeline.stet there has the bottle with its clock and its past. play.stet holds that and runs it, saving.stet saves the present, picture/ draws it, and panels/ has the cards beside it.

The page uses Stet's look, icons, tabs, menus, dialogs, toasts, tooltips and shortcuts. It doesn't use extra/data_table, since the five ornaments are a short illustrated list, with no columns and nothing to sort. Nor does it use extra/undo, which puts an old value back where looking back mustn't, or widgets/range_slider, which has two thumbs.
